// Shaded cells are drawn as shapes under a dust sheet, until they make a finished piece.
import ../rules/furniture { Survey }
import ../rules/geometry { Cell, Heading }
import ../rules/plan { Plan }
import ./placing { centered_on }

pub view DustSheets(marks: Plan, survey: Survey) {
  live covered = marks.cells().filter(
    cell => marks.is_furniture(cell) and not survey.found.any(piece => piece.area.has(cell))
  )

  <g class="sheets">
    for cell in @covered key (cell.x, cell.y) {
      <g class="sheet" class.misfit={survey.misfits.has(cell)} transform={centered_on(cell)}>
        <rect x="-43" y="-43" width="86" height="86" rx="14"/>
        <Joins marks={marks} cell={cell}/>
        if survey.misfits.has(cell) {
          <path class="cross" d="M-14-14L14 14M14-14L-14 14"/>
        } else {
          <path class="folds" d="M-28 2Q-10-8-4-28M-14 26Q14 14 24-16"/>
        }
      </g>
    }
  </g>
}

// Bridges the gaps to shaded neighbors, so that they all lie under one sheet.
view Joins(marks: Plan, cell: Cell) {
  for heading in Heading.all if marks.is_furniture(cell.moved(heading, 1)) {
    <rect x="0" y="-43" width="51" height="86" transform="rotate({heading.degrees})"/>
    side = heading.turned_right()
    if marks.is_furniture(cell.moved(side, 1))
        and marks.is_furniture(cell.moved(heading, 1).moved(side, 1)) {
      <rect width="51" height="51" transform="rotate({heading.degrees})"/>
    }
  }
}

// A pin shows that a cell of furniture was given, and can't be changed.
pub view Pins(givens: Plan) {
  for cell in givens.cells() if givens.is_furniture(cell) key (cell.x, cell.y) {
    <g class="pin" transform={centered_on(cell)}>
      <circle class="pin-shadow" cx="3" cy="5" r="13"/>
      <circle class="pin-head" r="13"/>
      <circle class="pin-shine" cx="-4" cy="-4" r="4"/>
    </g>
  }
}
