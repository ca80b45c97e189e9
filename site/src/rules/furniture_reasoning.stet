// What the inventory says about the undecided cells.
import ./deduction { Deduction, Marking, agreed }
import ./furniture { Kind, Piece, survey }
import ./plan { Plan }

// The pieces that have been found, and every place where a missing one could still stand.
pub type Prospects { found: List<Piece>, possible: List<Piece> }

pub fn Prospects.new(marks: Plan, inventory: [Kind]) -> Prospects {
  seen = survey(marks, inventory)
  possible = Kind.all
    .filter(kind => seen.missing.has(kind))
    .flat_map(kind => kind.placements(marks))
    .filter(piece => fits(marks, piece) and not seen.found.has(piece))

  Prospects { found: seen.found, possible }
}

fn fits(marks: Plan, piece: Piece) -> Bool {
  not piece.area.cells().any(cell => marks.is_floor(cell))
    and not piece.area.border().any(cell => marks.is_furniture(cell))
}

fn footprint(piece: Piece) -> Marking {
  Marking { floor: piece.area.border(), furniture: piece.area.cells() }
}

// Each shaded cell belongs to some piece, which has floor all round it.
pub fn Prospects.around_shaded_cells(self, marks: Plan) -> List<Deduction> {
  pieces = @found + @possible
  var deductions = List<Deduction>()
  for cell in marks.cells() {
    if not marks.is_furniture(cell) { continue }
    covering = pieces.filter(piece => piece.area.has(cell))
    Marking { floor, furniture } = agreed(marks, covering.map(footprint)) else continue
    deductions.push(
      if furniture.is_empty() {
        Deduction { reason: :must_not_touch, marking: Marking { floor } }
      } else {
        Deduction { reason: :must_grow, marking: Marking { furniture } }
      }
    )
  }

  deductions
}

// A cell that no missing piece could cover is floor.
pub fn Prospects.empty_spots(self, marks: Plan) -> Deduction? {
  floor = marks.cells()
    .filter(cell => marks.is_undecided(cell) and not @possible.any(piece => piece.area.has(cell)))
  if floor.is_empty() { return none }
  Deduction { reason: :nothing_fits, marking: Marking { floor } }
}

// A missing piece has to stand in one of the places that are left for it.
pub fn Prospects.last_places(self, marks: Plan, kind: Kind) -> Deduction? {
  marking = try agreed(marks, @possible.filter(piece => piece.kind == kind).map(footprint))
  Deduction { reason: :last_place(kind), marking }
}
