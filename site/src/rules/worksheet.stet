// The player's marks, laid over the cells that the puzzle gives.
import ./geometry { Cell }
import ./plan { Mark, Plan }

pub type Worksheet { givens: Plan, pub readonly marks: Plan }
  // No stroke, undo or saved game can change a cell that was given.
  claim @givens.agrees_with(@marks)

pub fn Worksheet.new(givens: Plan) -> Worksheet {
  claim result.marks == givens and result.givens == givens

  Worksheet { givens, marks: givens }
}

pub fn Worksheet.can_mark(self, cell: Cell) -> Bool { @givens.is_undecided(cell) }

// Does nothing to a cell that was given, or that's outside the room.
pub fn Worksheet.mark(edit self, cell: Cell, mark: Mark) {
  claim @marks.at(cell) == if old @can_mark(cell) { some(mark) } else { old @marks.at(cell) }
  claim every other: Cell { other == cell or @marks.at(other) == (old @marks).at(other) }
  claim @givens == old @givens

  if @can_mark(cell) { @marks.set(cell, mark) }
}

// Marks each cell as it is in another plan, such as one that was saved.
pub fn Worksheet.copy_from(edit self, other: Plan) {
  claim @givens == old @givens
  claim every cell: Cell {
    is_same_size = other.width == @marks.width and other.height() == @marks.height()
    @marks.at(cell)
      == if is_same_size and @can_mark(cell) { other.at(cell) } else { (old @marks).at(cell) }
  }

  if other.width != @marks.width or other.height() != @marks.height() { return }
  for cell in other.cells() {
    if other.at(cell) is some(mark) { @mark(cell, mark) }
  }
}
