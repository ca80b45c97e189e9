// One press of the pointer, from when it goes down until it's let go.
import ./geometry { Cell }
import ./plan { Mark }
import ./worksheet { Worksheet }

// The brush `:undecided` is the eraser.
pub type Stroke { brush: Mark, last: Cell, pub readonly before: Worksheet, has_moved: Bool = false }

pub fn Stroke.begin(edit worksheet: Worksheet, cell: Cell, brush: Mark) -> Stroke {
  stroke = Stroke { brush, last: cell, before: worksheet }
  worksheet.mark(cell, brush)
  stroke
}

// A drag only fills undecided cells, so that a sweep of floor can't wipe out furniture. It takes in
// the cells on the way too, since a quick pointer skips some.
pub fn Stroke.move_to(edit self, edit worksheet: Worksheet, target: Cell) {
  for cell in line_to(@last, target) {
    @has_moved = true
    if @brush == :undecided or worksheet.marks.is_undecided(cell) { worksheet.mark(cell, @brush) }
  }

  @last = target
}

// A tap on a cell that already had the brush's mark clears it. That has to wait until now, because
// it's natural to start a drag on the floor where a ghost stands.
pub fn Stroke.finish(self, edit worksheet: Worksheet) {
  if not @has_moved and @before.marks.at(@last) == some(@brush) {
    worksheet.mark(@last, :undecided)
  }
}

// The cell that was pressed, unless the stroke has become a drag.
pub fn Stroke.tapped(self) -> Cell? {
  if @has_moved { none } else { @last }
}

// Lists the cells along a straight line, leaving out the one that it starts in.
fn line_to(from: Cell, to: Cell) -> List<Cell> {
  (dx, dy) = (to.x - from.x, to.y - from.y)
  steps = max(dx.abs(), dy.abs())
  List.filled_by(steps, i => Cell {
    x: from.x + rounded_share(dx, i + 1, steps),
    y: from.y + rounded_share(dy, i + 1, steps),
  })
}

fn rounded_share(total: Int, part: Int, whole: Int) -> Int {
  (2 * total * part + whole).floor_div(2 * whole)
}
