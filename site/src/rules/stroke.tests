import ./helpers { plan_of }
import ./plan { Plan }

// Makes a stroke through these columns of a room that has one row, and draws the result.
fn stroked(drawing: Str, brush: Mark, columns: [Int]) -> Text {
  var worksheet = Worksheet(Plan(drawing.size, 1, :undecided))
  worksheet.copy_from(plan_of(drawing))
  var stroke = Stroke.begin(edit worksheet, Cell { x: columns[0], y: 0 }, brush)
  for x in columns[1..] { stroke.move_to(edit worksheet, Cell { x, y: 0 }) }
  stroke.finish(edit worksheet)
  worksheet.marks.drawing()
}

test "a tap marks a cell, or clears it if it has that mark" {
  expect ["?", ".", "#"].map(cell => stroked(cell, :floor, [0])) == [".", "?", "."]
  expect stroked("#", :furniture, [0, 0]) == "?"
}

test "a drag from a marked cell keeps it, fills the cells it skipped and spares furniture" {
  expect stroked(".?#???", :floor, [0, 4]) == "..#..?"
  expect stroked(".??", :floor, [0, 1, 0]) == "..?"
  expect stroked("????", :furniture, [2, -3]) == "###?"
}

test "the eraser clears both kinds of mark" { expect stroked(".#.#", :undecided, [0, 2]) == "???#" }
