import ./helpers { plan_of }

test "given cells and the walls can't be marked" {
  var sheet = Worksheet(plan_of(".?#"))
  for x in -1..=3 { sheet.mark(Cell { x, y: 0 }, :furniture) }
  expect sheet.marks.drawing() == ".##"
  for x in -1..=3 { sheet.mark(Cell { x, y: 0 }, :undecided) }
  expect sheet.marks.drawing() == ".?#"
}

test "marks are copied round the givens, and only from a plan of the same size" {
  var sheet = Worksheet(plan_of(".??"))
  sheet.copy_from(plan_of("####"))
  expect sheet.marks.drawing() == ".??"
  sheet.copy_from(plan_of("##."))
  expect sheet.marks.drawing() == ".#."
}
