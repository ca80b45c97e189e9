import ./helpers { plan_of }

// Draws the plan with the deduction's cells filled in.
fn applied(drawing: Str, deduce: fn(Plan) -> Deduction?) -> Text {
  var marks = plan_of(drawing)
  step = deduce(marks) else return "nothing"
  for cell in step.marking.floor { marks.set(cell, :floor) }
  for cell in step.marking.furniture { marks.set(cell, :furniture) }
  marks.drawing()
}

fn outlined(drawing: Str, inventory: [Kind]) -> Text {
  applied(drawing, marks => Prospects(marks, inventory).around_shaded_cells(marks).first())
}

test "a shaded cell grows as far as every piece that fits would take it" {
  expect outlined(".#??? ?.???", [:sofa]) == ".###? ?.???"
  expect outlined(".#??? ?.???", [:sofa, :loveseat]) == ".##?? ?.???"
}

test "the cells that any of those pieces would touch are floor" {
  expect outlined("??? ?#? ???", [:loveseat]) == ".?. ?#? .?."
  expect outlined("??? ?#? ???", [:loveseat, :round_table]) == "nothing"
}

test "a gap that's too small for any missing piece is floor" {
  expect applied("??.??? #.....", marks => Prospects(marks, [:sofa, :loveseat]).empty_spots(marks))
    == "?..??? #....."
}

test "a piece covers the cells that its last places share" {
  expect applied("????.??", marks => Prospects(marks, [:sofa]).last_places(marks, :sofa))
    == "?##?.??"
}
