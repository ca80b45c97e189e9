import ./helpers { plan_of }

test "a drawing reads back, with x along its rows" {
  plan = plan_of("..# ?..")
  expect (plan.width, plan.height()) == (3, 2)
  expect plan.is_furniture(Cell { x: 2, y: 0 }) and plan.is_undecided(Cell { x: 0, y: 1 })
  expect plan.drawing() == "..# ?.."
}

test "a drawing that's empty, ragged or has a strange symbol is refused" {
  expect Plan.read(each("", ".. .", ".x")) is none
}

test "the walls are solid, and an undecided cell isn't" {
  plan = plan_of("?#")
  expect [-1, 0, 1, 2].map(x => plan.is_solid(Cell { x, y: 0 })) == [true, false, true, true]
}

test "filling in the floor keeps every mark" {
  expect plan_of("?#. ??#").with_rest_as_floor().drawing() == ".#. ..#"
}
