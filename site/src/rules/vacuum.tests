import ./helpers { plan_of, pose }

test "the vacuum turns right at furniture and at walls" {
  room = plan_of("....# ..... ..... ...#.")
  runs = drive(room, pose(0, 0, :east), 5)
  expect runs.map(run => Int(run.length)) == [3, 2, 3, 2, 3]
  expect runs.map(run => run.from.heading) == [:east, :south, :west, :north, :east]
}

test "a vacuum that's blocked right after a turn travels no cells" {
  runs = drive(plan_of("... ..#"), pose(0, 0, :east), 3)
  expect runs.map(run => Int(run.length)) == [2, 0, 2]
}
