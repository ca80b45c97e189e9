import ./helpers { log_of, plan_of, pose }

test "a log has each run's length, apart from those under the tail" {
  room = plan_of("....# ..... ..... ...#.")
  outing = Outing { dock: pose(0, 1, :east), tail: [false, true, false, false] }
  expect record(room, outing) == log_of(pose(0, 1, :east), "4 ~ 0 2")
}
