import ./helpers { log_of, plan_of, pose }

// Gives each leg's length and outcome, for a ghost that heads east from the top left corner.
fn trail(marks: Str, entries: Str) -> Text {
  legs = follow(plan_of(marks), log_of(pose(0, 0, :east), entries))
  legs.map(leg => "{leg.run.length} {leg.outcome.name}").join(", ")
}

test "the ghost stops at the first undecided cell, even with floor marked past it" {
  expect trail("..?.# ?????", "3 1") == "1 waiting"
}

test "it doesn't bump into furniture that the log implies, until that's marked" {
  expect trail("....? ???.?", "3 1") == "3 waiting"
  expect trail("....# ???.?", "3 1") == "3 bumped, 1 bumped"
}

test "it takes a hidden run's length from the marks" {
  expect trail("..#?? ?.???", "~ 1 1") == "1 bumped, 1 bumped, 0 waiting"
  expect trail("...?? ?????", "~ 1 1") == "2 waiting"
}

test "it stops where the marks contradict the log" {
  expect trail("..#.. .....", "3 1") == "1 bumped_early"
  expect trail("..... .....", "3 1") == "3 missed_bump"
  expect trail("..... .....", "4 2 4") == "4 bumped, 1 bumped_early"
}

test "a run of no cells needs its bump too" {
  expect trail(".. ?.", "1 1 0") == "1 bumped, 1 bumped, 0 waiting"
  expect trail(".. ..", "1 1 0") == "1 bumped, 1 bumped, 0 missed_bump"
  expect completes(plan_of(".. #."), log_of(pose(0, 0, :east), "1 1 0"))
}
