import ./helpers { log_of, plan_of, pose }

test "a damaged save can't change a locked mark, try a run that isn't hidden, or open a third trial" {
  var sheet = Worksheet(plan_of(".???"))
  sheet.copy_from(plan_of("..??"))
  (log, run) = each((99, 0), (0, 99), (0, 1))
  hidden = Guess { log: 0, run: 0, length: 1 }
  workings = Workings {
    trials: [
      SavedTrial { guess: Guess { log, run, length: 1 }, marks: "#?#?", crossed_out: [] },
      SavedTrial { guess: hidden, marks: each("nonsense", "## ##"), crossed_out: [] },
      SavedTrial { guess: none, marks: "####", crossed_out: [hidden] },
    ],
  }

  workings.replay(edit sheet, [log_of(pose(0, 0, :east), "~ 0")])
  expect sheet.trials.map(trial => trial.guess) == [none, some(hidden)]
  expect sheet.marks_at(0).drawing() == "..??" and sheet.marks.drawing() == "..#?"
  expect sheet.crossed_out.is_empty()
}
