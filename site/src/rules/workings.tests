import ./helpers { log_of, plan_of, pose }

test "a damaged save can't change a locked mark, try a run that isn't hidden, or open a third trial" {
  var worksheet = Worksheet(plan_of(".???"))
  worksheet.copy_from(plan_of("..??"))
  (log, run) = each((99, 0), (0, 99), (0, 1))
  hidden = Guess { log: 0, run: 0, length: 1 }
  workings = Workings {
    trials: [
      SavedTrial { guess: Guess { log, run, length: 1 }, marks: "#?#?", crossed_out: [] },
      SavedTrial { guess: hidden, marks: each("nonsense", "## ##"), crossed_out: [] },
      SavedTrial { guess: none, marks: "####", crossed_out: [hidden] },
    ],
  }

  workings.replay(edit worksheet, [log_of(pose(0, 0, :east), "~ 0")])
  expect worksheet.trials.map(trial => trial.guess) == [none, some(hidden)]
  expect worksheet.marks_at(0).drawing() == "..??" and worksheet.marks.drawing() == "..#?"
  expect worksheet.crossed_out.is_empty()
}
