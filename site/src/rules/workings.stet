// A worksheet's trials and notes, as they're saved beside its sure marks.
import json { Json }
import ./logbook { Logbook }
import ./plan { Plan }
import ./worksheet { Guess, Worksheet }

// A trial's marks and notes are the latest that it has, and the marks are a plan's drawing.
pub data SavedTrial { guess: Guess?, marks: Text, crossed_out: List<Guess> }
pub data Workings { crossed_out: List<Guess> = [], trials: List<SavedTrial> = [] }

SavedTrial is Json
Workings is Json

pub fn Workings.of(worksheet: Worksheet) -> Workings {
  trials = List.filled_by(worksheet.trials.size, i => SavedTrial {
    guess: worksheet.trials[i].guess,
    marks: worksheet.marks_at(i + 1).drawing(),
    crossed_out: worksheet.crossed_out_at(i + 1),
  })

  Workings { crossed_out: worksheet.crossed_out_at(0), trials }
}

// Does the work again on a worksheet that has the sure marks, so that a damaged save can't do
// anything that a player couldn't.
pub fn Workings.replay(self, edit worksheet: Worksheet, logs: [Logbook]) {
  set_notes(edit worksheet, @crossed_out)
  for trial in @trials {
    if not worksheet.can_open_trial() { return }
    is_under_tail =
      trial.guess is some(guess) and logs.get(guess.log)?.entries.get(guess.run) == some(:hidden)
    worksheet.open_trial(guess: if is_under_tail { trial.guess } else { none })
    if Plan.read(trial.marks) is some(marks) { worksheet.copy_from(marks) }
    set_notes(edit worksheet, trial.crossed_out)
  }
}

fn set_notes(edit worksheet: Worksheet, crossed_out: [Guess]) {
  for guess in copy worksheet.crossed_out { worksheet.set_crossed_out(guess, false) }
  for guess in crossed_out { worksheet.set_crossed_out(guess, true) }
}
