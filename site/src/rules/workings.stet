// A worksheet's trials and notes, as they're saved beside its sure marks.
import json { Json }
import ./logbook { Logbook }
import ./plan { Plan }
import ./worksheet { Guess, Worksheet }

// A trial's marks and notes are the latest that it has, and the marks are a plan's drawing.
pub data SavedTrial { guess: Guess?, marks: Text, crossed_out: List<Guess> }
pub data Workings { crossed_out: List<Guess> = [], trials: List<SavedTrial> = [] }

SavedTrial is Json
Workings is Json

pub fn Workings.of(sheet: Worksheet) -> Workings {
  trials = List.filled_by(sheet.trials.size, i => SavedTrial {
    guess: sheet.trials[i].guess,
    marks: sheet.marks_at(i + 1).drawing(),
    crossed_out: sheet.crossed_out_at(i + 1),
  })

  Workings { crossed_out: sheet.crossed_out_at(0), trials }
}

// Does the work again on a sheet that has the sure marks, so that a damaged save can't do anything
// that a player couldn't.
pub fn Workings.replay(self, edit sheet: Worksheet, logs: [Logbook]) {
  set_notes(edit sheet, @crossed_out)
  for trial in @trials {
    if not sheet.can_open_trial() { return }
    is_under_tail =
      trial.guess is some(guess) and logs.get(guess.log)?.entries.get(guess.run) == some(:hidden)
    sheet.open_trial(guess: if is_under_tail { trial.guess } else { none })
    if Plan.read(trial.marks) is some(marks) { sheet.copy_from(marks) }
    set_notes(edit sheet, trial.crossed_out)
  }
}

fn set_notes(edit sheet: Worksheet, crossed_out: [Guess]) {
  for guess in copy sheet.crossed_out { sheet.set_crossed_out(guess, false) }
  for guess in crossed_out { sheet.set_crossed_out(guess, true) }
}
