// Solves a puzzle from its clues alone, as a person would, and without ever guessing a cell. Hints
// come from here, and so does the knowledge that a puzzle is fair.
import ./deduction { Deduction }
import ./furniture { Kind }
import ./furniture_reasoning { Prospects }
import ./log_reasoning { from_hidden_run, from_readable_run }
import ./plan { Plan }
import ./puzzle { Clues }

// These go from the easiest to the hardest.
pub type Technique = readable_runs | one_guess | outlines | leftovers | two_guesses

fn Technique.deductions(self, clues: Clues, marks: Plan) -> List<Deduction> {
  logs = List.filled_by(clues.logs.size, i => Size(i))
  match self {
    :readable_runs => logs.filter_map(log => from_readable_run(marks, clues.logs, log))
    :one_guess => logs.filter_map(log => from_hidden_run(marks, clues.logs, log, 1))
    :two_guesses => logs.filter_map(log => from_hidden_run(marks, clues.logs, log, 2))
    :outlines => Prospects(marks, clues.inventory).around_shaded_cells(marks)
    :leftovers => {
      prospects = Prospects(marks, clues.inventory)
      places = Kind.all.filter_map(kind => prospects.last_places(marks, kind))
      if prospects.empty_spots(marks) is some(spots) { places + [spots] } else { places }
    }
  }
}

// All that one technique has to say about the marks.
pub data Round { technique: Technique, deductions: List<Deduction> }

// Uses the easiest technique that gets anywhere.
pub fn next_round(clues: Clues, marks: Plan, hardest: Technique = :two_guesses) -> Round? {
  for technique in Technique.all {
    if Int(technique) > Int(hardest) { break }
    deductions = technique.deductions(clues, marks)
    if not deductions.is_empty() { return Round { technique, deductions } }
  }

  none
}

// How far the solver got, and the technique that it used in each round.
pub data Attempt { marks: Plan, techniques: List<Technique> }

pub fn Attempt.is_complete(self) -> Bool { @marks.is_decided() }

pub fn solve(clues: Clues, hardest: Technique = :two_guesses) -> Attempt {
  var marks = copy clues.givens, techniques = List<Technique>()
  while next_round(clues, marks, hardest: hardest) is some(round) {
    techniques.push(round.technique)
    for step in round.deductions {
      for cell in step.marking.floor { marks.set(cell, :floor) }
      for cell in step.marking.furniture { marks.set(cell, :furniture) }
    }
  }

  Attempt { marks, techniques }
}
