// Solves a puzzle from its clues alone, as a person would, and without ever guessing a cell. Hints
// come from here, and so does the knowledge that a puzzle is fair.
import ./deduction { Deduction, Marking }
import ./furniture { Kind }
import ./furniture_reasoning { Prospects }
import ./log_reasoning { from_hidden_run, from_readable_run }
import ./plan { Plan }
import ./puzzle { Clues, Puzzle }

// These go from the easiest to the hardest.
pub type Technique = readable_runs | one_guess | outlines | leftovers | two_guesses

// The marking is true of every answer that has these marks.
pub spec fn is_forced(marking: Marking, clues: Clues, marks: Plan) -> Bool {
  opaque
  every room: Plan {
    if clues.has_answer(room) and marks.agrees_with(room) { marking.is_true_in(room) }
  }
}

fn Technique.deductions(self, clues: Clues, marks: Plan) -> List<Deduction> {
  claim every step in result { is_forced(step.marking, clues, marks) }

  match self {
    :readable_runs => from_logs(clues, marks, most_guesses: 0)
    :one_guess => from_logs(clues, marks, most_guesses: 1)
    :two_guesses => from_logs(clues, marks, most_guesses: 2)
    :outlines => from_outlines(clues, marks)
    :leftovers => from_leftovers(clues, marks)
  }
}

fn from_logs(clues: Clues, marks: Plan, most_guesses: Int) -> List<Deduction> {
  claim every step in result { is_forced(step.marking, clues, marks) }

  var steps = List<Deduction>()
  for log in 0..clues.logs.size {
    found = if most_guesses == 0 {
      from_readable_run(marks, clues.logs, log)
    } else {
      from_hidden_run(marks, clues.logs, log, most_guesses)
    }

    if found is some(step) { steps.push(step) }
  }

  steps
}

fn from_outlines(clues: Clues, marks: Plan) -> List<Deduction> {
  claim every step in result { is_forced(step.marking, clues, marks) }

  Prospects(marks, clues.inventory).around_shaded_cells(marks)
}

fn from_leftovers(clues: Clues, marks: Plan) -> List<Deduction> {
  claim every step in result { is_forced(step.marking, clues, marks) }

  prospects = Prospects(marks, clues.inventory)
  var steps = Kind.all.filter_map(kind => prospects.last_places(marks, kind))
  if prospects.empty_spots(marks) is some(spots) { steps.push(spots) }
  prove every step in steps { prospects.imply(marks, step.marking) }
  steps
}

// All that one technique has to say about the marks.
pub data Round { technique: Technique, deductions: List<Deduction> }

// Uses the easiest technique that gets anywhere.
pub fn next_round(clues: Clues, marks: Plan, hardest: Technique = :two_guesses) -> Round? {
  claim if result is some(round) {
    every step in round.deductions { is_forced(step.marking, clues, marks) }
  }

  for technique in Technique.all {
    if Int(technique) > Int(hardest) { break }
    deductions = technique.deductions(clues, marks)
    if not deductions.is_empty() { return Round { technique, deductions } }
  }

  none
}

// How far the solver got, and the technique that it used in each round.
pub data Attempt { marks: Plan, techniques: List<Technique> }

pub fn Attempt.is_complete(self) -> Bool { @marks.is_decided() }

pub fn solve(clues: Clues, hardest: Technique = :two_guesses) -> Attempt {
  // Whatever it marks is true of every answer.
  claim every room: Plan {
    if clues.has_answer(room) { result.marks.agrees_with(room) }
  }

  var marks = copy clues.givens, techniques = List<Technique>()
  while next_round(clues, marks, hardest: hardest) is some(round) {
    techniques.push(round.technique)
    for step in round.deductions {
      for cell in step.marking.floor { marks.set(cell, :floor) }
      for cell in step.marking.furniture { marks.set(cell, :furniture) }
    }
  }

  Attempt { marks, techniques }
}

// Whether the solver can decide every cell from the clues.
pub fn is_fair(puzzle: Puzzle, hardest: Technique) -> Bool {
  claim if result { puzzle.has_one_answer() }

  attempt = solve(puzzle.clues, hardest: hardest)
  attempt.is_complete()
}
