// A hint is the easiest next step from the player's own marks, unless one of those is wrong. The
// cat's words for it are in commentary.stet.
import ./deduction { Deduction, Reason }
import ./geometry { Cell, Heading }
import ./plan { Mark, Plan }
import ./puzzle { Puzzle }
import ./solver { next_round }
import ./worksheet { Trial, Worksheet }

// A mistake can't be erased until the trials that lock it have ended, if there are any. A step
// keeps the marks that it was worked out from.
pub type Hint = mistake(Cell, trials_locking: Size) | step(Deduction, basis: Plan)

// Among steps that are equally easy, it prefers one from the log that the player is looking at.
pub fn hint_for(puzzle: Puzzle, worksheet: Worksheet, chosen_log: Size) -> Hint? {
  spec room = puzzle.secret()
  spec marks = worksheet.marks
  claim if result is some(:mistake(cell, _)) {
    not marks.is_undecided(cell) and marks.at(cell) != room.at(cell)
  }

  claim if result is some(:step(step, basis))
      and marks.width == room.width
      and marks.height() == room.height() {
    basis == marks and marks.agrees_with(room) and step.marking.is_true_in(room)
  }

  // Whatever trials are open, a wrong mark never goes unmentioned.
  claim if any cell: Cell { is_wrong(marks, room, cell) } { result is some(:mistake(_, _)) }

  // She never offers to erase a mark that's locked.
  claim if result is some(:mistake(cell, 0)) { not worksheet.is_locked(cell) }

  // She only asks for trials to be ended if each one locks the mark, and no others do. Their pencil
  // is all correct, so keeping them hands on no wrong guess.
  claim if result is some(:mistake(cell, trials)) {
    trials <= worksheet.trials.size and every at, trial in worksheet.trials {
      if at < worksheet.trials.size - trials {
        trial.marks.is_undecided(cell)
      } else {
        not trial.marks.is_undecided(cell) and has_right_pencil(trial, marks, room)
      }
    }
  }

  // So she names the same trials as when that mark is clicked.
  claim if result is some(:mistake(cell, trials)) { trials == worksheet.trials_locking(cell) }

  if innermost_mistake(puzzle, worksheet) is some((cell, trials)) { return :mistake(cell, trials) }

  steps = (try next_round(puzzle.clues, worksheet.marks)).deductions
  :step(steps.first_where(step => log_of(step.reason) == chosen_log) else steps[0], worksheet.marks)
}

spec fn is_wrong(marks: Plan, room: Plan, cell: Cell) -> Bool {
  marks.has(cell) and not marks.is_undecided(cell) and marks.at(cell) != room.at(cell)
}

// Nothing that has been marked since the trial opened is wrong.
spec fn has_right_pencil(trial: Trial, marks: Plan, room: Plan) -> Bool {
  every cell: Cell {
    not (trial.marks.is_undecided(cell) and is_wrong(marks, room, cell))
  }
}

// Pencil gets the very step that the same marks would get if they were sure.
pub proof fn steps_go_by_marks_alone(puzzle: Puzzle, a: Worksheet, b: Worksheet, chosen_log: Size) {
  require identical(a.marks, b.marks)
  claim if hint_for(puzzle, a, chosen_log) returns hint
      and hint_for(puzzle, b, chosen_log) returns other {
    if hint is some(:step(_, _)) { hint == other }
  }
}

// Finds a wrong mark, and the number of trials that lock it. Looking from the innermost trial
// outward means that the player is never told to end a trial whose own pencil is wrong.
fn innermost_mistake(puzzle: Puzzle, worksheet: Worksheet) -> (Cell, Size)? {
  spec room = puzzle.secret()
  spec marks = worksheet.marks
  spec open = worksheet.trials.size
  claim (result is none) == every cell: Cell { not is_wrong(marks, room, cell) }
  claim if result is none and marks.width == room.width and marks.height() == room.height() {
    marks.agrees_with(room)
  }

  claim if result is some((cell, trials)) {
    is_wrong(marks, room, cell)
      and trials <= open
      and (every at in 0..open - trials { worksheet.trials[at].marks.is_undecided(cell) })
      and every at in open - trials..open { has_right_pencil(worksheet.trials[at], marks, room) }
  }

  for trials in 0..worksheet.trials.size {
    invariant every at in open - trials..open {
      has_right_pencil(worksheet.trials[at], marks, room)
    }

    before = worksheet.trials[worksheet.trials.size - 1 - trials].marks
    pencil = worksheet.marks.showing_only(before.cells().filter(cell => before.is_undecided(cell)))
    if puzzle.first_mistake(pencil) is some(cell) { return (cell, trials) }
  }

  (try puzzle.first_mistake(worksheet.marks), worksheet.trials.size)
}

// A step stays up while the player marks its cells, one by one. Any other change may be a mistake,
// or undo the step's reasons.
pub fn Hint.is_being_followed(self, marks: Plan) -> Bool {
  claim if result {
    self is :step(step, basis) and basis.agrees_with(marks) and every room: Plan {
      if basis.agrees_with(room) and step.marking.is_true_in(room) { marks.agrees_with(room) }
    }
  }

  :step(step, basis) = self else return false
  if marks.width != basis.width or marks.height() != basis.height() { return false }
  for cell in marks.cells() {
    is_as_told = basis.is_undecided(cell) and marks.at(cell) == step.marking.mark_for(cell)
    if marks.at(cell) != basis.at(cell) and not is_as_told { return false }
  }

  proof basis.agrees_cell_by_cell(marks)
  prove every room: Plan {
    if basis.agrees_with(room) and step.marking.is_true_in(room) { marks.agrees_with(room) }
  } by {
    marks.agrees_cell_by_cell(room)
  }

  true
}

fn log_of(reason: Reason) -> Size? {
  match reason {
    :readable_run(log, _, _) | :hidden_run(log, _, _) => log
    else => none
  }
}

pub fn Hint.log(self) -> Size? {
  if self is :step(step, _) { log_of(step.reason) } else { none }
}

// Lists the cells of the dust sheet or the piece that the cat speaks of, if she does. The first is
// the one whose place she gives.
pub fn Hint.subject(self, marks: Plan) -> List<Cell> {
  claim every cell in result { marks.is_furniture(cell) }

  :step(step, _) = self else return []
  :must_grow(shaded) | :must_not_touch(shaded) = step.reason else return []

  // A stroke that's still under way may have erased it.
  if not marks.is_furniture(shaded) { return [] }
  var cells: List<Cell> = [shaded], visited = 0
  while visited < cells.size {
    for heading in Heading.all {
      next = cells[visited].moved(heading, 1)
      if marks.is_furniture(next) and not cells.has(next) { cells.push(next) }
    }

    visited += 1
  }

  cells
}

// A cell that a hint rings, and the mark that it wants there. A mistake wants to be undecided
// again.
pub data Ring { key cell: Cell, mark: Mark }

// Lists the cells that the player still has to deal with.
pub fn Hint.rings(self, marks: Plan) -> List<Ring> {
  match self {
    :mistake(cell, _) => [Ring { cell, mark: :undecided }]
    :step(step, _) => step.marking.cells()
      .filter(cell => marks.is_undecided(cell))
      .map(cell => Ring {
        cell,
        mark: step.marking.mark_for(cell) else panic("it's one of the step's"),
      })
  }
}

pub fn Hint.apply(self, edit worksheet: Worksheet) {
  // It erases the one cell that's wrong, or marks the step's cells as it says, and nothing else.
  claim every cell: Cell {
    told = match self {
      :mistake(wrong, _) => if cell == wrong { some(Mark.undecided) } else { none }
      :step(step, _) => step.marking.mark_for(cell)
    }

    worksheet.marks.at(cell)
      == if told is not none and worksheet.can_mark(cell) {
        told
      } else {
        (old worksheet.marks).at(cell)
      }
  }

  // Each ringed cell gets the mark that its ring shows, and no undecided cell is marked unringed.
  claim every ring in @rings(old worksheet.marks) {
    if worksheet.can_mark(ring.cell) { worksheet.marks.at(ring.cell) == ring.mark }
  }

  claim every cell: Cell {
    if (old worksheet.marks).is_undecided(cell) and not worksheet.marks.is_undecided(cell) {
      any ring in @rings(old worksheet.marks) { ring.cell == cell }
    }
  }

  // No lock gets in a step's way, and its marks are in the innermost trial's pencil.
  claim if self is :step(_, _) and not worksheet.trials.is_empty() {
    every ring in @rings(old worksheet.marks) {
      worksheet.marks.at(ring.cell) == ring.mark
        and worksheet.trial_of(ring.cell) == worksheet.trials.size
    }
  }

  // Each trial stays open and goes on trying its length, and no length is crossed out or restored.
  claim worksheet.trials == old worksheet.trials
    and worksheet.crossed_out == old worksheet.crossed_out

  // So a true step never adds a wrong mark.
  claim every room: Plan {
    if self is :step(step, _)
        and step.marking.is_true_in(room)
        and (old worksheet.marks).agrees_with(room) {
      worksheet.marks.agrees_with(room)
    }
  }

  match self {
    :mistake(cell, _) => worksheet.mark(cell, :undecided)
    :step(step, _) => {
      for cell in step.marking.floor { worksheet.mark(cell, :floor) }
      for cell in step.marking.furniture { worksheet.mark(cell, :furniture) }
    }
  }
}
