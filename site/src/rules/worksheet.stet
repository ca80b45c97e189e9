// The player's marks, laid over the cells that the puzzle gives, with their trials and notes.
import json { Json }
import ./geometry { Cell }
import ./plan { Mark, Plan }

pub const most_trials = 2

// A length for one run of one log. Logs and their runs are counted from 0.
pub data Guess { log: Size, run: Size, length: Size }

Guess is Json

// A trial holds the marks and notes as they were when it opened, and any length that it's trying.
pub data Trial { marks: Plan, crossed_out: List<Guess>, guess: Guess? }

// The marks include the pencil, and the innermost trial comes last.
pub type Worksheet {
  givens: Plan,
  pub readonly marks: Plan,
  pub readonly crossed_out: List<Guess> = [],
  pub readonly trials: List<Trial> = [],
}
  // No stroke, undo or saved game can change a cell that was given.
  claim @givens.agrees_with(@marks)
  // Nor can they change a mark that was there when an open trial began.
  claim every trial in @trials {
    @givens.agrees_with(trial.marks) and trial.marks.agrees_with(@marks)
  }
  claim every i in 1..@trials.size { @trials[i - 1].marks.agrees_with(@trials[i].marks) }
  claim @trials.size <= 2
  // Whatever is done in a trial, what it would go back to stays the same.
  claim every method { have_same_beginning(old @trials, @trials) }

spec fn have_same_beginning(before: [Trial], after: [Trial]) -> Bool {
  every i in 0..min(before.size, after.size) { identical(before[i], after[i]) }
}

pub fn Worksheet.new(givens: Plan) -> Worksheet {
  claim result.marks == givens and result.givens == givens
  claim result.trials.is_empty() and result.crossed_out.is_empty()

  Worksheet { givens, marks: givens }
}

pub fn Worksheet.can_mark(self, cell: Cell) -> Bool {
  if @trials.last() is some(trial) { return trial.marks.is_undecided(cell) }
  @givens.is_undecided(cell)
}

// Whether the player marked the cell before the innermost trial opened.
pub fn Worksheet.is_locked(self, cell: Cell) -> Bool {
  @givens.is_undecided(cell) and not @can_mark(cell)
}

// How many trials have to end before the player's mark on the cell can be changed.
pub fn Worksheet.trials_locking(self, cell: Cell) -> Size {
  claim if @givens.is_undecided(cell) { @can_mark(cell) == (result == 0) }

  @trials.count(trial => not trial.marks.is_undecided(cell))
}

// The trial whose pencil is on the cell, counting the outermost as 1.
pub fn Worksheet.trial_of(self, cell: Cell) -> Size? {
  number = @trials.count(trial => trial.marks.is_undecided(cell))
  if number == 0 or @marks.is_undecided(cell) { none } else { number }
}

// The marks as far as this many trials in, so that a depth of 0 gives the sure ones.
pub fn Worksheet.marks_at(self, depth: Size) -> Plan { @trials.get(depth)?.marks else @marks }

pub fn Worksheet.crossed_out_at(self, depth: Size) -> List<Guess> {
  @trials.get(depth)?.crossed_out else @crossed_out
}

// Does nothing to a cell that's given, locked or outside the room.
pub fn Worksheet.mark(edit self, cell: Cell, mark: Mark) {
  claim @marks.at(cell) == if old @can_mark(cell) { some(mark) } else { old @marks.at(cell) }
  claim every other: Cell { other == cell or @marks.at(other) == (old @marks).at(other) }
  claim identical(self, Worksheet { ..old self, marks: @marks })

  if @can_mark(cell) { @marks.set(cell, mark) }
}

// Marks each cell as it is in another plan, such as one that was saved.
pub fn Worksheet.copy_from(edit self, other: Plan) {
  claim identical(self, Worksheet { ..old self, marks: @marks })
  claim every cell: Cell {
    is_same_size = other.width == @marks.width and other.height() == @marks.height()
    @marks.at(cell)
      == if is_same_size and @can_mark(cell) { other.at(cell) } else { (old @marks).at(cell) }
  }

  if other.width != @marks.width or other.height() != @marks.height() { return }
  cells = other.cells()
  for at, cell in cells {
    invariant every place: Cell {
      @marks.at(place)
        == if cells[..at].has(place) and @can_mark(place) {
          other.at(place)
        } else {
          (old @marks).at(place)
        }
    }

    if other.at(cell) is some(mark) { @mark(cell, mark) }
  }
}

pub fn Worksheet.set_crossed_out(edit self, guess: Guess, is_crossed_out: Bool) {
  claim identical(self, Worksheet { ..old self, crossed_out: @crossed_out })
  claim every other: Guess {
    @crossed_out.has(other)
      == if other == guess { is_crossed_out } else { (old @crossed_out).has(other) }
  }

  @crossed_out.retain(other => other != guess)
  if is_crossed_out { @crossed_out.push(guess) }
}

pub fn Worksheet.can_open_trial(self) -> Bool { @trials.size < most_trials }

pub fn Worksheet.open_trial(edit self, guess: Guess? = none) {
  claim identical(self, Worksheet { ..old self, trials: @trials })
  claim if old @trials.size < 2 {
    @trials == old @trials + [Trial { marks: @marks, crossed_out: @crossed_out, guess }]
  } else {
    @trials == old @trials
  }

  if @can_open_trial() {
    @trials.push(Trial { marks: @marks, crossed_out: @crossed_out, guess })
  }
}

pub table Ending | label: Str {
  keep           | "Keep"
  drop           | "Drop"
  rule_out       | "Rule it out"
}

// Only a trial that's trying a length has one to rule out.
pub fn Worksheet.can_end_trial(self, ending: Ending) -> Bool {
  @trials.last() is some(trial) and (ending != :rule_out or trial.guess is not none)
}

// Ends the innermost trial, if it can end that way.
pub fn Worksheet.end_trial(edit self, ending: Ending) {
  claim if not old @can_end_trial(ending) { identical(self, old self) }
  claim if old @can_end_trial(ending) and (old @trials).last() is some(ended) {
    @trials.size == old @trials.size - 1 and match ending {
      :keep => @marks == old @marks and @crossed_out == old @crossed_out
      :drop => @marks == ended.marks and @crossed_out == ended.crossed_out
      :rule_out => @marks == ended.marks and every guess: Guess {
        @crossed_out.has(guess) == (ended.crossed_out.has(guess) or ended.guess == guess)
      }
    }
  }

  // However it ends, each locked mark is one trial nearer to being free.
  claim if old @can_end_trial(ending) {
    every cell: Cell {
      @trials_locking(cell) == max(old @trials_locking(cell) - 1, 0)
    }
  }

  if not @can_end_trial(ending) { return }
  trial = @trials.pop() else panic("a trial is open")
  if ending == :keep { return }
  @marks = trial.marks
  @crossed_out = trial.crossed_out
  if ending == :rule_out and trial.guess is some(guess) { @set_crossed_out(guess, true) }
}

// For a room that's solved, keeps every trial and fills in the rest as floor.
pub fn Worksheet.finish(edit self) {
  claim @trials.is_empty()
  claim every cell: Cell {
    @marks.at(cell)
      == if (old @marks).is_undecided(cell) { some(:floor) } else { (old @marks).at(cell) }
  }

  @trials.clear()
  @copy_from(@marks.with_rest_as_floor())
}
