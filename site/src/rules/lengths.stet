// The lengths that a run under the tail could have. Like the ghost, this is never handed the room.
import ./geometry { Cell, Pose }
import ./ghost { waiting_run }
import ./logbook { Logbook, tells_of }
import ./plan { Plan }
import ./vacuum { Run }
import ./worksheet { Guess, Trial, Worksheet }

// The run stays in the room, crosses no marked furniture, and has no marked floor just past its
// end.
spec fn could_be(marks: Plan, from: Pose, length: Size) -> Bool {
  (every step in 1..=length { can_cross(marks, from, step) })
    and not marks.is_floor(from.ahead(length + 1))
}

spec fn can_cross(marks: Plan, from: Pose, step: Size) -> Bool {
  opaque
  marks.has(from.ahead(step)) and not marks.is_furniture(from.ahead(step))
}

fn possible_lengths(marks: Plan, from: Pose) -> List<Size> {
  claim every length: Size { result.has(length) == could_be(marks, from, length) }
  claim every i in 1..result.size { result[i - 1] < result[i] }

  var lengths = List<Size>(), run = Run { from, length: 0 }
  loop {
    invariant every step in 1..=run.length { can_cross(marks, from, step) }
    invariant every length: Size {
      lengths.has(length) == (length < run.length and could_be(marks, from, length))
    }

    if not marks.is_floor(run.beyond()) { lengths.push(run.length) }
    if marks.is_solid(run.beyond()) { return lengths }
    run.length += 1
  }
}

pub data HiddenRun { log: Size, run: Size, from: Pose, lengths: List<Size> }

pub fn HiddenRun.guess(self, length: Size) -> Guess { Guess { log: @log, run: @run, length } }

// Finds the hidden run that a log's ghost is waiting in, if it's in one.
pub fn hidden_run(marks: Plan, logs: [Logbook], log: Size) -> HiddenRun? {
  claim match (waiting_run(marks, logs[log]), result) {
    (some((run, from)), some(hidden)) => logs[log].entries[run] == :hidden
      and hidden == HiddenRun { log, run, from, lengths: possible_lengths(marks, from) }
    (some((run, _)), none) => logs[log].entries[run] != :hidden
    (none, found) => found is none
  }

  // A player whose marks are right is always offered the true length.
  claim if result is some(hidden) {
    every room: Plan {
      every runs: List<Run> {
        if marks.agrees_with(room) and tells_of(logs[log], room, runs) {
          hidden.lengths.has(runs[hidden.run].length)
        }
      }
    }
  }

  (run, from) = try waiting_run(marks, logs[log])
  if logs[log].entries[run] != :hidden { return none }
  HiddenRun { log, run, from, lengths: possible_lengths(marks, from) }
}

pub fn HiddenRun.can_try(self, worksheet: Worksheet, length: Size) -> Bool {
  @lengths.has(length)
    and not worksheet.crossed_out.has(@guess(length))
    and worksheet.can_open_trial()
}

// Opens a trial of the length, if it can be tried, and pencils in the run and its bump.
pub fn HiddenRun.try_length(self, edit worksheet: Worksheet, length: Size) {
  spec before = old worksheet
  claim if @can_try(before, length) {
    worksheet.trials
        == before.trials
          + [Trial { marks: before.marks, crossed_out: before.crossed_out, guess: @guess(length) }]
      and worksheet.crossed_out == before.crossed_out
  } else {
    identical(worksheet, before)
  }

  claim if @can_try(before, length) {
    every cell: Cell {
      is_open = before.marks.is_undecided(cell)
      if is_open and cell == @from.ahead(length + 1) {
        worksheet.marks.is_furniture(cell)
      } else if is_open and (any step in 1..=length { cell == @from.ahead(step) }) {
        worksheet.marks.is_floor(cell)
      } else {
        worksheet.marks.at(cell) == before.marks.at(cell)
      }
    }
  }

  if not @can_try(worksheet, length) { return }
  worksheet.open_trial(guess: @guess(length))
  crossed = List.filled_by(length, i => @from.ahead(i + 1))
  for at, cell in crossed {
    invariant every place: Cell {
      worksheet.marks.at(place)
        == if crossed[..at].has(place) and before.marks.is_undecided(place) {
          some(:floor)
        } else {
          before.marks.at(place)
        }
    }

    worksheet.mark(cell, :floor)
  }

  worksheet.mark(@from.ahead(length + 1), :furniture)
}
