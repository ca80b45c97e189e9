// Remarks on how the player is getting on. They go by the clues and the marks, and nothing else.
import ./furniture { survey }
import ./geometry { Cell }
import ./ghost { Leg, completes, follow }
import ./logbook { Logbook }
import ./plan { Plan }
import ./puzzle { Clues }
import ./wording { direction, log_letter, place, trials_to_end }
import ./worksheet { Worksheet }

pub fn ghost_status(index: Size, log: Logbook, legs: [Leg]) -> Text {
  name = "Ghost {log_letter(index)}"
  leg = legs.last() else return "{name} has nothing to follow."
  gone = leg.run.length
  heading = "{name} is heading {direction(leg.run.from.heading)}"
  match (leg.outcome, log.entries[legs.size - 1]) {
    (:bumped, _) => "{name} has reached the end of its log."
    (:waiting, :hidden) => "{heading}, and the tail hides how far."
    (:waiting, :readable(distance)) if gone == distance => "{heading}, and needs something to bump."
    (:waiting, :readable(distance)) => "{heading}, with {cells(distance - gone)} to go."
    (:bumped_early, :readable(distance)) =>
      "{name} bumped after {cells(gone)}, but its log says {distance}."
    else => "{name} should bump after {cells(gone)}, but there's floor ahead."
  }
}

fn cells(count: Int) -> Text { count.with_noun("cell", "cells") }

// Says what's plainly wrong with the marks, if anything is.
pub fn objection(clues: Clues, marks: Plan) -> Text? {
  if clues.logs.find_where(log => follow(marks, log).any(leg => leg.is_conflict())) is some(log) {
    return "That can't be right. Ghost {log_letter(log)} is at odds with its log."
  }

  if not survey(marks, clues.inventory).misfits.is_empty() {
    return "We have no spare furniture of that shape. And remember that pieces never touch."
  }

  // No ghost gets far enough to object if the player marks the furniture and none of the floor.
  room = marks.with_rest_as_floor()
  if not survey(room, clues.inventory).missing.is_empty() { return none }
  log = try clues.logs.find_where(log => not completes(room, log))
  "That looks like all of the furniture, but log {log_letter(log)} doesn't fit it. Mark its floor to see why."
}

pub fn why_locked(worksheet: Worksheet, cell: Cell) -> Text {
  trials = worksheet.trials_locking(cell)
  these = if trials == 1 { "this trial" } else { "these trials" }
  "You marked {place(cell)} before {these}, so it's locked. Keep or drop {trials_to_end(trials)} first."
}
