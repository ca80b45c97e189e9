// All that the cat says, apart from each room's greeting. Unless she's handed a hint, she goes by
// the clues and the marks, and nothing else.
import ./deduction { Reason }
import ./furniture { survey }
import ./geometry { Cell }
import ./ghost { completes, follow }
import ./hints { Hint }
import ./plan { Plan }
import ./puzzle { Clues }
import ./wording { log_letter, place }
import ./worksheet { Worksheet }

pub const during_the_ride = "That's the room! Hold on to your whiskers."
pub const after_the_ride = "Spotless, and every number checks out. Wake me for the next room."

// Says what's plainly wrong with the marks, if anything is.
pub fn objection(clues: Clues, marks: Plan) -> Text? {
  if clues.logs.find_where(log => follow(marks, log).any(leg => leg.is_conflict())) is some(log) {
    return "That can't be right. Ghost {log_letter(log)} is at odds with its log."
  }

  if not survey(marks, clues.inventory).misfits.is_empty() {
    return "We have no spare furniture of that shape. And remember that pieces never touch."
  }

  // No ghost gets far enough to object if the player marks the furniture and none of the floor.
  room = marks.with_rest_as_floor()
  if not survey(room, clues.inventory).missing.is_empty() { return none }
  log = try clues.logs.find_where(log => not completes(room, log))
  "That looks like all of the furniture, but log {log_letter(log)} doesn't fit it. Mark its floor to see why."
}

// Her answer to a click on a locked mark.
pub fn why_locked(worksheet: Worksheet, cell: Cell) -> Text {
  trials = worksheet.trials_locking(cell)
  these = if trials == 1 { "this trial" } else { "these trials" }
  "You marked {place(cell)} before {these}, so it's locked. Keep or drop {trials_to_end(trials)} first."
}

pub fn explanation(hint: Hint) -> Text {
  match hint {
    :mistake(cell, 0) => "I'd look again at {place(cell)}. That's not how I remember it."
    :mistake(cell, trials) => "I'd look again at {place(cell)}. It's locked, so keep or drop {trials_to_end(trials)}, and then erase it."
    :step(step, _) => explain(step.reason)
  }
}

// The label of the button that accepts a hint. A mistake that's locked has none.
pub fn offer(hint: Hint) -> Str? {
  match hint {
    :mistake(_, 0) => "Erase it"
    :mistake(_, _) => none
    :step(_, _) => "Mark it for me"
  }
}

fn trials_to_end(count: Size) -> Str {
  if count == 1 { "this trial" } else { "both trials" }
}

fn explain(reason: Reason) -> Text {
  match reason {
    :readable_run(log, run, 0) => "{entry_name(log, run)} is 0, so there's a bump straight ahead."
    :readable_run(log, run, distance) =>
      "{entry_name(log, run)} is {distance}: that much floor, and then a bump."
    :hidden_run(log, run, [length]) => "{entry_name(log, run)} has to be {length}. No other length fits your marks and the runs after it."
    :hidden_run(log, run, lengths) => "{entry_name(log, run)} could be {choices(lengths)}. Whichever it is, what I've ringed comes out the same."
    :must_grow(shaded) =>
      "Every piece that could fit the dust sheet at {place(shaded)} covers what I've ringed too."
    :must_not_touch(shaded) => "Pieces never touch, and what I've ringed would touch the one at {place(shaded)} however it lies."
    :nothing_fits => "None of the pieces that are still missing could cover what I've ringed."
    :last_place(kind) => "Where could a {kind.label.lower_ascii()} still go? In each of those places, what I've ringed comes out the same."
  }
}

fn entry_name(log: Size, run: Size) -> Text { "Run {run + 1} of log {log_letter(log)}" }

// There are always at least two.
fn choices(lengths: [Size]) -> Text {
  words = lengths.map(length => "{length}")
  "{words[..words.size - 1].join(", ")} or {words[words.size - 1]}"
}
