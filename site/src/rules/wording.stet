// The words for things, so that the screen and a screen reader use the same ones. The cat's own
// sentences are in commentary.stet.
import ./geometry { Cell, Heading }
import ./ghost { Leg }
import ./hints { Ring }
import ./lengths { HiddenRun }
import ./logbook { Logbook }
import ./plan { Mark }
import ./puzzle { Clues }
import ./worksheet { Guess, Trial, Worksheet }

pub fn log_letter(log: Size) -> Str { "ABCDEFGH"[log..log + 1] }

pub table direction(heading: Heading) -> Str {
  :north => "up"
  :east  => "right"
  :south => "down"
  :west  => "left"
}

pub fn place(cell: Cell) -> Text { "row {cell.y + 1}, column {cell.x + 1}" }

// The number beside a tail is said to be the player's own, so that it isn't taken for a clue.
pub fn log_aloud(index: Size, log: Logbook, legs: [Leg]) -> Text {
  var runs = List<Text>()
  for run, (heading, entry) in log.headed_entries() {
    runs.push(match (entry, legs.get(run)?.measured()) {
      (:readable(distance), _) => "{direction(heading)} {distance}"
      (:hidden, some(length)) => "{direction(heading)} hidden ({length} by your marks)"
      (:hidden, none) => "{direction(heading)} hidden"
    })
  }

  "Log {log_letter(index)}, from {place(log.dock.cell)}: {runs.join(", ")}"
}

pub fn cell_aloud(clues: Clues, worksheet: Worksheet, cell: Cell) -> Text {
  if clues.logs.find_where(log => log.dock.cell == cell) is some(log) {
    return "{place(cell)}: dock {log_letter(log)}"
  }

  mark = worksheet.marks.at(cell) else return "{place(cell)}: wall"
  lock = if worksheet.is_locked(cell) { ", locked" } else { "" }
  if worksheet.trial_of(cell) is some(trial) {
    return "{place(cell)}: pencil {mark.name}, trial {trial}{lock}"
  }

  "{place(cell)}: {if clues.givens.is_undecided(cell) { "" } else { "given " }}{mark.name}{lock}"
}

// Names the ghosts that stand on a cell, if any do.
pub fn ghosts_aloud(ghost_cells: [Cell], cell: Cell) -> Text? {
  var letters = List<Text>()
  for log, at in ghost_cells {
    if at == cell { letters.push(log_letter(log)) }
  }

  last = try letters.pop()
  if letters.is_empty() { "ghost {last}" } else { "ghosts {letters.join(", ")} and {last}" }
}

pub fn ghost_status(index: Size, log: Logbook, legs: [Leg]) -> Text {
  name = "Ghost {log_letter(index)}"
  leg = legs.last() else return "{name} has nothing to follow."
  gone = leg.run.length
  heading = "{name} is heading {direction(leg.run.from.heading)}"
  match (leg.outcome, log.entries[legs.size - 1]) {
    (:bumped, _) => "{name} has reached the end of its log."
    (:waiting, :hidden) => "{heading}, and the tail hides how far."
    (:waiting, :readable(distance)) if gone == distance => "{heading}, and needs something to bump."
    (:waiting, :readable(distance)) => "{heading}, with {cells(distance - gone)} to go."
    (:bumped_early, :readable(distance)) =>
      "{name} bumped after {cells(gone)}, but its log says {distance}."
    else => "{name} should bump after {cells(gone)}, but there's floor ahead."
  }
}

fn cells(count: Int) -> Text { count.with_noun("cell", "cells") }

// What a hint's ring asks for.
pub table advice(mark: Mark) -> Str {
  :floor     => "mark as floor"
  :furniture => "mark as furniture"
  :undecided => "erase the mistake"
}

// Says what the rings show, a mark at a time.
pub fn rings_aloud(rings: [Ring]) -> Text {
  Mark.all
    .filter_map(mark => {
      places = rings.filter(ring => ring.mark == mark).map(ring => place(ring.cell))
      if places.is_empty() { none } else { some("Ringed to {advice(mark)}: {places.join("; ")}.") }
    })
    .join(" ")
}

pub fn trial_name(number: Size, trial: Trial) -> Text {
  guess = trial.guess else return "Trial {number}"
  "Trial {number}: {log_letter(guess.log)}'s run {guess.run + 1} is {guess.length}"
}

pub fn trials_aloud(trials: [Trial]) -> Text {
  if trials.is_empty() { return "No trial is open." }
  var words = "{trials.size.with_noun("trial is", "trials are")} open."
  for index, trial in trials {
    if trial.guess is not none { words += " {trial_name(index + 1, trial)}." }
  }

  words
}

pub fn lengths_aloud(hidden: HiddenRun, crossed_out: [Guess]) -> Text {
  words = hidden.lengths.map(length => if crossed_out.has(hidden.guess(length)) {
    "{length} (crossed out)"
  } else {
    "{length}"
  })

  "Lengths for run {hidden.run + 1} of log {log_letter(hidden.log)}: {words.join(", ")}."
}
