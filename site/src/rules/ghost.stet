// The ghost vacuum replays a log over the player's marks. It's never handed the real room, so it
// has no furniture to give away.
import ./geometry { Cell, Pose }
import ./logbook { Entry, Logbook, is_true_of, tells_of }
import ./plan { Plan }
import ./vacuum { Run, has_floor_at, is_exact, is_joined, is_over_floor, roll }

pub type Outcome =
  | bumped        // It hit something just where the entry allows.
  | waiting       // The next cell is undecided.
  | bumped_early  // It hit something short of the entry's distance.
  | missed_bump   // It went the entry's whole distance, and the next cell is marked as floor.

// The ghost's attempt at one entry of a log.
pub data Leg { run: Run, outcome: Outcome }

pub fn Leg.is_conflict(self) -> Bool { @outcome is :bumped_early | :missed_bump }

// The length that the marks give the run, once they've settled it.
pub fn Leg.measured(self) -> Size? {
  if @outcome == :bumped { @run.length } else { none }
}

// The leg crosses only cells that are marked as floor, and stops for the reason that it gives.
pub spec fn is_faithful(marks: Plan, entry: Entry, leg: Leg) -> Bool {
  run = leg.run
  is_over_floor(marks, run) and match leg.outcome {
    :bumped => marks.is_solid(run.beyond()) and entry.allows(run.length)
    :waiting => marks.is_undecided(run.beyond()) and not is_past(entry, run.length)
    :bumped_early => marks.is_solid(run.beyond()) and entry is :readable(n) and run.length < n
    :missed_bump => marks.is_floor(run.beyond()) and entry == :readable(run.length)
  }
}

spec fn is_past(entry: Entry, length: Size) -> Bool { entry is :readable(n) and length > n }

fn attempt(marks: Plan, from: Pose, entry: Entry) -> Leg {
  claim result.run.from == from and is_faithful(marks, entry, result)

  run = roll(marks, from)
  if entry is :readable(distance) and run.length > distance {
    return Leg { run: Run { from, length: distance }, outcome: :missed_bump }
  }

  if marks.is_undecided(run.beyond()) { return Leg { run, outcome: :waiting } }
  Leg { run, outcome: if entry.allows(run.length) { :bumped } else { :bumped_early } }
}

// The legs are the ghost's whole trail. It leaves the dock, turns right at each bump, and ends
// either with the log or at the first leg that doesn't end in a proper bump.
pub spec fn is_trail(marks: Plan, log: Logbook, legs: [Leg]) -> Bool {
  legs.size <= log.entries.size
    and (every i in 0..legs.size {
      legs[i].run.from == (if i == 0 { log.dock } else { legs[i - 1].run.turned() })
        and is_faithful(marks, log.entries[i], legs[i])
        and (i == legs.size - 1 or legs[i].outcome == :bumped)
    })
    and (legs.size == log.entries.size
      or (legs.size > 0 and legs[legs.size - 1].outcome != :bumped))
}

pub fn follow(marks: Plan, log: Logbook) -> List<Leg> {
  claim is_trail(marks, log, result)

  var legs = List<Leg>(), pose = log.dock
  for entry in log.entries {
    leg = attempt(marks, pose, entry)
    legs.push(leg)
    if leg.outcome != :bumped { break }
    pose = leg.run.turned()
  }

  legs
}

// The cell where the ghost comes to rest.
pub fn resting_cell(log: Logbook, legs: [Leg]) -> Cell { legs.last()?.run.end() else log.dock.cell }

// Returns the index of the run that the ghost is waiting in, and where that run starts.
pub fn waiting_run(marks: Plan, log: Logbook) -> (Size, Pose)? {
  spec trail = follow(marks, log)
  claim (result is not none) == (trail.last()?.outcome == some(:waiting))
  claim if result is some((run, pose)) { run == trail.size - 1 and pose == trail[run].run.from }
  claim if result is some((run, pose)) {
    run < log.entries.size and every room: Plan {
      every runs: List<Run> {
        if marks.agrees_with(room) and tells_of(log, room, runs) { runs[run].from == pose }
      }
    }
  }

  legs = follow(marks, log)
  last = try legs.last()
  if last.outcome != :waiting { return none }
  prove every room: Plan {
    every runs: List<Run> {
      if marks.agrees_with(room) and tells_of(log, room, runs) {
        runs[legs.size - 1].from == last.run.from
      }
    }
  } by {
    never_misleads(room, runs, log, marks, legs, legs.size - 1)
  }

  (legs.size - 1, last.run.from)
}

// Whether the ghost gets to the end of the log.
pub fn completes(marks: Plan, log: Logbook) -> Bool {
  claim if result { tells_of(log, marks, follow(marks, log).map(leg => leg.run)) }
  claim if marks.is_decided() { result == is_true_of(log, marks) }

  legs = follow(marks, log)

  // If the log is true of the marks, they're a room of their own, and so can't mislead the ghost.
  prove every runs: List<Run> {
    if tells_of(log, marks, runs) {
      every i in 0..legs.size { not legs[i].is_conflict() }
    }
  } by {
    prove every i in 0..legs.size { not legs[i].is_conflict() } by {
      never_misleads(marks, runs, log, marks, legs, i)
    }
  }

  legs.all(leg => leg.outcome == :bumped)
}

// A player who has made no mistake is never told of a conflict, and the ghost never strays from the
// real vacuum's route.
pub proof fn never_misleads(
  room: Plan,
  runs: [Run],
  log: Logbook,
  marks: Plan,
  legs: [Leg],
  i: Size,
) {
  require tells_of(log, room, runs)
  require marks.agrees_with(room) and is_trail(marks, log, legs) and i < legs.size

  claim not legs[i].is_conflict()
  claim legs[i].run.from == runs[i].from and legs[i].run.length <= runs[i].length
  claim if legs[i].outcome == :bumped { legs[i].run == runs[i] }

  if i > 0 { never_misleads(room, runs, log, marks, legs, i - 1) }

  // The leg starts where the real run does, so it can only be some or all of that run.
  within_real_run(room, runs[i], marks, log.entries[i], legs[i])
}

proof fn within_real_run(room: Plan, real: Run, marks: Plan, entry: Entry, leg: Leg) {
  require marks.agrees_with(room) and leg.run.from == real.from
  require is_exact(room, real) and entry.allows(real.length) and is_faithful(marks, entry, leg)

  claim not leg.is_conflict() and leg.run.length <= real.length
  claim if leg.outcome == :bumped { leg.run == real }

  // Whichever run were shorter, the cell that stopped it would be floor that the other one crossed.
  prove if leg.run.length > real.length { has_floor_at(marks, real.from, real.length + 1) }
  prove if leg.run.length < real.length { has_floor_at(room, real.from, leg.run.length + 1) }
}
