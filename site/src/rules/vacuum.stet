// How the vacuum moves: straight on until it bumps into something, and then a turn to the right.
import ./geometry { Cell, Pose }
import ./plan { Plan }

// A straight stretch. Its length counts the cells that were entered, so it leaves out the first.
pub data Run { from: Pose, length: Size }

pub fn Run.end(self) -> Cell { @from.ahead(@length) }

// The cell just past the end, which is what the vacuum bumps into.
pub fn Run.beyond(self) -> Cell { @from.ahead(@length + 1) }

// Where the next run starts.
pub fn Run.turned(self) -> Pose { Pose { cell: @end(), heading: @from.heading.turned_right() } }

pub spec fn has_floor_at(plan: Plan, from: Pose, step: Size) -> Bool {
  opaque
  plan.is_floor(from.ahead(step))
}

pub spec fn is_over_floor(plan: Plan, run: Run) -> Bool {
  every step in 1..=run.length { has_floor_at(plan, run.from, step) }
}

// The run crosses nothing but floor, and there's no more floor ahead of it.
pub spec fn is_exact(plan: Plan, run: Run) -> Bool {
  is_over_floor(plan, run) and not plan.is_floor(run.beyond())
}

// The first run leaves the dock, and each of the others starts with a right turn at the last's end.
pub spec fn is_joined(dock: Pose, runs: [Run]) -> Bool {
  every i in 0..runs.size {
    runs[i].from == if i == 0 { dock } else { runs[i - 1].turned() }
  }
}

// Rolls ahead for as long as there's floor.
pub fn roll(plan: Plan, from: Pose) -> Run {
  claim result.from == from and is_exact(plan, result)

  var length: Size = 0
  while plan.is_floor(from.ahead(length + 1)) { length += 1 }
  Run { from, length }
}

pub fn drive(room: Plan, dock: Pose, run_count: Size) -> List<Run> {
  claim result.size == run_count and is_joined(dock, result)
  claim every run in result { is_exact(room, run) }

  var runs = List<Run>(), pose = dock
  for _ in 0..run_count {
    run = roll(room, pose)
    pose = run.turned()
    runs.push(run)
  }

  runs
}
