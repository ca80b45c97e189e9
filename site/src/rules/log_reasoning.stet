// What a log says about the cells ahead of its ghost.
import ./deduction { Deduction, Marking, agreed }
import ./geometry { Pose }
import ./ghost
import ./logbook { Entry, Logbook }
import ./plan { Plan }
import ./vacuum { Run }

// One way that the vacuum might have gone on, with the undecided cells that it would settle.
data Route { pose: Pose, lengths: List<Size> = [], marking: Marking = Marking {} }

// Lists the ways to add a run to the route, given the marks and what the route has already
// supposed.
fn Route.continued(self, marks: Plan, entry: Entry) -> List<Route> {
  var routes = List<Route>(), run = Run { from: @pose, length: 0 }, supposed = @marking
  loop {
    next = run.beyond()
    is_floor = marks.is_floor(next) or supposed.floor.has(next)
    is_solid = marks.is_solid(next) or supposed.furniture.has(next)
    if entry.allows(run.length) and not is_floor {
      var marking = copy supposed
      if not is_solid { marking.furniture.push(next) }
      routes.push(Route { pose: run.turned(), lengths: @lengths + [run.length], marking })
    }

    if is_solid or entry == :readable(run.length) { return routes }
    if not is_floor { supposed.floor.push(next) }
    run.length += 1
  }
}

// Returns the index of the run that the ghost is waiting in, and where that run starts.
fn waiting_run(marks: Plan, log: Logbook) -> (Size, Pose)? {
  legs = ghost.follow(marks, log)
  last = try legs.last()
  if last.outcome != :waiting { return none }
  (legs.size - 1, last.run.from)
}

// A readable entry settles its own run.
pub fn from_readable_run(marks: Plan, logs: [Logbook], log: Size) -> Deduction? {
  (run, pose) = try waiting_run(marks, logs[log])
  :readable(distance) = logs[log].entries[run] else return none
  marking = try marking_for(marks, pose, distance)
  Deduction { reason: :readable_run(log, run, distance), marking }
}

fn marking_for(marks: Plan, pose: Pose, distance: Size) -> Marking? {
  agreed(marks, Route { pose }.continued(marks, :readable(distance)).map(route => route.marking))
}

// Tries each length for a hidden run, and reads on to see which of them work out. A person can only
// juggle so many guesses, so this reads no further than `most_guesses` hidden entries allow.
pub fn from_hidden_run(marks: Plan, logs: [Logbook], log: Size, most_guesses: Int) -> Deduction? {
  (run, pose) = try waiting_run(marks, logs[log])
  if logs[log].entries[run] != :hidden { return none }

  var routes: List<Route> = [Route { pose }], guesses = 0
  for entry in logs[log].entries[run..] {
    if entry == :hidden { guesses += 1 }
    if guesses > most_guesses { break }
    routes = routes.flat_map(route => route.continued(marks, entry))
  }

  lengths = Set.of(routes.map(route => route.lengths[0])).keys()

  // Once the length is known, the runs after it are left for steps of their own.
  marking = match lengths {
    [distance] => try marking_for(marks, pose, distance)
    else => try agreed(marks, routes.map(route => route.marking))
  }

  Deduction { reason: :hidden_run(log, run, lengths), marking }
}
