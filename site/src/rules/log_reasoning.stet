// What a log says about the cells ahead of its ghost.
import ./deduction { Deduction, Marking, agreed }
import ./geometry { Pose }
import ./ghost { waiting_run }
import ./logbook { Entry, Logbook, is_true_of, tells_of }
import ./plan { Plan }
import ./vacuum { Run, is_exact }

part proofs/log_reasoning

// The marking is true in every room that has these marks and this log.
pub spec fn follows_from_log(marking: Marking, marks: Plan, log: Logbook) -> Bool {
  opaque
  every room: Plan {
    if room.is_decided() and marks.agrees_with(room) and is_true_of(log, room) {
      marking.is_true_in(room)
    }
  }
}

// One way that the vacuum might have gone on, with the undecided cells that it would settle.
data Route { pose: Pose, lengths: List<Size> = [], marking: Marking = Marking {} }

// Lists the ways to add a run to the route, given the marks and what the route has already
// supposed.
fn Route.continued(self, marks: Plan, entry: Entry) -> List<Route> {
  // It never leaves out the way that the vacuum really went.
  claim every room: Plan {
    every real: Run {
      if @leads_to(real, room, marks, entry) {
        any route in result { route.extends(self, real, room) }
      }
    }
  }

  var routes = List<Route>(), run = Run { from: @pose, length: 0 }, supposed = @marking
  loop {
    invariant every room: Plan {
      every real: Run {
        if @leads_to(real, room, marks, entry) {
          if real.length < run.length {
            any route in routes { route.extends(self, real, room) }
          } else {
            supposed.is_true_in(room)
          }
        }
      }
    }

    next = run.beyond()

    is_floor = marks.is_floor(next) or supposed.floor.has(next)
    is_solid = marks.is_solid(next) or supposed.furniture.has(next)
    if entry.allows(run.length) and not is_floor {
      var marking = copy supposed
      if not is_solid { marking.furniture.push(next) }
      routes.push(Route { pose: run.turned(), lengths: @lengths + [run.length], marking })
    }

    if is_solid or entry == :readable(run.length) { return routes }
    if not is_floor { supposed.floor.push(next) }
    run.length += 1
  }
}

// A readable entry settles its own run.
pub fn from_readable_run(marks: Plan, logs: [Logbook], log: Size) -> Deduction? {
  claim if result is some(step) { follows_from_log(step.marking, marks, logs[log]) }

  (run, pose) = try waiting_run(marks, logs[log])
  :readable(distance) = logs[log].entries[run] else return none
  marking = try marking_for(marks, pose, distance)
  Deduction { reason: :readable_run(log, run, distance), marking }
}

fn marking_for(marks: Plan, pose: Pose, distance: Size) -> Marking? {
  claim if result is some(marking) {
    every room: Plan {
      if room.is_decided()
          and marks.agrees_with(room)
          and is_exact(room, Run { from: pose, length: distance }) {
        marking.is_true_in(room)
      }
    }
  }

  agreed(marks, Route { pose }.continued(marks, :readable(distance)).map(route => route.marking))
}

// Tries each length for a hidden run, and reads on to see which of them work out. A person can only
// juggle so many guesses, so this reads no further than `most_guesses` hidden entries allow.
pub fn from_hidden_run(marks: Plan, logs: [Logbook], log: Size, most_guesses: Int) -> Deduction? {
  claim if result is some(step) { follows_from_log(step.marking, marks, logs[log]) }

  (run, pose) = try waiting_run(marks, logs[log])
  if logs[log].entries[run] != :hidden { return none }

  var routes: List<Route> = [Route { pose }], guesses = 0
  for at, entry in logs[log].entries[run..] {
    invariant has_real_route(routes, marks, logs[log], run, at)

    if entry == :hidden { guesses += 1 }
    if guesses > most_guesses { break }
    routes = routes.flat_map(route => route.continued(marks, entry))
  }

  lengths = Set.of(routes.map(route => route.lengths[0])).keys()

  // Once the length is known, the runs after it are left for steps of their own.
  marking = match lengths {
    [distance] => try marking_for(marks, pose, distance)
    else => try agreed(marks, routes.map(route => route.marking))
  }

  Deduction { reason: :hidden_run(log, run, lengths), marking }
}
