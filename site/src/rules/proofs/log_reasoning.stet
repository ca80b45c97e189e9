part of log_reasoning

// The route is right so far, and this is the run that really comes next.
spec fn Route.leads_to(self, real: Run, room: Plan, marks: Plan, entry: Entry) -> Bool {
  room.is_decided()
    and marks.agrees_with(room)
    and @marking.is_true_in(room)
    and real.from == @pose
    and is_exact(room, real)
    and entry.allows(real.length)
}

// It's the earlier route with the real run added, and it's still right.
spec fn Route.extends(self, earlier: Route, real: Run, room: Plan) -> Bool {
  @pose == real.turned()
    and @lengths == earlier.lengths + [real.length]
    and @marking.is_true_in(room)
}

// The route is the `count` real runs that begin with the one at `first`.
spec fn Route.is_real(self, room: Plan, runs: [Run], first: Int, count: Int) -> Bool {
  @marking.is_true_in(room)
    and @lengths.size == count
    and 0 <= first < runs.size
    and (if count > 0 { @lengths[0] == runs[first].length })
    and (if first + count < runs.size { @pose == runs[first + count].from })
}

// Whichever room it is, one of the routes is the real one.
spec fn has_real_route(routes: [Route], marks: Plan, log: Logbook, first: Int, count: Int) -> Bool {
  every room: Plan {
    every runs: List<Run> {
      if room.is_decided() and marks.agrees_with(room) and tells_of(log, room, runs) {
        any route in routes { route.is_real(room, runs, first, count) }
      }
    }
  }
}
