// Spreads a vacuum's runs out over time, so that it can be drawn on the move. Distances are in
// cells, and times in seconds.
import ./geometry { Pose }
import ./vacuum { Run }

// The angle keeps growing with each turn, so that a vacuum never spins back the long way.
pub data Spot { x: F64, y: F64, degrees: F64 }

pub fn Spot.of(pose: Pose) -> Spot {
  Spot { x: F64(pose.cell.x), y: F64(pose.cell.y), degrees: F64(pose.heading.degrees) }
}

pub fn Spot.toward(self, other: Spot, share: F64) -> Spot {
  Spot {
    x: @x + (other.x - @x) * share,
    y: @y + (other.y - @y) * share,
    degrees: @degrees + (other.degrees - @degrees) * share,
  }
}

pub data Pace { per_cell: F64, per_turn: F64 }

// The vacuum is at this spot at this time, and moves steadily from one waypoint to the next.
data Waypoint { time: F64, spot: Spot }

// The first waypoint is the dock. Each run adds one for its end, and each turn one more.
pub type Track { waypoints: List<Waypoint> }
  claim not @waypoints.is_empty()

// There's a turn between each run and the next, but none after the last.
pub fn Track.new(dock: Pose, runs: [Run], pace: Pace) -> Track {
  var time = 0.0, spot = Spot.of(dock)
  var waypoints: List<Waypoint> = [Waypoint { time, spot }]
  for index, run in runs {
    if index > 0 {
      time += pace.per_turn
      spot.degrees += 90.0
      waypoints.push(Waypoint { time, spot })
    }

    time += pace.per_cell * F64(run.length)
    (spot.x, spot.y) = (F64(run.end().x), F64(run.end().y))
    waypoints.push(Waypoint { time, spot })
  }

  Track { waypoints }
}

pub fn Track.duration(self) -> F64 { @waypoints[@waypoints.size - 1].time }

fn Track.passed(self, time: F64) -> Size { @waypoints.partition_point(point => point.time <= time) }

// Before the start and after the end, the vacuum stands still.
pub fn Track.spot_at(self, time: F64) -> Spot {
  passed = @passed(time)
  if passed == 0 { return @waypoints[0].spot }
  last = @waypoints[passed - 1]
  next = @waypoints.get(passed) else return last.spot
  last.spot.toward(next.spot, (time - last.time) / (next.time - last.time))
}

// Lists the corners of the way that the vacuum has come, and ends with where it is.
pub fn Track.way_until(self, time: F64) -> List<Spot> {
  @waypoints[..@passed(time)].map(point => point.spot) + [@spot_at(time)]
}

// Counts the runs that have come to their end.
pub fn Track.runs_done(self, time: F64) -> Size { @passed(time) / 2 }

pub fn Track.start_of_run(self, run: Size) -> F64 { @waypoints[2 * run].time }
