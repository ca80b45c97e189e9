// The full ride through a solved room. The vacuum drives each log in turn and hops from one dock to
// the next, and then the cat leaps off for a nap.
import ./furniture { finished_pieces }
import ./geometry { Cell }
import ./logbook { Logbook }
import ./plan { Plan }
import ./track { Pace, Spot, Track }
import ./vacuum { Run, drive, is_exact, is_joined }

const pace = Pace { per_cell: 0.17, per_turn: 0.3 }
const opening_seconds = 0.9
const hop_seconds = 0.9

// One log's part of the ride.
pub data Lap { start: F64, runs: List<Run>, track: Track }

fn Lap.end(self) -> F64 { @start + @track.duration() }
fn Lap.spot_at(self, time: F64) -> Spot { @track.spot_at(time - @start) }
pub fn Lap.runs_done(self, time: F64) -> Size { @track.runs_done(time - @start) }

// It has every run that the vacuum makes in this room, from the log's dock to its last entry.
spec fn Lap.is_whole_route(self, room: Plan, log: Logbook) -> Bool {
  @runs.size == log.entries.size
    and is_joined(log.dock, @runs)
    and every run in @runs { is_exact(room, run) }
}

pub type Tour { pub readonly laps: List<Lap>, bed: Spot }

pub fn Tour.new(room: Plan, logs: [Logbook]) -> Tour {
  require not logs.is_empty()
  claim result.laps.size == logs.size
  claim every i in 0..logs.size { result.laps[i].is_whole_route(room, logs[i]) }

  var laps = List<Lap>(), start = opening_seconds
  for at, log in logs {
    invariant laps.size == at and every i in 0..at { laps[i].is_whole_route(room, logs[i]) }

    runs = drive(room, log.dock, log.entries.size)
    lap = Lap { start, track: Track(log.dock, runs, pace), runs }
    start = lap.end() + hop_seconds
    laps.push(lap)
  }

  Tour { laps, bed: bed_in(room) else Spot.of(logs[0].dock) }
}

// The cat takes the middle of the longest sofa.
fn bed_in(room: Plan) -> Spot? {
  sofas = finished_pieces(room).filter(piece => piece.kind.is_sofa())
  area = (try sofas.max_by(sofa => sofa.kind.length)).area
  Spot {
    x: F64(area.left) + F64(area.width - 1) / 2.0,
    y: F64(area.top) + F64(area.height - 1) / 2.0,
    degrees: 0.0,
  }
}

pub fn Tour.duration(self) -> F64 { @laps[@laps.size - 1].end() + hop_seconds }

// Returns the index of the lap that's under way, or that has just ended.
pub fn Tour.lap_at(self, time: F64) -> Size {
  @laps.find_last_where(lap => lap.start <= time) else 0
}

// The height is 0 on the ground, and 1 at the top of a hop.
pub data Position { spot: Spot, height: F64 = 0.0 }

pub data Scene { vacuum: Position, cat: Position }

pub fn Tour.scene(self, time: F64) -> Scene {
  index = @lap_at(time)
  lap = @laps[index]
  on_track = Position { spot: lap.spot_at(time) }
  if time <= lap.end() { return Scene { vacuum: on_track, cat: on_track } }

  share = min((time - lap.end()) / hop_seconds, 1.0)
  next = @laps.get(index + 1)
    else return Scene { vacuum: on_track, cat: hop(on_track.spot, @bed, share) }
  together = hop(on_track.spot, next.spot_at(time), share)
  Scene { vacuum: together, cat: together }
}

fn hop(from: Spot, to: Spot, share: F64) -> Position {
  Position { spot: from.toward(to, share), height: 4.0 * share * (1.0 - share) }
}

// Lists the cells that the ride crosses, each with the time that it first gets there.
pub fn Tour.first_visits(self) -> Map<Cell, F64> {
  var visits = Map<Cell, F64>()
  for lap in @laps {
    for index, run in lap.runs {
      for step in 0..=run.length {
        time = lap.start + lap.track.start_of_run(index) + pace.per_cell * F64(step)
        _ = visits.get_or_insert(run.from.ahead(step), time)
      }
    }
  }

  visits
}
