// A cleaning log, which lists the length of each run that the vacuum made from one dock.
import ./geometry { Heading, Pose }
import ./plan { Plan }
import ./vacuum { Run, drive, is_exact, is_joined }

// An entry that's under the cat's tail holds no number, so nothing can let one slip.
pub type Entry = readable(Size) | hidden

pub data Logbook { dock: Pose, entries: List<Entry> }

// Pairs each entry with the way that the vacuum faced during its run.
pub fn Logbook.headed_entries(self) -> List<(Heading, Entry)> {
  var pairs = List<(Heading, Entry)>(), heading = @dock.heading
  for entry in @entries {
    pairs.push((heading, entry))
    heading = heading.turned_right()
  }

  pairs
}

pub fn Entry.allows(self, length: Size) -> Bool {
  claim result == (self == :hidden or self == :readable(length))

  match self {
    :readable(distance) => distance == length
    :hidden => true
  }
}

// The runs are the ones that the vacuum makes in this room, and every readable entry is the length
// of its run.
pub spec fn tells_of(log: Logbook, room: Plan, runs: [Run]) -> Bool {
  runs.size == log.entries.size and is_joined(log.dock, runs) and every i in 0..runs.size {
    is_exact(room, runs[i]) and log.entries[i].allows(runs[i].length)
  }
}

pub spec fn is_true_of(log: Logbook, room: Plan) -> Bool {
  opaque
  any runs: List<Run> { tells_of(log, room, runs) }
}

// Where a log starts, and for each of its runs, whether the tail lies over that entry.
pub data Outing { dock: Pose, tail: List<Bool> }

// The log starts at the outing's dock, and hides just the entries that are under its tail.
pub spec fn is_kept_on(log: Logbook, outing: Outing) -> Bool {
  log.dock == outing.dock
    and log.entries.size == outing.tail.size
    and every i in 0..outing.tail.size { (log.entries[i] is :hidden) == outing.tail[i] }
}

pub fn record(room: Plan, outing: Outing) -> Logbook {
  claim is_kept_on(result, outing) and is_true_of(result, room)
  claim tells_of(result, room, drive(room, outing.dock, outing.tail.size))

  var entries = List<Entry>()
  for i, run in drive(room, outing.dock, outing.tail.size) {
    entries.push(if outing.tail[i] { :hidden } else { :readable(run.length) })
  }

  Logbook { dock: outing.dock, entries }
}
