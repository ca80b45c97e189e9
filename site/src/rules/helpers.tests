import ./geometry { Cell, Heading, Pose }
import ./logbook { Entry, Logbook }
import ./plan { Plan }

pub fn plan_of(drawing: Str) -> Plan { Plan.read(drawing) else panic("that isn't a plan") }

pub fn pose(x: Int, y: Int, heading: Heading) -> Pose { Pose { cell: Cell { x, y }, heading } }

// Makes a log from entries such as "3 ~ 2", where ~ is the tail.
pub fn log_of(dock: Pose, entries: Str) -> Logbook {
  Logbook { dock, entries: entries.words().list().map(entry_of) }
}

fn entry_of(word: Str) -> Entry {
  if word == "~" { return :hidden }
  :readable(Size(word.to_int() else panic("that isn't an entry")))
}
