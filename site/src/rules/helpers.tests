import ./backtracking { search_answers }
import ./catalog { RoomId }
import ./geometry { Cell, Heading, Pose }
import ./logbook { Entry, Logbook }
import ./plan { Plan }
import ./puzzle { Clues }

pub fn plan_of(drawing: Str) -> Plan { Plan.read(drawing) else panic("that isn't a plan") }

pub fn pose(x: Int, y: Int, heading: Heading) -> Pose { Pose { cell: Cell { x, y }, heading } }

// Makes a log from entries such as "3 ~ 2", where ~ is the tail.
pub fn log_of(dock: Pose, entries: Str) -> Logbook {
  Logbook { dock, entries: entries.words().list().map(entry_of) }
}

fn entry_of(word: Str) -> Entry {
  if word == "~" { return :hidden }
  :readable(Size(word.to_int() else panic("that isn't an entry")))
}

pub fn room_at(slug: Str) -> RoomId { RoomId.read(slug) else panic("no such room") }

pub fn clues_of(slug: Str) -> Clues { room_at(slug).puzzle().clues }

// This doesn't ask the solver, so that a fault there can't hide in what a test expects.
pub fn answer_to(slug: Str) -> Text { search_answers(clues_of(slug))[0] }
