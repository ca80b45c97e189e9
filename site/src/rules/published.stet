// Boils many rooms down to a fingerprint, so that a change to any of them is noticed. The page
// doesn't use this. It's for published.tests and slow/every_room.stet.
import codec
import parallel
import sha256
import time { Date }
import ./catalog { RoomId }
import ./logbook { Logbook }

// Writes out all of a room's clues. They have one answer, so they settle its furniture too.
fn clues_at(slug: Str) -> Text {
  clues = (RoomId.read(slug) else panic("no such room")).puzzle().clues
  inventory = clues.inventory.map(kind => "{kind.length}x{kind.depth}").join(" ")
  "{clues.givens.drawing()}; {inventory}; {clues.logs.map(written_out).join("; ")}"
}

fn written_out(log: Logbook) -> Text {
  entries = log.entries.map(entry => if entry is :readable(n) { "{n}" } else { "~" })
  "{log.dock.cell.x},{log.dock.cell.y} {log.dock.heading.name} {entries.join(" ")}"
}

fn fingerprint(slugs: [Text]) -> Text {
  codec.hex(sha256.sha256(parallel.map(slugs, slug => clues_at(slug)).join("\n"))[..8])
}

pub fn surprises(size: Str, first: Int, count: Size) -> Text {
  fingerprint(List.filled_by(count, index => "{size}-{first + index}"))
}

pub fn daily_rooms(first_year: Int, last_year: Int) -> Text {
  first = Date.of(first_year, 1, 1) else panic("no such year")
  last = Date.of(last_year, 12, 31) else panic("no such year")
  fingerprint(first.through(last).map(date => "{date}"))
}
