// What the browser remembers between visits. Rooms are known by their slugs.
import json { Json }
import storage
import ./game
import ./rules/catalog { RoomId }
import ./rules/plan { Plan }
import ./rules/puzzle { Clues }
import ./rules/workings { Workings }
import ./rules/worksheet { Worksheet }

data Progress {
  // Each room's sure marks, as a plan's drawing.
  marks: Map<Text, Text> = Map(),
  // The trials and notes of each room that has any.
  workings: Map<Text, Workings> = Map(),
  // A room stays solved even if it's started over.
  solved: List<Text> = [],
  last_marked: Text? = none,
}

Progress is Json

live saved =
  storage.slot("cats-cleaning-log", Progress {}, on.outside_change: game.take_saved_worksheet())

fn marks_of(room: RoomId) -> Plan? { Plan.read(try @saved.value.marks.get(room.slug())) }
pub fn is_solved(room: RoomId) -> Bool { @saved.value.solved.has(room.slug()) }
pub fn last_marked() -> RoomId? { RoomId.read(try @saved.value.last_marked) }

// Lays a room's saved marks over its givens. The ride needs a solved room to have all of its floor.
pub fn worksheet_of(room: RoomId, clues: Clues) -> Worksheet {
  var worksheet = Worksheet(clues.givens)
  if marks_of(room) is some(marks) { worksheet.copy_from(marks) }
  if @saved.value.workings.get(room.slug()) is some(workings) {
    workings.replay(edit worksheet, clues.logs)
  }

  if clues.are_met_by(worksheet.marks) { worksheet.finish() }
  worksheet
}

pub fn save(room: RoomId, worksheet: Worksheet, is_solved_now: Bool) {
  slug = room.slug()
  workings = Workings.of(worksheet)
  @saved.change((edit progress) => {
    progress.marks[slug] = worksheet.marks_at(0).drawing()
    if workings == (Workings {}) {
      _ = progress.workings.swap_remove(slug)
    } else {
      progress.workings[slug] = workings
    }

    progress.last_marked = slug
    if is_solved_now and not progress.solved.has(slug) { progress.solved.push(slug) }
  })
}
