// What the browser remembers between visits. Rooms are known by their slugs.
import json { Json }
import storage
import ./game
import ./rules/catalog { RoomId }
import ./rules/plan { Plan }
import ./rules/puzzle { Clues }
import ./rules/worksheet { Worksheet }

data Progress {
  // Each room's marks, as a plan's drawing.
  marks: Map<Text, Text> = Map(),
  // A room stays solved even if it's started over.
  solved: List<Text> = [],
  last_marked: Text? = none,
}

Progress is Json

live saved =
  storage.slot("cats-cleaning-log", Progress {}, on.outside_change: game.take_saved_marks())

fn marks_of(room: RoomId) -> Plan? { Plan.read(try @saved.value.marks.get(room.slug())) }
pub fn is_solved(room: RoomId) -> Bool { @saved.value.solved.has(room.slug()) }
pub fn last_marked() -> RoomId? { RoomId.read(try @saved.value.last_marked) }

// Lays a room's saved marks over its givens. The ride needs a solved room to have all of its floor.
pub fn sheet_of(room: RoomId, clues: Clues) -> Worksheet {
  var sheet = Worksheet(clues.givens)
  if marks_of(room) is some(marks) { sheet.copy_from(marks) }
  if clues.are_met_by(sheet.marks) { sheet.copy_from(sheet.marks.with_rest_as_floor()) }
  sheet
}

pub fn save(room: RoomId, marks: Plan, is_solved_now: Bool) {
  slug = room.slug()
  @saved.change((edit progress) => {
    progress.marks[slug] = marks.drawing()
    progress.last_marked = slug
    if is_solved_now and not progress.solved.has(slug) { progress.solved.push(slug) }
  })
}
