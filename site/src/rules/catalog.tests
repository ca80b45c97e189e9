import ./solver

test "every room's slug leads back to it" (room: RoomId) { expect RoomId.read(room.slug()) == room }

test "a slug that names no room is refused" {
  expect RoomId.read(
    each("", "cellar", "cozy", "cozy-", "cozy--1", "cozy-100000", "huge-3", "2027-02-30")
  ) is none
}

// Links and saved marks both rely on this, so a change to the generator needs new slugs too.
test "generated rooms stay as they were published" {
  expect answer_to("cozy-0") == "..###. ...... #....# #.##.. ..##.. ......"
  expect answer_to("roomy-0").starts_with("..###... ........ .#..#..# ....#..#")
  expect answer_to("grand-0").starts_with("..##..#... ..##...... ......##..")
  expect answer_to("2027-01-08").starts_with("..#.#..# ....#... .##.....")
}

fn answer_to(slug: Str) -> Text {
  room = RoomId.read(slug) else panic("no such room")
  solver.solve(room.puzzle().clues).marks.drawing()
}
