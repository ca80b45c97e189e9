import ./backtracking { search_answers }
import ./helpers { plan_of }
import ./solver

test "every room's slug leads back to it" (room: RoomId) { expect RoomId.read(room.slug()) == room }

test "a slug that names no room is refused" {
  expect RoomId.read(
    each("", "cellar", "cozy", "cozy-", "cozy--1", "cozy-100000", "huge-3", "2027-02-30")
  ) is none
}

test "whichever room a link names has one answer, and it's the secret room" (room: RoomId) {
  set_time_limit(120s)
  expect_one_answer(room)
}

test "so has each daily room of a month, and those at the ends of the calendar" {
  set_time_limit(120s)
  dates = List.filled_by(31, day => "2027-01-{(day + 1).zero_pad(2)}")
    + ["0001-01-01", "1969-12-31", "2028-02-29", "9999-12-31"]
  expect_one_answer(RoomId.read(dates[each(0..dates.size)]) else panic("no such room"))
}

fn expect_one_answer(room: RoomId) {
  puzzle = room.puzzle()
  answers = search_answers(puzzle.clues)
  expect answers.size == 1
  expect puzzle.first_mistake(plan_of(answers[0])) is none
}

// Links and saved marks both rely on this, so a change to the generator needs new slugs too.
test "generated rooms stay as they were published" {
  expect answer_to("cozy-0") == "..###. ...... #....# #.##.. ..##.. ......"
  expect answer_to("roomy-0").starts_with("..###... ........ .#..#..# ....#..#")
  expect answer_to("grand-0").starts_with("..##..#... ..##...... ......##..")
  expect answer_to("2027-01-08").starts_with("..#.#..# ....#... .##.....")
}

test "and so do their logs" {
  expect logs_of("cozy-0") == "34111 ~5115 ~~1~5"
  expect logs_of("roomy-0") == "15~~~11 ~521711 2~76~11 1~071~7"
  expect logs_of("grand-0") == "63~~~317 ~~393~~1 13306~~1 3212 ~~113~~1"
  expect logs_of("2027-01-08") == "420~3~1 16~1~~7 1~47~11 ~11707"
}

fn logs_of(slug: Str) -> Text {
  logs = (RoomId.read(slug) else panic("no such room")).puzzle().clues.logs
  logs
    .map(log => log.entries.map(entry => if entry is :readable(n) { "{n}" } else { "~" }).join(""))
    .join(" ")
}

fn answer_to(slug: Str) -> Text {
  room = RoomId.read(slug) else panic("no such room")
  solver.solve(room.puzzle().clues).marks.drawing()
}
