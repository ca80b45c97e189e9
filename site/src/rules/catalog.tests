import ./backtracking { search_answers }
import ./helpers { plan_of, room_at }

test "every room's slug leads back to it" (room: RoomId) { expect RoomId.read(room.slug()) == room }

test "a slug that names no room is refused" {
  expect RoomId.read(
    each("", "cellar", "cozy", "cozy-", "cozy--1", "cozy-100000", "huge-3", "2027-02-30")
  ) is none
}

test "whichever room a link names has one answer, and it's the secret room" (room: RoomId) {
  set_time_limit(120s)
  expect_one_answer(room)
}

test "so has each daily room of a month, and those at the ends of the calendar" {
  set_time_limit(120s)
  dates = List.filled_by(31, day => "2027-01-{(day + 1).zero_pad(2)}")
    + ["0001-01-01", "1969-12-31", "2028-02-29", "9999-12-31"]
  expect_one_answer(room_at(dates[each(0..dates.size)]))
}

fn expect_one_answer(room: RoomId) {
  puzzle = room.puzzle()
  answers = search_answers(puzzle.clues)
  expect answers.size == 1
  expect puzzle.first_mistake(plan_of(answers[0])) is none
}
