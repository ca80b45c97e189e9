import ./backtracking { search_answers }
import ./exhaustive { all_answers }
import ./furniture { survey }
import ./puzzle { secret_room }
import ./solver { solve }

test "every room of the house can be solved without guessing a cell" {
  puzzle = rooms[each(0..12)].draft.puzzle()
  clues = puzzle.clues
  expect solve(clues).marks == secret_room(puzzle)
  expect clues.are_met_by(secret_room(puzzle))
    and survey(secret_room(puzzle), clues.inventory).misfits.is_empty()
}

test "a plain search finds just one answer to each of the smaller rooms" {
  set_time_limit(120s)
  puzzle = rooms[each(0..6)].draft.puzzle()
  expect all_answers(puzzle.clues) == [secret_room(puzzle).drawing()]
}

test "a backtracking search finds just one answer to every room of the house" {
  set_time_limit(120s)
  puzzle = rooms[each(0..rooms.size)].draft.puzzle()
  expect search_answers(puzzle.clues) == [secret_room(puzzle).drawing()]
}

test "two guesses at once are first needed in the library, as its greeting says" {
  needs_two =
    rooms.filter(room => not solve(room.draft.puzzle().clues, hardest: :leftovers).is_complete())
  expect needs_two.map(room => room.slug) == ["library", "attic", "ballroom"]
}
