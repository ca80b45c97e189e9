import ./backtracking { search_answers }
import ./exhaustive { all_answers }
import ./furniture { survey }
import ./generator { secret_room }
import ./solver { solve }

test "every room of the house can be solved without guessing a cell" {
  draft = rooms[each(0..12)].draft
  clues = draft.puzzle().clues
  expect solve(clues).marks == secret_room(draft)
  expect clues.are_met_by(secret_room(draft))
    and survey(secret_room(draft), clues.inventory).misfits.is_empty()
}

test "a plain search finds just one answer to each of the smaller rooms" {
  set_time_limit(120s)
  draft = rooms[each(0..6)].draft
  expect all_answers(draft.puzzle().clues) == [secret_room(draft).drawing()]
}

test "a backtracking search finds just one answer to every room of the house" {
  set_time_limit(120s)
  draft = rooms[each(0..rooms.size)].draft
  expect search_answers(draft.puzzle().clues) == [secret_room(draft).drawing()]
}

test "two guesses at once are first needed in the library, as its greeting says" {
  needs_two =
    rooms.filter(room => not solve(room.draft.puzzle().clues, hardest: :leftovers).is_complete())
  expect needs_two.map(room => room.slug) == ["library", "attic", "ballroom"]
}
