import ./backtracking { search_answers }
import ./exhaustive { all_answers }
import ./levels { Level }

// Only tests can call this.
pub fn secret_room(draft: Draft) -> Plan { draft.room }

test "a cozy room has exactly one answer, which is the room" {
  draft = generate(Level.cozy.recipe(), each(0..25))
  expect all_answers(draft.puzzle().clues) == [draft.room.drawing()]
}

test "so has a room of any size, from any seed" (seed: u32) {
  set_time_limit(120s)
  for level in Level.all {
    draft = generate(level.recipe(), seed)
    expect search_answers(draft.puzzle().clues) == [draft.room.drawing()]
  }
}

test "a room follows its recipe, has tails, and is solved to the room itself" {
  recipe = each(Level.cozy, Level.roomy, Level.grand).recipe()
  draft = generate(recipe, each(0..20))
  clues = draft.puzzle().clues
  expect clues.inventory == recipe.inventory and clues.logs.size == recipe.log_count
  expect 2
    <= clues.logs.sum(log => log.entries.count(entry => entry == :hidden))
    <= recipe.most_hidden
  expect clues.logs.all(log => log.entries.last() is some(:readable(_)))
  expect solve(clues).marks == draft.room and clues.are_met_by(draft.room)
}

test "a seed gives the same room each time, and the next seed another" {
  recipe = Level.cozy.recipe()
  expect generate(recipe, 7) == generate(recipe, 7)
  expect generate(recipe, 7).room != generate(recipe, 8).room
}
