import ./backtracking { search_answers }
import ./exhaustive { all_answers }
import ./levels { Level }
import ./puzzle { secret_room }

test "a cozy room has exactly one answer, which is the room" {
  puzzle = generate(Level.cozy.recipe(), each(0..25))
  expect all_answers(puzzle.clues) == [secret_room(puzzle).drawing()]
}

test "so has a room of any size, from any seed" (seed: u32) {
  set_time_limit(120s)
  for level in Level.all {
    puzzle = generate(level.recipe(), seed)
    expect search_answers(puzzle.clues) == [secret_room(puzzle).drawing()]
  }
}

test "a room follows its recipe, has tails, and is solved to the room itself" {
  recipe = each(Level.cozy, Level.roomy, Level.grand).recipe()
  puzzle = generate(recipe, each(0..20))
  clues = puzzle.clues
  expect clues.inventory == recipe.inventory and clues.logs.size == recipe.log_count
  expect 2
    <= clues.logs.sum(log => log.entries.count(entry => entry == :hidden))
    <= recipe.most_hidden
  expect clues.logs.all(log => log.entries.last() is some(:readable(_)))
  expect solve(clues).marks == secret_room(puzzle) and clues.are_met_by(secret_room(puzzle))
}

test "a seed gives the same room each time, and the next seed another" {
  recipe = Level.cozy.recipe()
  expect generate(recipe, 7) == generate(recipe, 7)
  expect secret_room(generate(recipe, 7)) != secret_room(generate(recipe, 8))
}
