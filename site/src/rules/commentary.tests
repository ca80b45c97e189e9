import random
import ./house
import ./puzzle { secret_room }

test "the cat never objects to marks that are right" (seed: u32) {
  puzzle = house.rooms[Int(seed) % house.rooms.size].draft.puzzle()
  var rng = random.new(seed), marks = copy puzzle.clues.givens, cells = marks.cells()
  rng.shuffle(edit cells)
  for cell in cells {
    marks.set(cell, if secret_room(puzzle).is_furniture(cell) { :furniture } else { :floor })
    expect objection(puzzle.clues, marks) is none
  }
}

test "a hint about a tail lists the lengths that are left" {
  expect explain(:hidden_run(1, 2, [0, 2, 5])).starts_with("Run 3 of log B could be 0, 2 or 5.")
  expect explain(:hidden_run(0, 0, [4])).starts_with("Run 1 of log A has to be 4.")
}
