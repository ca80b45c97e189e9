import random
import ./house
import ./puzzle { secret_room }

test "the cat never objects to marks that are right" (seed: u32) {
  puzzle = house.rooms[Int(seed) % house.rooms.size].draft.puzzle()
  var rng = random.new(seed), marks = copy puzzle.clues.givens, cells = marks.cells()
  rng.shuffle(edit cells)
  for cell in cells {
    marks.set(cell, if secret_room(puzzle).is_furniture(cell) { :furniture } else { :floor })
    expect objection(puzzle.clues, marks) is none
  }
}
