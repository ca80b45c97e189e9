import random
import ./generator { generate }
import ./house
import ./levels { Level }
import ./puzzle { secret_room }

// Starts from some marks, a few of them wrong, and then does just what the hints say.
fn follow_hints(puzzle: Puzzle, seed: u32) {
  var sheet = Worksheet(puzzle.clues.givens), rng = random.new(seed)
  share = rng.float() * 0.6
  for cell in secret_room(puzzle).cells() {
    if not rng.chance(share) { continue }
    is_shaded = secret_room(puzzle).is_furniture(cell) != rng.chance(0.1)
    sheet.mark(cell, if is_shaded { :furniture } else { :floor })
  }

  while hint_for(puzzle, sheet.marks, 0) is some(hint) {
    expect not hint.rings(sheet.marks).is_empty() and not hint.explanation().is_empty()
    expect_subject(hint, sheet.marks)
    hint.apply(edit sheet)
    if hint is :step(_, _) { expect puzzle.first_mistake(sheet.marks) is none }
  }

  expect sheet.marks == secret_room(puzzle)
}

// The cat points at a sheet just when she speaks of one. It's whole, and near the rings.
fn expect_subject(hint: Hint, marks: Plan) {
  (cells, words) = (hint.subject(marks), hint.explanation())
  expect cells.is_empty() == not (words.contains("dust sheet") or words.contains("never touch"))
  first = cells.first() else return
  expect words.contains(" at row {first.y + 1}, column {first.x + 1} ")
  for cell in marks.cells().filter(cell => marks.is_furniture(cell) and cell != first) {
    expect cells.has(cell)
      == cells.any(other => (other.x - cell.x).abs() + (other.y - cell.y).abs() == 1)
  }

  // No piece is longer than 4 cells, so nothing further off could be part of it or touch it.
  expect hint.rings(marks)
    .all(ring => (ring.cell.x - first.x).abs() <= 4 and (ring.cell.y - first.y).abs() <= 4)
}

test "from any marks, hints alone finish a room of the house" (seed: u32) {
  follow_hints(house.rooms[Int(seed) % house.rooms.size].draft.puzzle(), seed)
}

test "and a generated room" {
  seed = each(0..15)
  follow_hints(generate(each(Level.cozy, Level.roomy, Level.grand).recipe(), seed), u32(seed))
}

test "a hint about a tail lists the lengths that are left" {
  expect explain(:hidden_run(1, 2, [0, 2, 5])).starts_with("Run 3 of log B could be 0, 2 or 5.")
  expect explain(:hidden_run(0, 0, [4])).starts_with("Run 1 of log A has to be 4.")
}

test "a hint stays with the chosen log if it can" {
  puzzle = house.rooms[2].draft.puzzle()
  marks = puzzle.clues.givens
  expect [0, 1].map(log => hint_for(puzzle, marks, Size(log))?.log()) == [some(0), some(1)]
}
