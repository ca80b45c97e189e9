import random
import ./commentary { explanation }
import ./generator { generate }
import ./helpers { plan_of }
import ./house
import ./levels { Level }
import ./puzzle { secret_room }

// Starts from some sure marks and some in each trial, a few of them wrong, and then does just what
// the hints say.
fn follow_hints(puzzle: Puzzle, seed: u32, trials: Int) {
  var worksheet = Worksheet(puzzle.clues.givens), rng = random.new(seed)
  for depth in 0..=trials {
    if depth > 0 { worksheet.open_trial() }
    share = rng.float() * 0.6 / F64(trials + 1)
    for cell in secret_room(puzzle).cells() {
      if not rng.chance(share) { continue }
      is_shaded = secret_room(puzzle).is_furniture(cell) != rng.chance(0.1)
      worksheet.mark(cell, if is_shaded { :furniture } else { :floor })
    }
  }

  while hint_for(puzzle, worksheet, 0) is some(hint) {
    expect not hint.rings(worksheet.marks).is_empty() and not explanation(hint).is_empty()
    expect_subject(hint, worksheet.marks)
    if hint is :step(_, _) {
      var sure = Worksheet(puzzle.clues.givens)
      sure.copy_from(worksheet.marks)
      expect hint_for(puzzle, sure, 0) == hint
    }

    if hint is :mistake(cell, locking) {
      for _ in 0..locking {
        expect worksheet.is_locked(cell)
        worksheet.end_trial(if rng.chance(0.5) { :keep } else { :drop })
      }
    }

    before = copy worksheet.marks
    hint.apply(edit worksheet)
    expect worksheet.marks != before
    if hint is :step(_, _) { expect puzzle.first_mistake(worksheet.marks) is none }
  }

  expect worksheet.marks == secret_room(puzzle)
}

// The cat points at a sheet just when she speaks of one. It's whole, and near the rings.
fn expect_subject(hint: Hint, marks: Plan) {
  (cells, words) = (hint.subject(marks), explanation(hint))
  expect cells.is_empty() == not (words.contains("dust sheet") or words.contains("never touch"))
  first = cells.first() else return
  expect words.contains(" at row {first.y + 1}, column {first.x + 1} ")
  for cell in marks.cells().filter(cell => marks.is_furniture(cell) and cell != first) {
    expect cells.has(cell)
      == cells.any(other => (other.x - cell.x).abs() + (other.y - cell.y).abs() == 1)
  }

  // No piece is longer than 4 cells, so nothing further off could be part of it or touch it.
  expect hint.rings(marks)
    .all(ring => (ring.cell.x - first.x).abs() <= 4 and (ring.cell.y - first.y).abs() <= 4)
}

test "from any marks and trials, hints alone finish a room of the house" (seed: u32) {
  puzzle = house.rooms[Int(seed) % house.rooms.size].draft.puzzle()
  for trials in 0..=2 { follow_hints(puzzle, seed, trials) }
}

test "and a generated room" {
  seed = each(0..15)
  puzzle = generate(each(Level.cozy, Level.roomy, Level.grand).recipe(), seed)
  for trials in 0..=2 { follow_hints(puzzle, u32(seed), trials) }
}

test "of several wrong marks, the cat rings the first that the fewest trials lock" {
  // All of the hallway's top row is floor. The marks are the sure ones, and then each trial's.
  (layers, x, locking) = each(
    ("?#?#?", 1, 0),
    ("#???? ??#?#", 2, 0),
    ("#???? ??.??", 0, 1),
    ("#???? ?#??? ??#??", 2, 0),
    ("#???? ?#??? ??.??", 1, 1),
    ("????# ?.??? ?????", 4, 2),
  )

  puzzle = house.rooms[0].draft.puzzle()
  var worksheet = Worksheet(puzzle.clues.givens)
  for depth, row in layers.words().list() {
    if depth > 0 { worksheet.open_trial() }
    worksheet.copy_from(plan_of("{row} ????? ????? ?????"))
  }

  expect hint_for(puzzle, worksheet, 0) == Hint.mistake(Cell { x, y: 0 }, Size(locking))
}

test "a hint stays with the chosen log if it can" {
  puzzle = house.rooms[2].draft.puzzle()
  var worksheet = Worksheet(puzzle.clues.givens)
  if each(false, true) { worksheet.open_trial() }
  expect [0, 1].map(log => hint_for(puzzle, worksheet, Size(log))?.log()) == [some(0), some(1)]
}
