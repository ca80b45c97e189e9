import ./house
import ./puzzle { secret_room }

test "the vacuum is only ever on the ground over floor, and the cat ends on a sofa" {
  puzzle = house.rooms[each(0..12)].draft.puzzle()
  tour = Tour(secret_room(puzzle), puzzle.clues.logs)
  var time = 0.0
  while time < tour.duration() {
    vacuum = tour.scene(time).vacuum
    if vacuum.height == 0.0 { expect secret_room(puzzle).is_floor(cell_of(vacuum.spot)) }
    time += 0.03
  }

  cat = tour.scene(tour.duration() + 1.0).cat
  expect cat.height == 0.0
  expect finished_pieces(secret_room(puzzle))
    .any(piece => piece.kind.is_sofa() and piece.area.has(cell_of(cat.spot)))
  expect tour.laps.all(lap => lap.runs_done(tour.duration()) == lap.runs.size)
}

test "the vacuum is on each cell at the time of its first visit" {
  puzzle = house.rooms[each(0..12)].draft.puzzle()
  tour = Tour(secret_room(puzzle), puzzle.clues.logs)
  for cell, time in tour.first_visits() { expect cell_of(tour.scene(time).vacuum.spot) == cell }
}

fn cell_of(spot: Spot) -> Cell {
  Cell { x: spot.x.round().to_int_clamped(-1, 99), y: spot.y.round().to_int_clamped(-1, 99) }
}
