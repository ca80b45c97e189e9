import ./helpers { plan_of, pose }
import ./vacuum { drive }

// The runs go 2 north, 0 east and 2 south, and so end at 2, 2.5 and 5 seconds.
fn sample() -> Track {
  dock = pose(0, 2, :north)
  Track(dock, drive(plan_of(".# .. .."), dock, 3), Pace { per_cell: 1.0, per_turn: 0.5 })
}

test "the vacuum rolls, then turns right on the spot, and stays put at the end" {
  expect sample().duration() == 5.0
  expect sample().spot_at(-1.0) == Spot { x: 0.0, y: 2.0, degrees: 270.0 }
  expect sample().spot_at(0.5) == Spot { x: 0.0, y: 1.5, degrees: 270.0 }
  expect sample().spot_at(2.25) == Spot { x: 0.0, y: 0.0, degrees: 315.0 }
  expect sample().spot_at(9.0) == Spot { x: 0.0, y: 2.0, degrees: 450.0 }
}

test "a run is done at its bump" {
  expect [-1.0, 1.9, 2.0, 2.4, 2.5, 4.9, 5.0].map(time => Int(sample().runs_done(time)))
    == [0, 0, 1, 1, 2, 2, 3]
}
