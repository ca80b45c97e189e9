// Turns places in the room into coordinates in its picture.
import ../rules/geometry { Cell }
import ../rules/track { Spot }
import ../rules/vacuum { Run }

// The picture's units to a cell. The shapes in these views are drawn to this scale.
pub const cell_size = 100

// Moves a shape's origin to the middle of a cell.
pub fn centered_on(cell: Cell) -> Text {
  "translate({cell.x * cell_size + cell_size / 2} {cell.y * cell_size + cell_size / 2})"
}

// Moves it to the edge where a run ends, with the x axis pointing the way that the run went.
pub fn at_bump(run: Run) -> Text {
  "{centered_on(run.end())} rotate({run.from.heading.degrees}) translate({cell_size / 2} 0)"
}

fn coordinates(spot: Spot) -> Text {
  scale = F64(cell_size)
  "{((spot.x + 0.5) * scale).to_fixed(0)},{((spot.y + 0.5) * scale).to_fixed(0)}"
}

pub fn standing_at(spot: Spot) -> Text { "translate({coordinates(spot)})" }

pub fn line_through(spots: [Spot]) -> Text { spots.map(coordinates).join(" ") }
