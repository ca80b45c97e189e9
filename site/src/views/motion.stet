// What the moving pictures have in common.
import ../rules/track { Spot }
import ./floor { cell_size }

const longest_frame_ms = 100.0

pub fn prefers_stillness() -> Bool { Window.matches_media("(prefers-reduced-motion: reduce)") }

// Calls `step` at each frame, with the seconds since the last one, and never returns. A hidden tab
// gets no frames, so a long gap counts as a short one.
pub fn each_frame(step: fn(F64)) {
  var last = await Window.next_frame()
  loop {
    now = await Window.next_frame()
    step(min(now - last, longest_frame_ms) / 1000.0)
    last = now
  }
}

fn coordinates(spot: Spot) -> Text {
  scale = F64(cell_size)
  "{((spot.x + 0.5) * scale).to_fixed(0)},{((spot.y + 0.5) * scale).to_fixed(0)}"
}

pub fn standing_at(spot: Spot) -> Text { "translate({coordinates(spot)})" }

pub fn line_through(spots: [Spot]) -> Text { spots.map(coordinates).join(" ") }
