// The clock that the ghosts and the ride move by.

const longest_frame_ms = 100.0

pub fn prefers_stillness() -> Bool { Window.matches_media("(prefers-reduced-motion: reduce)") }

// Calls `step` at each frame, with the seconds since the last one, and never returns. A hidden tab
// gets no frames, so a long gap counts as a short one.
pub fn each_frame(step: fn(F64)) {
  var last = await Window.next_frame()
  loop {
    now = await Window.next_frame()
    step(min(now - last, longest_frame_ms) / 1000.0)
    last = now
  }
}
