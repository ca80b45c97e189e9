// The first half of a double click can close a dialog or open a larger room, and leave a cell under
// the second half. Stet drops that second click, but a stroke begins before the click does.
import browser

const longest_gap_ms = 500.0
const reach_pixels = 24.0
const slip_pixels = 10.0

data Release { event: browser.PointerEvent, time_ms: F64, is_second_half: Bool }

var last_release: Release? = none

// It listens on the document, since a dialog keeps its events from the views around it.
pub fn watch_releases() {
  document.on_pointerup(event => {
    time_ms = window.performance.now()
    is_second_half = repeats_last(event.client_x, event.client_y, time_ms)
    @last_release = Release { event, time_ms, is_second_half }
  }, capture: true)
}

fn repeats_last(x: F64, y: F64, time_ms: F64) -> Bool {
  last = @last_release else return false
  time_ms - last.time_ms < longest_gap_ms
    and (x - last.event.client_x).abs() <= reach_pixels
    and (y - last.event.client_y).abs() <= reach_pixels
}

// Whether two clicks make one double click or tap. The browser's own count goes by the player's
// settings, but it misses a mouse that has slipped, and some phones don't count taps.
pub fn are_halves(first: PointerEvent, second: PointerEvent) -> Bool {
  distance = max((second.client_x - first.client_x).abs(), (second.client_y - first.client_y).abs())
  is_quick = second.time_stamp - first.time_stamp < longest_gap_ms
  if @last_release?.event.pointer_type == "mouse" {
    second.click_count > 1 or (is_quick and 0.0 < distance <= slip_pixels)
  } else {
    is_quick and distance <= reach_pixels
  }
}

// Whether this press comes just after one in the same place, on something that has since gone.
pub fn is_stray(press: PointerEvent) -> Bool {
  @last_release?.event.target?.as<Node>()?.is_connected == false
    and repeats_last(press.client_x, press.client_y, press.time_stamp)
}

// Whether a double press has just ended. Stet lets a mouse's second click through if the browser
// didn't count the two together, as when the mouse has slipped a little between them.
pub fn has_just_ended() -> Bool {
  last = @last_release else return false
  last.is_second_half and window.performance.now() - last.time_ms < longest_gap_ms
}
