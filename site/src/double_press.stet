// The first half of a double click can close a dialog or open a larger room, and leave a cell under
// the second half. Stet drops that second click, but a stroke begins before the click does.
import browser

const longest_gap_ms = 500.0
const reach_pixels = 24.0

data Release { event: MouseEvent, time_ms: F64 }

var last_release: Release? = none

// It listens on the document, since a dialog keeps its events from the views around it.
pub fn watch_releases() {
  document.on_pointerup(
    event => @last_release = Release { event, time_ms: window.performance.now() },
    capture: true,
  )
}

// Whether this press comes just after one in the same place, on something that has since gone.
pub fn is_stray(press: PointerEvent) -> Bool {
  last = @last_release else return false
  last.event.target?.as<Node>()?.is_connected == false
    and press.time_stamp - last.time_ms < longest_gap_ms
    and (press.client_x - last.event.client_x).abs() <= reach_pixels
    and (press.client_y - last.event.client_y).abs() <= reach_pixels
}
