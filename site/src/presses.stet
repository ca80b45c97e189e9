// What counts as one press. Each of these guards stops one accident:
// - `Action.repeats`, in commands.stet, stops a held key from acting again where it shouldn't.
// - Stet stops a held Enter or Space from pressing a button again. It also drops the second half of
//   a double click or tap, if the first half has put another control in its place.
// - `has_just_doubled` stops a second half that Stet has missed from saying yes to Start over.
// - `is_stray` stops a second half from marking a cell that the first has uncovered.
// - `accept_trial_click` stops a second half from opening or ending another trial.
//
// Every other press counts, however quick, so a double click on Undo is two steps.
import browser

const longest_gap_ms = 500.0

// How far apart the halves of a double press can be. A finger lands loosely, and so may a mouse if
// what's under it has just changed, since the player can't have aimed at that.
const loose_pixels = 24.0

// On a button that stays put, a mouse may be clicked twice on purpose, so it's given less.
const slip_pixels = 10.0

// Where in the window a pointer was, and when.
data Spot { x: F64, y: F64, time_ms: F64 }

fn spot_of(event: PointerEvent) -> Spot {
  Spot { x: event.client_x, y: event.client_y, time_ms: event.time_stamp }
}

fn Spot.follows(self, earlier: Spot, within_pixels: F64) -> Bool {
  @time_ms - earlier.time_ms < longest_gap_ms
    and max((@x - earlier.x).abs(), (@y - earlier.y).abs()) <= within_pixels
}

data Release { spot: Spot, target: Node?, is_mouse: Bool, is_second_half: Bool }

// The last time that a pointer was let go, anywhere on the page.
var last_release: Release? = none

// This is apart from `last_release`, since a press on a neighboring button mustn't cost the next
// one on a trial's.
var last_trial_click: Spot? = none

// It listens on the document, since a dialog keeps its events from the views around it.
pub fn watch_releases() {
  document.on_pointerup(event => {
    spot = Spot { x: event.client_x, y: event.client_y, time_ms: window.performance.now() }
    @last_release = Release {
      spot,
      target: event.target?.as<Node>(),
      is_mouse: event.pointer_type == "mouse",
      is_second_half: @last_release is some(last) and spot.follows(last.spot, loose_pixels),
    }
  }, capture: true)
}

// Whether a double press has just ended. Stet lets a mouse's second click through if the browser
// didn't count the two together, as when the mouse has slipped a little between them.
pub fn has_just_doubled() -> Bool {
  last = @last_release else return false
  last.is_second_half and window.performance.now() - last.spot.time_ms < longest_gap_ms
}

// Whether a pointer has come down just after a press in the same place, on something that has since
// gone, such as a dialog. Stet would drop its click, but a stroke begins before the click does.
pub fn is_stray(down: PointerEvent) -> Bool {
  last = @last_release else return false
  last.target?.is_connected == false and spot_of(down).follows(last.spot, loose_pixels)
}

// Notes a click on a button that opens or ends a trial, and returns false if it's only the rest of
// a double click or tap.
pub fn accept_trial_click(click: PointerEvent) -> Bool {
  // A click that no pointer made comes from Space, Enter or a screen reader.
  if click.click_count == 0 { return true }
  spot = spot_of(click)
  earlier = replace(edit @last_trial_click, spot) else return true

  // A click's own event can't be relied on to tell a mouse from a finger, but its release can.
  is_mouse = @last_release?.is_mouse == true
  not are_halves(earlier, spot, is_mouse, click.click_count)
}

// Some phones don't count taps. A mouse's count goes by the player's own settings, so it's trusted
// unless the mouse has moved, which makes the browser count from 1 again.
fn are_halves(first: Spot, second: Spot, is_mouse: Bool, browsers_count: Int) -> Bool {
  if not is_mouse { return second.follows(first, loose_pixels) }
  has_moved = second.x != first.x or second.y != first.y
  browsers_count > 1 or (has_moved and second.follows(first, slip_pixels))
}
