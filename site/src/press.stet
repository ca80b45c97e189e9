// A press of a key or a button, which counts once even if it's held or doubled.
import ./double_press

pub type Press = key(KeyEvent) | click(PointerEvent)

var last_click: PointerEvent? = none

// Returns false for a held key's repeats, and for the rest of a double click or tap.
pub fn counts(press: Press) -> Bool {
  match press {
    :key(event) => not event.repeat
    // A click that no pointer made comes from Space, Enter or a screen reader, and never repeats.
    :click(event) if event.click_count == 0 => true
    :click(event) => {
      last = replace(edit @last_click, event) else return true
      not double_press.are_halves(last, event)
    }
  }
}
