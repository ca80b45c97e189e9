import test_tabs { BrowserTab, css, open_tab, wait }
import ./playing {
  Device, blank_hallway, cell, choose_log, desktop, hold, open_trials, phone, save_marks, saved,
  shown_lengths, shown_marks, shown_pencil, take_hints,
}

with test_tabs

test "a double click on a room in the picker opens it, and marks nothing" {
  tab = open_tab("/")
  tab.click("Rooms")
  tab.double_click("The Boot Room")
  expect shown_marks(tab) == "????? .???? ?.??? ????? ?????"
}

// A point in the window.
data Point { x: F64, y: F64 }

fn middle(tab: BrowserTab, target: Str) -> Point {
  box = tab.bounding_box(target)
  Point { x: box.x + box.width / 2.0, y: box.y + box.height / 2.0 }
}

// Presses whatever is at the point.
fn press_at(tab: BrowserTab, point: Point, device: Device) {
  front = css(if tab.count(css("dialog")) > 0 { "dialog" } else { "html" })
  box = tab.bounding_box(front)
  (x, y) = (point.x - box.x, point.y - box.y)
  match device.pointer {
    :mouse => {
      tab.point_at(front, x, y)
      tab.pointer_down()
      tab.pointer_up()
    }
    :finger => {
      tab.finger_down(front, x, y)
      tab.finger_up()
    }
  }
}

// These are the things that go away when they're pressed, and can leave the room in their place.
type Cover = room_tile | close_button | backdrop | next_room | keep_button

// Opens a page that shows the cover, and finds a point on it that will be over an undecided cell.
fn Cover.show(self, device: Device) -> (BrowserTab, Point) {
  match self {
    :room_tile => {
      tab = device.resized(390, 800).open("hallway")
      tab.click("Rooms")
      (tab, middle(tab, "The Boot Room"))
    }
    :close_button => {
      tab = device.resized(600, 1200).open("ballroom")
      tab.click("How to play")
      (tab, middle(tab, "Close"))
    }
    :backdrop => {
      tab = device.resized(1280, 800).open("ballroom")
      uncovered = middle(tab, cell(0, 4))
      tab.click("How to play")
      (tab, uncovered)
    }
    :next_room => {
      tab = device.resized(390, 800).open("hallway")
      save_marks(tab, "hallway", "..... ..... #.... #...#")
      (tab, middle(tab, "Next room"))
    }
    :keep_button => {
      tab = device.resized(600, 600).open("ballroom")
      tab.click(cell(0, 0))
      tab.click("Start over")
      (tab, middle(tab, "Keep my marks"))
    }
  }
}

test "a press only marks a cell that the player has had time to see" {
  set_time_limit(120s)
  (cover, device) = (Cover.all[each(0..Cover.all.size)], each(desktop, phone))
  (tab, point) = cover.show(device)
  before = saved(tab)
  press_at(tab, point, device)
  wait(200ms)
  press_at(tab, Point { x: point.x + 3.0, y: point.y - 2.0 }, device)
  expect saved(tab) == before

  wait(600ms)
  press_at(tab, point, device)
  expect saved(tab) != before
}

test "quick presses all count if they're on the room, or away from what has gone" {
  set_time_limit(120s)
  device = each(desktop, phone)
  tab = device.resized(390, 800).open("hallway")
  tab.click("Rooms")
  press_at(tab, middle(tab, "The Boot Room"), device)
  for (x, y) in [(0, 4), (1, 4), (1, 4), (2, 4)] { press_at(tab, middle(tab, cell(x, y)), device) }
  expect shown_marks(tab) == "????? .???? ?.??? ????? .?.??"
}

test "a double click on Start over leaves the question open" {
  tab = open_tab("/")
  tab.click(cell(2, 3))
  tab.double_click("Start over")
  expect tab.is_visible("Keep my marks")
  expect (saved(tab) else "").contains(`"hallway":"????? ????? ????? ??..?"`)
}

test "a double press on Start over never erases, even where the yes comes up under it" {
  set_time_limit(120s)
  device = each(desktop, phone)
  tab = device.resized(390, 780).open("ballroom")
  tab.click(cell(0, 0))
  before = saved(tab)
  tab.click("Start over")
  yes = middle(tab, "Erase my marks")
  tab.press("escape")

  // The question is at the foot of the window, so a shorter window brings it up over the toolbar.
  point = middle(tab, css("[data-tip='Start over']"))
  expect yes.y - point.y > 100.0
  tab.resize(390, 780 - (yes.y - point.y).to_int_clamped(0, 780))
  wait(1s)
  press_at(tab, point, device)
  box = tab.bounding_box("Erase my marks")
  expect box.x < point.x < box.x + box.width and box.y < point.y < box.y + box.height
  wait(200ms)
  press_at(tab, point, device)
  expect saved(tab) == before and tab.is_visible("Keep my marks")

  wait(600ms)
  press_at(tab, point, device)
  expect saved(tab) != before
}

// Every control that opens or ends a trial, with the number that are open before and after one
// press.
table TrialControl | selector: Str              | shortcut: Str? | before: Int | after: Int {
  try_button       | ".aids button:first-child" | "t"            | 0           | 1
  length           | ".length:first-child .try" | none           | 0           | 1
  keep             | ".endings :nth-child(1)"   | "k"            | 2           | 1
  drop             | ".endings :nth-child(2)"   | "d"            | 2           | 1
  rule_out         | ".endings :nth-child(3)"   | "r"            | 2           | 1
}

// The gallery's log C has two tails in a row, so each control could act twice.
fn TrialControl.show(self, device: Device) -> BrowserTab {
  tab = device.open("gallery")
  save_marks(tab, "gallery", "??????.?? ?.??????? ?.??????? ?.?????.? ?#??????? ?????????")
  choose_log(tab, "C")
  for _ in 0..@before { tab.press_in(css(TrialControl.length.selector), "enter") }
  expect open_trials(tab).size == @before
  wait(1s)
  tab
}

// The browser doesn't count two clicks together if the mouse slips between them.
type Gesture = held_shortcut | held_enter | held_space | double_click | slipped_click | double_tap

fn Gesture.make(self, tab: BrowserTab, control: TrialControl, device: Device) {
  match self {
    :held_shortcut => hold(tab, control.shortcut else panic("it has no shortcut"))
    :held_enter | :held_space => {
      tab.focus(css(control.selector))
      hold(tab, if self == :held_enter { "enter" } else { "space" })
    }
    :double_click => tab.double_click(css(control.selector))
    :slipped_click | :double_tap => {
      point = middle(tab, css(control.selector))
      press_at(tab, point, device)
      wait(200ms)
      slip = if self == :double_tap { 0.0 } else { 8.0 }
      press_at(tab, Point { ..point, x: point.x + slip }, device)
    }
  }
}

test "however a control is held or pressed twice, one trial opens or ends, and then another can" {
  set_time_limit(120s)
  control = TrialControl.all[each(0..TrialControl.all.size)]
  gesture = Gesture.all[each(0..Gesture.all.size)]
  if gesture == :held_shortcut and control.shortcut is none { return }
  device = if gesture == :double_tap { phone } else { desktop }
  tab = control.show(device)
  gesture.make(tab, control, device)
  expect open_trials(tab).size == control.after

  wait(600ms)
  gesture.make(tab, control, device)
  expect open_trials(tab).size == 2 - control.before
}

test "two quick clicks are one if the mouse has slipped a little, and two taps even if further apart" {
  set_time_limit(120s)
  (device, apart, trials) =
    each((desktop, 8.0, 1), (desktop, 16.0, 2), (desktop, 0.0, 2), (phone, 16.0, 1))

  tab = device.open("hallway")
  point = middle(tab, "Try")
  press_at(tab, point, device)
  wait(200ms)
  press_at(tab, Point { ..point, x: point.x + apart }, device)
  expect open_trials(tab).size == trials
}

test "a held T or a double click on Try opens one trial, and two presses open two" {
  tab = open_tab("/")
  each(hold(tab, "t"), tab.double_click("Try"))
  expect open_trials(tab) == ["Trial 1"]
  tab.click("Undo")
  expect open_trials(tab).is_empty() and tab.is_disabled("Undo")
  for _ in 0..2 { tab.press("t") }
  expect open_trials(tab) == ["Trial 1", "Trial 2"]
}

test "a held key ends only the inner trial, and a second press ends the other" {
  set_time_limit(240s)
  tab = open_tab("/?room=ballroom")
  take_hints(tab, 14)
  choose_log(tab, "A")
  tab.click("Try 5")
  first_pencil = shown_pencil(tab)
  choose_log(tab, "E")
  tab.click("Try 2")

  key = each("r", "d", "k")
  hold(tab, key)
  expect open_trials(tab) == ["Trial 1: A's run 3 is 5"]
  if key != "k" { expect shown_pencil(tab) == first_pencil }
  expect shown_lengths(tab).contains("(2)") == (key == "r")

  tab.press("r")
  choose_log(tab, "A")
  expect open_trials(tab).is_empty() and shown_lengths(tab) == "3 4 (5) 6 7"
}

test "a key counts straight after a double click, and so does a tap on another control" {
  set_time_limit(120s)
  tab = phone.open("hallway")
  tab.double_click("Try")
  each(tab.press("t"), tab.press_in("Try", "enter"))
  for (label, trials) in [("Keep", 1), ("Try", 2)] {
    tab.tap(label)
    expect open_trials(tab).size == trials
  }
}

test "held arrows, Undo and Redo go on repeating" {
  tab = open_tab("/")
  tab.focus(cell(0, 0))
  for key in ["t", "t", "f"] { tab.press(key) }
  hold(tab, "right")
  expect tab.is_focused(cell(4, 0))
  tab.key_down("ctrl")
  hold(tab, "z")
  expect open_trials(tab).is_empty() and tab.is_disabled("Undo")
  tab.key_down("shift")
  hold(tab, "z")
  expect open_trials(tab).size == 2 and tab.is_disabled("Redo")
}

test "a double click on Undo is two steps" {
  tab = open_tab("/")
  for _ in 0..2 { tab.press("t") }
  tab.double_click("Undo")
  expect open_trials(tab).is_empty() and tab.is_disabled("Undo")
}

test "a held F or X marks its cell once" {
  (key, symbol) = each(("f", "."), ("x", "#"))
  tab = open_tab("/")
  tab.focus(cell(0, 0))
  hold(tab, key)
  expect shown_marks(tab) == "{symbol}{blank_hallway[1..]}"
  tab.click("Undo")
  expect shown_marks(tab) == blank_hallway and tab.is_disabled("Undo")
}
