import test_tabs { BrowserTab, css, open_blank_tab, open_tab, wait }
import ./playing { cell, save_marks, shown_marks }

with test_tabs

test "a double click on a room in the picker opens it, and marks nothing" {
  tab = open_tab("/")
  tab.click("Rooms")
  tab.double_click("The Boot Room")
  expect shown_marks(tab) == "????? .???? ?.??? ????? ?????"
}

type Pointer = mouse | finger

// A point in the window.
data Point { x: F64, y: F64 }

fn middle(tab: BrowserTab, target: Str) -> Point {
  box = tab.bounding_box(target)
  Point { x: box.x + box.width / 2.0, y: box.y + box.height / 2.0 }
}

fn Pointer.open(self, slug: Str, width: Int, height: Int) -> BrowserTab {
  tab = open_blank_tab()
  if self == :finger { tab.add_touch_screen() }
  tab.set_reduced_motion(true)
  tab.resize(width, height)
  tab.visit("/?room={slug}")
  tab
}

// Presses whatever is at the point.
fn Pointer.press(self, tab: BrowserTab, point: Point) {
  front = css(if tab.count(css("dialog")) > 0 { "dialog" } else { "html" })
  box = tab.bounding_box(front)
  (x, y) = (point.x - box.x, point.y - box.y)
  match self {
    :mouse => {
      tab.point_at(front, x, y)
      tab.pointer_down()
      tab.pointer_up()
    }
    :finger => {
      tab.finger_down(front, x, y)
      tab.finger_up()
    }
  }
}

// These are the things that go away when they're pressed, and can leave the room in their place.
type Cover = room_tile | close_button | backdrop | next_room | keep_button

// Opens a page that shows the cover, and finds a point on it that will be over an undecided cell.
fn Cover.show(self, pointer: Pointer) -> (BrowserTab, Point) {
  match self {
    :room_tile => {
      tab = pointer.open("hallway", 390, 800)
      tab.click("Rooms")
      (tab, middle(tab, "The Boot Room"))
    }
    :close_button => {
      tab = pointer.open("ballroom", 600, 1200)
      tab.click("How to play")
      (tab, middle(tab, "Close"))
    }
    :backdrop => {
      tab = pointer.open("ballroom", 1280, 800)
      uncovered = middle(tab, cell(0, 4))
      tab.click("How to play")
      (tab, uncovered)
    }
    :next_room => {
      tab = pointer.open("hallway", 390, 800)
      save_marks(tab, "hallway", "..... ..... #.... #...#")
      (tab, middle(tab, "Next room"))
    }
    :keep_button => {
      tab = pointer.open("ballroom", 600, 600)
      tab.click(cell(0, 0))
      tab.click("Start over")
      (tab, middle(tab, "Keep my marks"))
    }
  }
}

fn saved(tab: BrowserTab) -> Text? { tab.stored(:local, "cats-cleaning-log") }

test "a press only marks a cell that the player has had time to see" {
  set_time_limit(120s)
  (cover, pointer) = (Cover.all[each(0..Cover.all.size)], each(Pointer.mouse, Pointer.finger))
  (tab, point) = cover.show(pointer)
  before = saved(tab)
  pointer.press(tab, point)
  wait(200ms)
  pointer.press(tab, Point { x: point.x + 3.0, y: point.y - 2.0 })
  expect saved(tab) == before

  wait(600ms)
  pointer.press(tab, point)
  expect saved(tab) != before
}

test "quick presses all count if they're on the room, or away from what has gone" {
  set_time_limit(120s)
  pointer = each(Pointer.mouse, Pointer.finger)
  tab = pointer.open("hallway", 390, 800)
  tab.click("Rooms")
  pointer.press(tab, middle(tab, "The Boot Room"))
  for (x, y) in [(0, 4), (1, 4), (1, 4), (2, 4)] { pointer.press(tab, middle(tab, cell(x, y))) }
  expect shown_marks(tab) == "????? .???? ?.??? ????? .?.??"
}

test "a double press on Start over never erases, even where the yes comes up under it" {
  set_time_limit(120s)
  pointer = each(Pointer.mouse, Pointer.finger)
  tab = pointer.open("ballroom", 390, 780)
  tab.click(cell(0, 0))
  before = saved(tab)
  tab.click("Start over")
  yes = middle(tab, "Erase my marks")
  tab.press("escape")

  // The question is at the foot of the window, so a shorter window brings it up over the toolbar.
  point = middle(tab, css("[data-tip='Start over']"))
  expect yes.y - point.y > 100.0
  tab.resize(390, 780 - (yes.y - point.y).to_int_clamped(0, 780))
  wait(1s)
  pointer.press(tab, point)
  box = tab.bounding_box("Erase my marks")
  expect box.x < point.x < box.x + box.width and box.y < point.y < box.y + box.height
  wait(200ms)
  pointer.press(tab, point)
  expect saved(tab) == before and tab.is_visible("Keep my marks")

  wait(600ms)
  pointer.press(tab, point)
  expect saved(tab) != before
}
