import random
import test_tabs { BrowserTab, css, open_tab }
import ../playing { blank_hallway, cell, mark, phone, saved, shown_marks }

with test_tabs

test "a click marks a cell with the brush, and a second click clears it" {
  tab = open_tab("/")
  mark(tab, "?.??? ????#")
  expect shown_marks(tab) == "?.??? ????# ????? ???.?"
  expect tab.count(css(".darkness.lifted")) == 3
  expect tab.attribute(css(".sheet"), "transform") == "translate(450 150)"
  tab.click(cell(4, 1))
  tab.click("Erase")
  tab.click(cell(1, 0))
  expect shown_marks(tab) == blank_hallway
}

test "a right click uses the other brush" {
  tab = open_tab("/")
  tab.right_click(cell(0, 0))
  tab.click("Furniture")
  tab.right_click(cell(1, 0))
  expect shown_marks(tab) == "#.??? ????? ????? ???.?"
}

test "a dock can't be marked, and trying leaves nothing to undo" {
  tab = open_tab("/")
  for brush in ["Floor", "Furniture", "Erase"] {
    tab.click(brush)
    tab.click(cell(3, 3))
    expect shown_marks(tab) == blank_hallway and tab.is_disabled("Undo")
  }
}

test "the keys move round the room, stop at its walls and mark it" {
  tab = open_tab("/")
  tab.focus(cell(0, 0))
  for key in ["up", "left", "f", "right", "x", "down", "space", "right", "enter", "backspace"] {
    tab.press(key)
  }

  expect shown_marks(tab) == ".#??? ?.??? ????? ???.?"
  expect tab.is_focused(cell(2, 1)) and tab.count(css("[role=gridcell][tabindex='0']")) == 1
}

test "undo, redo and starting over go a step at a time" {
  tab = open_tab("/")
  expect tab.is_disabled("Start over") and tab.is_disabled("Redo")
  mark(tab, ".#")
  tab.click("Start over")
  tab.click("Erase my marks")
  expect shown_marks(tab) == blank_hallway
  tab.click("Undo")
  tab.click("Undo")
  expect shown_marks(tab) == ".???? ????? ????? ???.?"
  tab.click("Redo")
  expect shown_marks(tab) == ".#??? ????? ????? ???.?"
}

fn point_at(tab: BrowserTab, x: Int, y: Int) { tab.point_at(cell(x, y), 10.0, 10.0) }

test "a drag is one step, and ends when it's let go outside the room" {
  tab = open_tab("/")
  point_at(tab, 3, 3)
  tab.pointer_down()
  point_at(tab, 3, 0)
  tab.point_at(cell(0, 0), -40.0, 10.0)
  tab.pointer_up()
  point_at(tab, 0, 2)
  expect shown_marks(tab) == "....? ???.? ???.? ???.?"
  tab.click("Undo")
  expect shown_marks(tab) == blank_hallway
}

test "a drag passes over earlier marks, and is undone without them" {
  set_time_limit(120s)
  tab = open_tab("/")
  mark(tab, "#?#")
  tab.click("Floor")
  tab.drag(cell(0, 0), cell(4, 0))
  expect shown_marks(tab) == "..#.. ????? ????? ???.?"
  tab.click("Undo")
  expect shown_marks(tab) == "#?#?? ????? ????? ???.?"
}

test "a touch that's canceled keeps its marks" {
  tab = phone.resized(1280, 800).open("hallway", has_motion: true)
  tab.finger_down(cell(0, 0), 10.0, 10.0)
  tab.finger_move(cell(2, 0), 10.0, 10.0)
  tab.cancel_touch()
  expect shown_marks(tab) == "...?? ????? ????? ???.?"
  tab.tap(cell(1, 0))
  expect shown_marks(tab) == ".?.?? ????? ????? ???.?"
}

test "a pinch on the room marks nothing, and leaves Undo and Redo as they were" {
  set_time_limit(120s)
  tab = phone.open("ballroom", has_motion: true)
  fresh = shown_marks(tab)
  tab.tap("Furniture")
  tab.tap(cell(0, 0))
  tab.tap("Undo")

  tab.finger_down(cell(4, 4), 18.0, 18.0)
  tab.finger_down(cell(5, 4), 18.0, 18.0, finger: 2)
  tab.finger_move(cell(1, 4), 18.0, 18.0)
  tab.finger_move(cell(8, 4), 18.0, 18.0, finger: 2)
  tab.finger_up()
  tab.finger_up(finger: 2)
  expect shown_marks(tab) == fresh and tab.is_disabled("Undo")
  if each(false, true) {
    tab.reload()
    expect shown_marks(tab) == fresh
  } else {
    tab.click("Redo")
    expect shown_marks(tab) == "#{fresh[1..]}"
  }
}

// Everything that the room's picture, its labels and the save say about the marks.
fn marks_everywhere(tab: BrowserTab) -> (Text, Int, Text?) {
  (shown_marks(tab), tab.count(css(".darkness.lifted")), saved(tab))
}

test "from a second finger's landing until the last has lifted, nothing is marked, whatever they do" {
  set_time_limit(120s)
  var rng = random.new(each(0..16))
  tab = phone.open("hallway", has_motion: true)

  // One more cell of furniture would solve the room, and there's a step each to undo and to redo.
  mark(tab, "????? ????? #???? #????")
  if rng.chance(0.5) { tab.click("Try") }
  tab.click(cell(2, 0))
  tab.click("Undo")
  tab.click(["Floor", "Furniture", "Erase"][rng.below(3)])
  before = marks_everywhere(tab)
  places = [cell(4, 3), cell(0, 2), cell(0, 3), cell(2, 1), cell(3, 3), css("h2")]

  var fingers: List<Int> = [1]
  tab.finger_down(places[rng.below(places.size)], 10.0, 10.0)
  if rng.chance(0.5) { tab.finger_move(places[rng.below(places.size)], 10.0, 10.0) }
  for step in 2..=8 {
    (place, at) = (places[rng.below(places.size)], rng.below(fingers.size))
    match if step == 2 { 0 } else { rng.below(3) } {
      0 => {
        tab.finger_down(place, 10.0, 12.0, finger: step)
        fingers.push(step)
      }
      1 if fingers.size > 1 => tab.finger_up(finger: fingers.remove(at))
      else => tab.finger_move(place, 14.0, 10.0, finger: fingers[at])
    }

    expect marks_everywhere(tab) == before
  }

  if rng.chance(0.3) {
    tab.cancel_touch()
  } else {
    for finger in fingers { tab.finger_up(finger: finger) }
  }

  expect marks_everywhere(tab) == before
  tab.click("Redo")
  expect shown_marks(tab) == "??#?? ????? #???? #??.?" and tab.is_disabled("Redo")
  tab.click("Undo")
  tab.click("Floor")
  tab.tap(cell(0, 0))
  expect shown_marks(tab) == ".???? ????? #???? #??.?"
}

test "furniture that's given is pinned, and can't be changed" {
  tab = open_tab("/?room=study")
  expect tab.attribute(css(".pin"), "transform") == "translate(250 150)"
  for brush in ["Floor", "Furniture", "Erase"] {
    tab.click(brush)
    tab.click(cell(2, 1))
    expect tab.name_of(cell(2, 1)) == "row 2, column 3: given furniture"
  }
}

test "an undo or a change of room in the middle of a drag ends the drag" {
  set_time_limit(120s)
  tab = open_tab("/?room=ballroom")
  ballroom = shown_marks(tab)
  tab.click("Rooms")
  tab.click("The Hallway")
  point_at(tab, 0, 0)
  tab.pointer_down()
  point_at(tab, 2, 0)
  undoes = each(true, false)
  if undoes { tab.press("ctrl+z") } else { tab.back() }
  point_at(tab, 4, 0)
  tab.pointer_up()
  expect shown_marks(tab) == (if undoes { blank_hallway } else { ballroom })
    and tab.is_disabled("Undo")
}
