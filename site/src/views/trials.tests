import test_tabs { css, open_tab }
import ../playing {
  attribute_of, blank_hallway, cat_says, cell, expect_two_trials, open_trials, open_two_trials,
  shown_marks, shown_pencil, solve_hallway,
}

with test_tabs

const no_pencil = "----- ----- ----- -----"

test "a drag in pencil passes over a sure mark, Drop takes it away, and Undo brings the trial back" {
  set_time_limit(120s)
  tab = open_tab("/")
  tab.click(cell(2, 3))
  tab.click("Try")
  tab.click("Furniture")
  tab.drag(cell(0, 3), cell(2, 3))
  expect tab.name_of(cell(0, 3)).starts_with("row 4, column 1: pencil furniture, trial 1")
  expect tab.name_of(cell(2, 3)) == "row 4, column 3: floor, locked, ghost A"
  expect shown_pencil(tab) == "----- ----- ----- 11---"
  expect cat_says(tab) == "That can't be right. Ghost A is at odds with its log."
  expect tab.texts(css(".endings button")) == ["Keep", "Drop"]

  tab.click("Drop")
  expect shown_marks(tab) == "????? ????? ????? ??..?" and open_trials(tab).is_empty()
  tab.click("Undo")
  expect shown_marks(tab) == "????? ????? ????? ##..?" and open_trials(tab) == ["Trial 1"]
  expect shown_pencil(tab) == "----- ----- ----- 11---"
}

test "Keep hands the pencil to the trial outside, and pencil can solve the room" {
  set_time_limit(120s)
  tab = open_two_trials()
  tab.click("Keep")
  expect shown_pencil(tab) == "----- ----- 1---- 1----" and open_trials(tab) == ["Trial 1"]
  tab.click("Drop")
  expect shown_marks(tab) == blank_hallway
  tab.click("Undo")
  tab.click(cell(4, 3))
  expect tab.is_visible("Skip ride") and open_trials(tab).is_empty()
  expect shown_marks(tab) == "..... ..... #.... #...#" and shown_pencil(tab) == no_pencil
  tab.reload()
  expect tab.is_visible("Next room") and open_trials(tab).is_empty()
}

test "the two trials' pencils differ in shape, and there's no third trial" {
  tab = open_two_trials()
  expect attribute_of(tab, ".still .pencil-1 path", "d")
    != attribute_of(tab, ".still .pencil-2 path", "d")
  expect tab.is_disabled("Try")
  tab.press("t")
  expect_two_trials(tab)
  tab.click("Undo")
  expect shown_pencil(tab) == "----- ----- 1---- -----"
}

test "the keys open and end trials, a step at a time, and each is announced" {
  tab = open_tab("/")
  tab.focus(cell(0, 0))
  (one, two) = ("1 trial is open.", "2 trials are open.")
  for (key, heard) in [
    ("t", one), ("f", one), ("t", two), ("r", two), ("d", one), ("ctrl+z", two), ("ctrl+z", one),
    ("ctrl+shift+z", two), ("k", one),
  ] {
    tab.press(key)
    expect tab.texts(css(".trials [role=status]")) == [heard] and tab.is_focused(cell(0, 0))
  }

  tab.press_in("Try", "enter")
  expect tab.is_focused("Try") and tab.is_disabled("Try")
  for _ in 0..2 {
    tab.press_in("Keep", "enter")
    expect tab.is_focused(css(".trials"))
  }

  expect tab.texts(css(".trials [role=status]")) == ["No trial is open."]
  expect tab.name_of(cell(0, 0)) == "row 1, column 1: floor"
}

test "no trial opens in a solved room" {
  tab = open_tab("/")
  solve_hallway(tab)
  tab.click("Skip ride")
  tab.press(each("t", "k", "d", "r"))
  expect open_trials(tab).is_empty() and tab.is_visible("Ride again")
}

test "a trial that opens in the middle of a drag ends the drag, whose marks stay sure" {
  set_time_limit(120s)
  tab = open_tab("/")
  tab.point_at(cell(0, 0), 10.0, 10.0)
  tab.pointer_down()
  tab.point_at(cell(1, 0), 10.0, 10.0)
  tab.press("t")
  tab.point_at(cell(4, 0), 10.0, 10.0)
  tab.pointer_up()
  expect shown_marks(tab) == "..??? ????? ????? ???.?" and shown_pencil(tab) == no_pencil
}
