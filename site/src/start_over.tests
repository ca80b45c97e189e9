import test_tabs { BrowserTab, css, open_tab }
import ./playing {
  blank_hallway, cell, expect_two_trials, mark, open_trials, open_two_trials, save_marks, saved,
  shown_marks, solve_hallway,
}

with test_tabs

const marked = "????? ????? ????? ??..?"

fn ask_to_start_over(tab: BrowserTab) {
  tab.click(cell(2, 3))
  tab.click("Start over")
  expect tab.has_text(css("dialog"), "Start this room over?") and saved_hallway(tab, marked)
}

fn saved_hallway(tab: BrowserTab, marks: Str) -> Bool {
  (saved(tab) else "").contains("\"hallway\":\"{marks}\"")
}

test "Start over asks first, and anything but a yes keeps the marks" {
  set_time_limit(120s)
  tab = open_tab("/")
  ask_to_start_over(tab)
  expect tab.is_focused("Keep my marks")
  each(tab.press("escape"), tab.press("enter"), tab.click("Keep my marks"), tab.reload())
  expect tab.count(css("dialog")) == 0 and shown_marks(tab) == marked
  tab.reload()
  expect shown_marks(tab) == marked
}

test "a yes erases them, and Undo brings them back" {
  tab = open_tab("/")
  ask_to_start_over(tab)
  tab.click("Erase my marks")
  expect shown_marks(tab) == blank_hallway and saved_hallway(tab, blank_hallway)
  each(tab.click("Undo"), tab.press("ctrl+z"))
  expect shown_marks(tab) == marked and saved_hallway(tab, marked)
}

test "the question doesn't follow the player back to another room" {
  tab = open_tab("/?room=boot-room")
  mark(tab, "#")
  tab.click("Rooms")
  tab.click("The Hallway")
  ask_to_start_over(tab)
  tab.back()
  expect tab.count(css("dialog")) == 0 and shown_marks(tab).starts_with("#???? .????")
  expect saved_hallway(tab, marked)
}

test "marks that another tab makes during the question can be brought back too" {
  tab = open_tab("/")
  ask_to_start_over(tab)
  save_marks(tab, "hallway", "????? ????? ????? #...?")
  tab.click("Erase my marks")
  tab.click("Undo")
  expect shown_marks(tab) == "????? ????? ????? #...?"
}

test "Start over asks before it erases even an empty trial, and Undo brings the trials back" {
  set_time_limit(120s)
  tab = open_two_trials()
  tab.click("Start over")
  tab.click("Erase my marks")
  expect shown_marks(tab) == blank_hallway and open_trials(tab).is_empty()
  tab.click("Undo")
  expect_two_trials(tab)

  tab.click("Redo")
  tab.click("Try")
  tab.click("Start over")
  expect tab.is_visible("Keep my marks")
}

test "a solved room starts over without a question" {
  tab = open_tab("/")
  solve_hallway(tab)
  tab.click("Start over")
  expect tab.count(css("dialog")) == 0 and shown_marks(tab) == blank_hallway
}
