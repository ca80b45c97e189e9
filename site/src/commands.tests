import test_tabs { css, open_tab }
import ./playing { cell, shown_marks, solve_hallway }

with test_tabs

test "the shortcuts pick brushes and logs, and undo and redo" {
  tab = open_tab("/?room=boot-room")
  tab.press("2")
  tab.click(cell(4, 0))
  tab.press("ctrl+z")
  expect shown_marks(tab).starts_with("????? ")
  tab.press("ctrl+shift+z")
  expect shown_marks(tab).starts_with("????# ")

  for letter in ["B", "A"] {
    tab.press("l")
    expect tab.texts(css(".strip[aria-pressed=true] .letter")) == [letter]
  }

  tab.press("h")
  expect tab.is_visible("Mark it for me")
}

test "the shortcuts can't disturb a solved room" {
  tab = open_tab("/")
  solve_hallway(tab)
  tab.press(each("ctrl+z", "h", "x", "backspace"))
  expect shown_marks(tab) == "..... ..... #.... #...#" and tab.is_visible("Skip ride")
}

test "the help opens and closes, and the shortcuts wait meanwhile" {
  tab = open_tab("/")
  tab.click("How to play")
  expect tab.has_text(css("dialog"), "turns right")
  tab.press("h")
  tab.press("escape")
  expect tab.count(css("dialog")) == 0 and tab.count(css(".light")) == 0
}
