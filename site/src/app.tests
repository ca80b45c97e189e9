import test_tabs { css, open_tab }
import ./playing { cell, phone, save_marks, shown_marks, solve_hallway }

with test_tabs

test "the first room shows its log and its dock" {
  tab = open_tab("/")
  expect tab.texts(css("h2")) == ["The Hallway"]
  expect tab.texts(css(".distance")) == ["2", "3", "3", "2", "3"]
  expect tab.is_visible("Log A, from row 4, column 4: left 2, up 3, right 3, down 2, left 3")
  expect tab.attribute(css(".dock"), "transform") == "translate(350 350)"
}

test "the shortcuts pick brushes and logs, and undo and redo" {
  tab = open_tab("/?room=boot-room")
  tab.press("2")
  tab.click(cell(4, 0))
  tab.press("ctrl+z")
  expect shown_marks(tab).starts_with("????? ")
  tab.press("ctrl+shift+z")
  expect shown_marks(tab).starts_with("????# ")

  for letter in ["B", "A"] {
    tab.press("l")
    expect tab.texts(css(".strip[aria-pressed=true] .letter")) == [letter]
  }

  tab.press("h")
  expect tab.is_visible("Mark it for me")
}

test "the shortcuts can't disturb a solved room" {
  tab = open_tab("/")
  solve_hallway(tab)
  tab.press(each("ctrl+z", "h", "x", "backspace"))
  expect shown_marks(tab) == "..... ..... #.... #...#" and tab.is_visible("Skip ride")
}

test "the help opens and closes, and the shortcuts wait meanwhile" {
  tab = open_tab("/")
  tab.click("How to play")
  expect tab.has_text(css("dialog"), "turns right")
  tab.press("h")
  tab.press("escape")
  expect tab.count(css("dialog")) == 0 and tab.count(css(".light")) == 0
}

test "the largest room fits a small phone, with its tools in one row" {
  tab = phone.resized(360, 700).open("ballroom", has_motion: true)
  expect not tab.overflows_horizontally(css("html"))
  expect (tab.bounding_box("Hint").y - tab.bounding_box("Floor").y).abs() < 10.0
  expect tab.bounding_box(cell(9, 8)).width > 32.0
}

test "a cat on the keyboard can't break the page" {
  set_time_limit(120s)
  open_tab(each("/", "/?room=study")).run_random_steps(60)
}

test "the arrows on the dock and in the log point the way that the vacuum goes" {
  tab = open_tab("/")
  expect tab.attribute(css(".dock .way"), "transform") == "rotate(180)"

  // The strip's first child is its letter.
  arrows = [2, 3, 4, 5].map(
    nth => tab.attribute(css(".entry:nth-child({nth}) .arrow path"), "transform") else ""
  )
  expect arrows == ["rotate(180)", "rotate(270)", "rotate(0)", "rotate(90)"]
}

test "on every screen, whatever has a tooltip is a control that the keyboard can reach" {
  tab = open_tab("/")
  if each(false, true) { save_marks(tab, "hallway", "..... ..... #.... #...#") }
  if each(none, some("Rooms"), some("How to play")) is some(dialog) { tab.click(dialog) }
  expect tab.count(css("button[data-tip]")) > 0
  expect tab.count(css("[data-tip]:not(button), [title], svg title")) == 0
}

test "the boot room's lesson points to the pencil, and the help explains it and lists its keys" {
  tab = open_tab("/?room=boot-room")
  expect tab.has_text(css(".bubble"), "try each length under the logs in pencil")
    and tab.is_enabled("Try 0")
  tab.click("How to play")
  tab.click(css("summary"))
  for words in [
    "Try opens a trial", "Keep or Drop", "Rule it out", "only your note", "Drop the trial",
  ] {
    expect tab.has_text(css("dialog"), words)
  }
}

test "How to play says what the cat does during a trial" {
  tab = open_tab("/")
  tab.click("How to play")
  expect tab.is_visible("Hints work in a trial too.")
}
