import test_tabs { css, open_tab }
import ./playing { cell, save_marks, shown_marks }

with test_tabs

test "the first room shows its log and its dock" {
  tab = open_tab("/")
  expect tab.texts(css("h2")) == ["The Hallway"]
  expect tab.texts(css(".distance")) == ["2", "3", "3", "2", "3"]
  expect tab.is_visible("Log A, from row 4, column 4: left 2, up 3, right 3, down 2, left 3")
  expect tab.attribute(css(".dock"), "transform") == "translate(350 350)"
}

test "the README's example solves the hallway" {
  set_time_limit(120s)
  tab = open_tab("/?room=hallway")

  // Each step is a drag, and perhaps a right click. The README counts from 1, and rows first.
  steps: List<(Text, Text, Text?)> = [
    (cell(3, 3), cell(1, 3), some(cell(0, 3))),
    (cell(1, 3), cell(1, 0), none),
    (cell(1, 0), cell(4, 0), none),
    (cell(4, 0), cell(4, 2), some(cell(4, 3))),
    (cell(4, 2), cell(1, 2), some(cell(0, 2))),
  ]

  for (from, to, bump) in steps {
    expect not tab.is_visible("Skip ride")
    tab.drag(from, to)
    if bump is some(furniture) { tab.right_click(furniture) }
  }

  expect shown_marks(tab) == "..... ..... #.... #...#" and tab.is_visible("Skip ride")
}

test "a cat on the keyboard can't break the page" {
  set_time_limit(120s)
  open_tab(each("/", "/?room=study")).run_random_steps(60)
}

test "on every screen, whatever has a tooltip is a control that the keyboard can reach" {
  tab = open_tab("/")
  if each(false, true) { save_marks(tab, "hallway", "..... ..... #.... #...#") }
  if each(none, some("Rooms"), some("How to play")) is some(dialog) { tab.click(dialog) }
  expect tab.count(css("button[data-tip]")) > 0
  expect tab.count(css("[data-tip]:not(button), [title], svg title")) == 0
}

test "the boot room's lesson points to the pencil, and the help explains it and lists its keys" {
  tab = open_tab("/?room=boot-room")
  expect tab.has_text(css(".bubble"), "try each length under the logs in pencil")
    and tab.is_enabled("Try 0")
  tab.click("How to play")
  tab.click(css("summary"))
  for words in [
    "Try opens a trial", "Keep or Drop", "Rule it out", "only your note", "Drop the trial",
  ] {
    expect tab.has_text(css("dialog"), words)
  }
}

test "How to play says what the cat does during a trial" {
  tab = open_tab("/")
  tab.click("How to play")
  expect tab.is_visible("Hints work in a trial too.")
}
