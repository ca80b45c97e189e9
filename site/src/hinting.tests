import test_tabs { BrowserTab, css, open_tab }
import ./playing {
  blank_hallway, cat_says, cell, choose_log, drawn, drawn_rings, mark, middle_of, open_trials,
  phone, save_marks, shown_lengths, shown_marks, shown_pencil, shown_rings, take_hints,
}
import ./rules/helpers { answer_to, plan_of }
import ./rules/plan { Plan }

with test_tabs

test "a hint lights its cells and marks nothing, and goes once they've been marked by hand" {
  tab = open_tab("/")
  tab.click("Hint")
  expect cat_says(tab) == "Run 1 of log A is 2: that much floor, and then a bump."
  expect tab.count(css(".light")) == 3 and shown_marks(tab) == blank_hallway
  mark(tab, "????? ????? ????? ?..??")
  expect tab.attribute(css(".light"), "transform") == "translate(50 350)"
  tab.click(cell(0, 3))
  expect tab.count(css(".light")) == 0 and cat_says(tab).starts_with("Where's the furniture?")
}

test "each ring shows the mark that it wants, until the cell has it" {
  tab = open_tab("/")
  tab.click("Hint")
  expect shown_rings(tab) == "????? ????? ????? #..??"
  expect tab.name_of(cell(0, 3)) == "row 4, column 1: undecided, hint: mark as furniture"
  expect tab.texts(css(".rings")) == [
    "Ringed to mark as floor: row 4, column 3; row 4, column 2. Ringed to mark as furniture: row 4, column 1.",
  ]
  tab.click(cell(2, 3))
  expect shown_rings(tab) == "????? ????? ????? #.???"
  tab.click("Got it")
  expect shown_rings(tab) == "????? ????? ????? ?????"
  expect tab.count(css("[role=gridcell][aria-label*=hint]")) == 0
}

test "a ring on a mistake has the eraser, whichever mark is wrong" {
  (marks, signs) =
    each(("????? ??#??", "????? ??x?? ?????"), ("????? ????? .????", "????? ????? x????"))
  tab = open_tab("/")
  mark(tab, marks)
  tab.click("Hint")
  expect shown_rings(tab) == "{signs} ?????" and tab.count(css(".light circle.ring")) == 1
}

test "a ring's sign is the one on its brush" {
  tab = open_tab("/")
  for (brush, sign) in [("Floor", "boards"), ("Furniture", "armchair"), ("Erase", "eraser")] {
    expect tab.texts(css(".segmented button:has(.{sign})")) == [brush]
  }
}

test "from the first hint to the last, the rings show just what accepting the hint marks" {
  set_time_limit(120s)
  tab = open_tab("/?room=study")
  loop {
    before = shown_marks(tab)
    tab.click("Hint")
    signs = shown_rings(tab)
    tab.click("Mark it for me")

    // The last one solves the room, which fills in the rest of the floor.
    rest = if tab.is_visible("Hint") { before } else { before.replace("?", ".") }
    expect shown_marks(tab)
      == List
        .filled_by(rest.size, at => (if signs[at] == '?' { rest } else { signs })[at..at + 1])
        .join("")
    if not tab.is_visible("Hint") { break }
  }
}

fn outlined(tab: BrowserTab) -> Text {
  drawn(tab, (x, y) => if tab.count(css(".outline[transform='{middle_of(x, y)}']")) > 0 {
    "#"
  } else {
    "?"
  })
}

test "of the ballroom's many sheets, the cat points out and names the one that she means" {
  set_time_limit(120s)
  tab = open_tab("/?room=ballroom")
  take_hints(tab, 14)
  tab.click("Hint")
  expect cat_says(tab)
    == "Pieces never touch, and what I've ringed would touch the one at row 2, column 9 however it lies."
  expect tab.count(css(".light")) == 1 and shown_rings(tab).words().list()[2] == "???????.??"
  expect tab.count(css(".outline")) == 1 and outlined(tab).words().list()[1] == "????????#?"
  expect tab.attribute(css(".paw"), "transform") == "translate(850 150)"
  expect tab.name_of(css("[aria-label*=pointed]"))
    == "row 2, column 9: furniture, pointed out by the hint"
  tab.click("Got it")
  expect tab.count(css(".subject")) == 0
}

test "a sheet that has to grow is outlined whole, and the outline grows with it" {
  tab = open_tab("/?room=nook")
  save_marks(tab, "nook", "..###. ...... .##... .??..# ......")
  tab.click("Hint")
  expect cat_says(tab)
    == "Every piece that could fit the dust sheet at row 3, column 2 covers what I've ringed too."
  expect outlined(tab) == "?????? ?????? ?##??? ?????? ??????"
  tab.press_in(cell(2, 3), "x")
  expect outlined(tab) == "?????? ?????? ?##??? ??#??? ??????"
  expect tab.count(css(".outline path")) == 8
}

test "a hint that's accepted is one step to undo" {
  tab = open_tab("/")
  tab.click("Hint")
  tab.click("Hint")
  tab.click("Mark it for me")
  expect shown_marks(tab) == "????? ????? ????? #...?" and not tab.is_visible("Mark it for me")
  tab.click("Undo")
  expect shown_marks(tab) == blank_hallway and tab.is_disabled("Undo")
}

test "with a hint up, pressing Hint again changes nothing, whichever log has been chosen since" {
  set_time_limit(120s)
  tab = open_tab("/?room=ballroom")
  tab.resize(390, 780)
  tab.click("Hint")
  if each(false, true) { tab.click(cell(4, 4)) }
  choose_log(tab, each("A", "C"))
  tab.click("Inventory")
  before = (tab.screen(), drawn_rings(tab))
  tab.click("Hint")
  expect (tab.screen(), drawn_rings(tab)) == before and tab.is_visible("Mark it for me")
}

test "a wrong mark is pointed out before anything else" {
  tab = open_tab("/")
  mark(tab, "????? ??#??")
  tab.click("Hint")
  expect cat_says(tab).starts_with("I'd look again at row 2, column 3.")
  tab.click("Erase it")
  expect shown_marks(tab) == blank_hallway
}

test "hints alone lead to the ride" {
  set_time_limit(120s)
  tab = open_tab("/?room=nook")
  while tab.is_visible("Hint") {
    tab.click("Hint")
    tab.click("Mark it for me")
  }

  expect shown_marks(tab) == "..###. ...... .##... .##..# ......" and tab.is_visible("Skip ride")
}

test "a step isn't still offered after a wrong mark, and doesn't silence the cat" {
  tab = open_tab("/")
  tab.click("Hint")
  mark(tab, "????? ????? ????? ??#??")
  expect cat_says(tab).starts_with("That can't be right.") and not tab.is_visible("Mark it for me")
}

test "a step goes when a mark that it rests on is erased" {
  tab = open_tab("/?room=boot-room")
  save_marks(tab, "boot-room", "?.??? ..??? ?.... ?.??. #....")
  tab.click("Hint")
  expect cat_says(tab).starts_with("Run 1 of log A has to be 1. No other length fits your marks")

  // If that cell may be furniture, then a length of 0 fits too.
  tab.click(cell(3, 4))
  expect cat_says(tab).starts_with("Oh, is my tail in the way?")
}

test "whatever is marked next, a step is only on offer over right marks that keep its reasons" {
  set_time_limit(120s)
  answer = plan_of(answer_to("boot-room"))
  asked_on = plan_of(each("?.??? ..??? ?.... ?.??. #....", "????? .???? ?.... ????. ????."))
  (tab, key) = (open_tab("/?room=boot-room"), each("f", "x", "delete"))
  for place in answer.cells() {
    save_marks(tab, "boot-room", asked_on.drawing())
    tab.click("Hint")
    expect tab.is_visible("Mark it for me")
    tab.press_in(cell(place.x, place.y), key)
    if tab.is_visible("Mark it for me") {
      marks = plan_of(shown_marks(tab))
      expect is_part_of(asked_on, marks) and is_part_of(marks, answer)
    }
  }
}

fn is_part_of(part: Plan, whole: Plan) -> Bool {
  part.cells().all(place => part.is_undecided(place) or part.at(place) == whole.at(place))
}

test "in a trial, a step is marked in pencil, and is dropped with it" {
  tab = open_tab("/")
  tab.click("Try")
  tab.click("Hint")
  expect cat_says(tab) == "Run 1 of log A is 2: that much floor, and then a bump."
  expect shown_rings(tab) == "????? ????? ????? #..??"
  tab.click("Mark it for me")
  expect shown_marks(tab) == "????? ????? ????? #...?"
  expect shown_pencil(tab) == "----- ----- ----- 111--"
  tab.click("Drop")
  expect shown_marks(tab) == blank_hallway
}

fn open_boot_room_trying(length: Int) -> BrowserTab {
  tab = open_tab("/?room=boot-room")
  take_hints(tab, 4)
  choose_log(tab, "A")
  tab.click("Try {length}")
  tab
}

fn top_row(drawing: Str) -> Text { drawing.words().list()[0] }

test "a step goes on from a length that's being tried, and is one step to undo and redo" {
  set_time_limit(120s)
  tab = open_boot_room_trying(1)
  before = shown_marks(tab)
  tab.press("h")
  expect cat_says(tab) == "Run 2 of log A is 3: that much floor, and then a bump."
  tab.click("Mark it for me")
  for _ in 0..2 {
    expect top_row(shown_marks(tab)) == "....#"
    expect shown_pencil(tab) == "1-111 ----- ----- ----- -----"
    tab.click("Undo")
    expect shown_marks(tab) == before and top_row(before) == "..???"
    expect shown_pencil(tab) == "1---- ----- ----- ----- -----"
    expect open_trials(tab) == ["Trial 1: A's run 1 is 1"]
    tab.click("Redo")
  }
}

test "a wrong length's pencil is erased, and it's left to the player to rule the length out" {
  set_time_limit(120s)
  tab = open_boot_room_trying(0)
  tab.click("Hint")
  expect shown_rings(tab) == "x???? ????? ????? ????? ?????"
  expect tab.count(css("circle.mistake")) == 1
  tab.click("Erase it")
  expect top_row(shown_marks(tab)) == "?.???" and shown_lengths(tab) == "0 1"
  expect open_trials(tab) == ["Trial 1: A's run 1 is 0"]
  tab.click("Rule it out")
  expect shown_lengths(tab) == "(0) 1"
}

test "each trial's hints are in its own pencil, and last through a reload" {
  set_time_limit(240s)
  tab = open_tab("/?room=ballroom")
  take_hints(tab, 14)
  for _ in 0..2 {
    tab.click("Try")
    take_hints(tab, 1)
  }

  for _ in 0..2 {
    expect tab.name_of(cell(7, 2)) == "row 3, column 8: pencil floor, trial 1, locked"
    expect tab.name_of(cell(3, 7)) == "row 8, column 4: pencil floor, trial 2"
    tab.reload()
  }

  tab.click("Drop")
  expect tab.name_of(cell(7, 2)) == "row 3, column 8: pencil floor, trial 1"
  expect tab.name_of(cell(3, 7)) == "row 8, column 4: undecided"
}

test "a step stays up while it's penciled in by hand, and goes when a trial ends or opens" {
  set_time_limit(120s)
  (button, marks, pencil) =
    each(("Keep", "??..?", "-----"), ("Drop", "???.?", "-----"), ("Try", "??..?", "--1--"))

  tab = open_tab("/")
  tab.click("Try")
  tab.click("Hint")
  tab.click(cell(2, 3))
  expect shown_rings(tab) == "????? ????? ????? #.???" and tab.is_visible("Mark it for me")
  tab.click(button)
  expect tab.count(css(".light")) == 0 and not tab.is_visible("Mark it for me")
  expect shown_marks(tab) == "????? ????? ????? {marks}"
  expect shown_pencil(tab) == "----- ----- ----- {pencil}"
}

test "opening a trial dismisses a hint, and Hint then tells wrong pencil from right" {
  set_time_limit(120s)
  tab = open_tab("/?room=boot-room")
  tab.click("Hint")
  tab.press("k")
  expect tab.count(css(".ring")) > 0
  tab.click("Try")
  expect tab.count(css(".ring")) == 0 and not tab.is_visible("Got it")

  tab.click(css(".strip.log-0"))
  (marks, words, log) = each(
    ("????#", "Run 1 of log B is 3: that much floor, and then a bump.", "B"),
    ("????.", "I'd look again at row 1, column 5. That's not how I remember it.", "A"),
  )

  mark(tab, marks)
  each(tab.click("Hint"), tab.press("h"))
  expect cat_says(tab) == words and tab.texts(css(".strip[aria-pressed=true] .letter")) == [log]
  tab.click("Rooms")
  tab.click("The Hallway")
  expect cat_says(tab).starts_with("Where's the furniture?")
}

test "hints in a second trial solve the room, and the ride starts" {
  set_time_limit(120s)
  tab = open_tab("/")
  for _ in 0..2 { tab.click("Try") }
  take_hints(tab, 5)
  expect tab.is_visible("Skip ride") and open_trials(tab).is_empty()
  expect shown_marks(tab) == "..... ..... #.... #...#" and tab.count(css(".pencil")) == 0
}

test "a hint doesn't outlive an undo, or follow the player to another room" {
  tab = open_tab("/")
  mark(tab, ".")
  tab.click("Hint")
  tab.click("Undo")
  expect tab.count(css(".light")) == 0
  tab.click("Hint")
  tab.click("Rooms")
  tab.click("The Den")
  expect tab.count(css(".light")) == 0 and cat_says(tab).starts_with("Seven pieces")
}

test "a hint doesn't outlast a trial that comes back by Undo, or opens in another tab" {
  (tab, other) = (open_tab("/"), open_tab("/"))
  for button in ["Try", "Drop", "Hint"] { tab.click(button) }
  expect tab.count(css(".ring")) > 0
  each(tab.click("Undo"), other.click("Try"))
  expect open_trials(tab) == ["Trial 1"] and tab.count(css(".ring")) == 0
}

test "a note leaves a hint up, whether it's a step or a mistake" {
  tab = open_tab("/?room=boot-room")
  if each(false, true) { mark(tab, "????.") }
  tab.click("Hint")
  before = (cat_says(tab), tab.count(css(".ring")))
  choose_log(tab, "A")
  tab.click("Cross out 1")
  expect (cat_says(tab), tab.count(css(".ring"))) == before and before.1 > 0
}

test "two fingers on the room leave a hint up, even if the first marked a cell against it" {
  set_time_limit(120s)
  tab = phone.open("hallway")
  tab.tap("Hint")
  tab.finger_down(cell(0, 3), 10.0, 10.0)
  tab.finger_down(cell(2, 1), 10.0, 10.0, finger: 2)
  for finger in [1, 2] { tab.finger_up(finger: finger) }
  expect shown_marks(tab) == blank_hallway and tab.is_disabled("Undo")
  expect shown_rings(tab) == "????? ????? ????? #..??" and tab.is_visible("Mark it for me")
}
