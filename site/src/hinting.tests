import test_tabs { BrowserTab, css, open_tab }
import ./playing { answer_to, cell, drawn, mark, middle_of, save_marks, shown_marks, take_hints }
import ./rules/helpers { plan_of }
import ./rules/plan { Plan }

with test_tabs

fn said(tab: BrowserTab) -> Text { tab.texts(css(".bubble p")).join("") }

test "a hint lights its cells and marks nothing, and goes once they've been marked by hand" {
  tab = open_tab("/")
  tab.click("Hint")
  expect said(tab) == "Run 1 of log A is 2: that much floor, and then a bump."
  expect tab.count(css(".light")) == 3 and shown_marks(tab) == "????? ????? ????? ???.?"
  mark(tab, "????? ????? ????? ?..??")
  expect tab.attribute(css(".light"), "transform") == "translate(50 350)"
  tab.click(cell(0, 3))
  expect tab.count(css(".light")) == 0 and said(tab).starts_with("Where's the furniture?")
}

// Draws the room with the sign that's in each ring, where x is the eraser and ? is no ring. A
// screen reader has to be told the same, both on the cells and as the hint appears.
fn shown_rings(tab: BrowserTab) -> Text {
  signs = drawn_rings(tab)
  expect labeled_rings(tab) == signs and announced_rings(tab) == signs
  signs
}

const wants: List<(Text, Text)> = [
  ("mark as floor", "."), ("mark as furniture", "#"), ("erase the mistake", "x"),
]

fn labeled_rings(tab: BrowserTab) -> Text {
  drawn(tab, (x, y) => {
    label = tab.name_of(cell(x, y))
    wants.first_where(((words, _)) => label.ends_with(", hint: {words}"))?.1 else "?"
  })
}

fn announced_rings(tab: BrowserTab) -> Text {
  announced = tab.texts(css(".rings[role=status]")).join("")
  sentences = announced.split('.').list().map(sentence => "{sentence.trim()};")
  drawn(tab, (x, y) => {
    sentence = sentences.first_where(words => words.contains(" row {y + 1}, column {x + 1};"))
      else return "?"
    wants.first_where(((words, _)) => sentence.starts_with("Ringed to {words}: "))?.1 else "?"
  })
}

fn drawn_rings(tab: BrowserTab) -> Text {
  drawn(tab, (x, y) => {
    ring = ".light[transform='{middle_of(x, y)}']"
    ".".repeat(tab.count(css("{ring} .boards")))
      + "#".repeat(tab.count(css("{ring} .armchair")))
      + "x".repeat(tab.count(css("{ring} .eraser")))
      + "?".repeat(1 - tab.count(css(ring)))
  })
}

test "each ring shows the mark that it wants, until the cell has it" {
  tab = open_tab("/")
  tab.click("Hint")
  expect shown_rings(tab) == "????? ????? ????? #..??"
  expect tab.name_of(cell(0, 3)) == "row 4, column 1: undecided, hint: mark as furniture"
  expect tab.texts(css(".rings")) == [
    "Ringed to mark as floor: row 4, column 3; row 4, column 2. Ringed to mark as furniture: row 4, column 1.",
  ]
  tab.click(cell(2, 3))
  expect shown_rings(tab) == "????? ????? ????? #.???"
  tab.click("Got it")
  expect shown_rings(tab) == "????? ????? ????? ?????"
  expect tab.count(css("[role=gridcell][aria-label*=hint]")) == 0
}

test "a ring on a mistake has the eraser, whichever mark is wrong" {
  (marks, signs) =
    each(("????? ??#??", "????? ??x?? ?????"), ("????? ????? .????", "????? ????? x????"))
  tab = open_tab("/")
  mark(tab, marks)
  tab.click("Hint")
  expect shown_rings(tab) == "{signs} ?????" and tab.count(css(".light circle.ring")) == 1
}

test "a ring's sign is the one on its brush" {
  tab = open_tab("/")
  for (brush, sign) in [("Floor", "boards"), ("Furniture", "armchair"), ("Erase", "eraser")] {
    expect tab.texts(css(".segmented button:has(.{sign})")) == [brush]
  }
}

test "from the first hint to the last, the rings show just what accepting the hint marks" {
  set_time_limit(120s)
  tab = open_tab("/?room=study")
  loop {
    before = shown_marks(tab)
    tab.click("Hint")
    signs = shown_rings(tab)
    tab.click("Mark it for me")

    // The last one solves the room, which fills in the rest of the floor.
    rest = if tab.is_visible("Hint") { before } else { before.replace("?", ".") }
    expect shown_marks(tab)
      == List
        .filled_by(rest.size, at => (if signs[at] == '?' { rest } else { signs })[at..at + 1])
        .join("")
    if not tab.is_visible("Hint") { break }
  }
}

fn outlined(tab: BrowserTab) -> Text {
  drawn(tab, (x, y) => if tab.count(css(".outline[transform='{middle_of(x, y)}']")) > 0 {
    "#"
  } else {
    "?"
  })
}

test "of the ballroom's many sheets, the cat points out and names the one that she means" {
  set_time_limit(120s)
  tab = open_tab("/?room=ballroom")
  take_hints(tab, 14)
  tab.click("Hint")
  expect said(tab)
    == "Pieces never touch, and what I've ringed would touch the one at row 2, column 9 however it lies."
  expect tab.count(css(".light")) == 1 and shown_rings(tab).words().list()[2] == "???????.??"
  expect tab.count(css(".outline")) == 1 and outlined(tab).words().list()[1] == "????????#?"
  expect tab.attribute(css(".paw"), "transform") == "translate(850 150)"
  expect tab.name_of(css("[aria-label*=pointed]"))
    == "row 2, column 9: furniture, pointed out by the hint"
  tab.click("Got it")
  expect tab.count(css(".subject")) == 0
}

test "a sheet that has to grow is outlined whole, and the outline grows with it" {
  tab = open_tab("/?room=nook")
  save_marks(tab, "nook", "..###. ...... .##... .??..# ......")
  tab.click("Hint")
  expect said(tab)
    == "Every piece that could fit the dust sheet at row 3, column 2 covers what I've ringed too."
  expect outlined(tab) == "?????? ?????? ?##??? ?????? ??????"
  tab.press_in(cell(2, 3), "x")
  expect outlined(tab) == "?????? ?????? ?##??? ??#??? ??????"
  expect tab.count(css(".outline path")) == 8
}

test "a hint that's accepted is one step to undo" {
  tab = open_tab("/")
  tab.click("Hint")
  tab.click("Hint")
  tab.click("Mark it for me")
  expect shown_marks(tab) == "????? ????? ????? #...?" and not tab.is_visible("Mark it for me")
  tab.click("Undo")
  expect shown_marks(tab) == "????? ????? ????? ???.?" and tab.is_disabled("Undo")
}

test "a wrong mark is pointed out before anything else" {
  tab = open_tab("/")
  mark(tab, "????? ??#??")
  tab.click("Hint")
  expect said(tab).starts_with("I'd look again at row 2, column 3.")
  tab.click("Erase it")
  expect shown_marks(tab) == "????? ????? ????? ???.?"
}

test "a hint doesn't outlive an undo, or follow the player to another room" {
  tab = open_tab("/")
  mark(tab, ".")
  tab.click("Hint")
  tab.click("Undo")
  expect tab.count(css(".light")) == 0
  tab.click("Hint")
  tab.click("Rooms")
  tab.click("The Den")
  expect tab.count(css(".light")) == 0 and said(tab).starts_with("Seven pieces")
}

test "hints alone lead to the ride" {
  set_time_limit(120s)
  tab = open_tab("/?room=nook")
  while tab.is_visible("Hint") {
    tab.click("Hint")
    tab.click("Mark it for me")
  }

  expect shown_marks(tab) == "..###. ...... .##... .##..# ......" and tab.is_visible("Skip ride")
}

test "the cat objects to marks that are plainly wrong" {
  (marks, words) = each(
    ("????? ????? ????? ??#??", "That can't be right. Ghost A"),
    ("###", "We have no spare furniture"),
    ("##??#", "That looks like all of the furniture, but log A"),
  )

  tab = open_tab("/")
  mark(tab, marks)
  expect said(tab).starts_with(words)
}

test "a step isn't still offered after a wrong mark, and doesn't silence the cat" {
  tab = open_tab("/")
  tab.click("Hint")
  mark(tab, "????? ????? ????? ??#??")
  expect said(tab).starts_with("That can't be right.") and not tab.is_visible("Mark it for me")
}

test "a step goes when a mark that it rests on is erased" {
  tab = open_tab("/?room=boot-room")
  save_marks(tab, "boot-room", "?.??? ..??? ?.... ?.??. #....")
  tab.click("Hint")
  expect said(tab).starts_with("Run 1 of log A has to be 1. No other length fits your marks")

  // If that cell may be furniture, then a length of 0 fits too.
  tab.click(cell(3, 4))
  expect said(tab).starts_with("Oh, is my tail in the way?")
}

test "whatever is marked next, a step is only on offer over right marks that keep its reasons" {
  set_time_limit(120s)
  answer = plan_of(answer_to("boot-room"))
  asked_on = plan_of(each("?.??? ..??? ?.... ?.??. #....", "????? .???? ?.... ????. ????."))
  (tab, key) = (open_tab("/?room=boot-room"), each("f", "x", "delete"))
  for place in answer.cells() {
    save_marks(tab, "boot-room", asked_on.drawing())
    tab.click("Hint")
    expect tab.is_visible("Mark it for me")
    tab.press_in(cell(place.x, place.y), key)
    if tab.is_visible("Mark it for me") {
      marks = plan_of(shown_marks(tab))
      expect is_part_of(asked_on, marks) and is_part_of(marks, answer)
    }
  }
}

fn is_part_of(part: Plan, whole: Plan) -> Bool {
  part.cells().all(place => part.is_undecided(place) or part.at(place) == whole.at(place))
}
