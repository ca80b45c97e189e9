import test_tabs { BrowserTab, css, open_tab, wait }
import ../playing { cell, letters, mark, save_marks, solve_hallway, take_hints }

with test_tabs

fn ghost_place(tab: BrowserTab) -> Text? { tab.attribute(css(".chosen .figure"), "transform") }

fn status(tab: BrowserTab) -> Text { tab.texts(css(".ghost-status")).join("") }

test "the ghost waits at the first undecided cell, though the log says what's there" {
  tab = open_tab("/")
  expect ghost_place(tab) == "translate(350,350)"
  expect status(tab) == "Ghost A is heading left, with 2 cells to go. It's at row 4, column 4."

  mark(tab, "????? ????? ?.??? ?..??")
  wait(1s)
  expect ghost_place(tab) == "translate(150,350)"
  expect tab.attribute(css(".question"), "transform") == "translate(50 350)"
  expect tab.texts(css(".count")) == ["1", "2"] and tab.count(css(".sheet")) == 0
  expect status(tab)
    == "Ghost A is heading left, and needs something to bump. It's at row 4, column 2."

  mark(tab, "????? ????? ????? #????")
  wait(1s)
  expect tab.attribute(css(".trail"), "points") == "350,350 150,350 150,350 150,250 150,250"
  expect status(tab) == "Ghost A is heading up, with 2 cells to go. It's at row 3, column 2."
  expect tab.attribute(css(".figure > g"), "transform") == "rotate(270)"
  expect tab.texts(css("[data-outcome=bumped]")) == ["2"]
  expect tab.texts(css("[data-outcome=waiting]")) == ["3"]
}

test "when a mark is taken back, the ghost is off that cell at once" {
  tab = open_tab("/")
  mark(tab, "?.??? ?.??? ?.??? #..??")
  wait(1s)
  expect ghost_place(tab) == "translate(150,50)"
  tab.click("Erase")
  tab.click(cell(2, 3))
  expect ghost_place(tab) == "translate(350,350)"
}

test "a bump that comes too soon, or not at all, is pointed out" {
  tab = open_tab("/")
  mark(tab, "????? ????? ????? ?#.??")
  wait(1s)
  expect status(tab) == "Ghost A bumped after 1 cell, but its log says 2. It's at row 4, column 3."
  expect tab.attribute(css(".clash"), "transform")
    == "translate(250 350) rotate(180) translate(50 0)"

  mark(tab, "????? ????? ????? ..???")
  wait(1s)
  expect status(tab)
    == "Ghost A should bump after 2 cells, but there's floor ahead. It's at row 4, column 2."
  expect ghost_place(tab) == "translate(150,350)"
    and tab.texts(css("[data-outcome=missed_bump]")) == ["2"]

  tab.click("Erase")
  tab.click(cell(0, 3))
  wait(1s)
  expect tab.count(css(".clash")) == 0
}

test "for someone who prefers less motion, the ghost is simply there" {
  tab = open_tab("/")
  tab.set_reduced_motion(true)
  mark(tab, "?.??? ?.??? ?.??? #..??")
  expect ghost_place(tab) == "translate(150,50)"
}

test "each ghost follows its own log over the same marks, and a click on a dock chooses it" {
  tab = open_tab("/?room=boot-room")
  mark(tab, "....# ???.? ??... ????.")
  wait(2s)
  expect tab.attribute(css(".ghost.log-0 .figure"), "transform") == "translate(350,250)"
  expect tab.attribute(css(".ghost.log-1 .figure"), "transform") == "translate(450,350)"
  expect status(tab)
    == "Ghost A is heading down, and needs something to bump. It's at row 3, column 4."
  tab.click(cell(1, 2))
  expect status(tab) == "Ghost B is heading down, with 1 cell to go. It's at row 4, column 5."
  expect tab.attribute(css(".question"), "transform") == "translate(450 450)"
}

test "a log is ticked when its ghost gets to the end, and not a run sooner" {
  tab = open_tab("/")
  mark(tab, "?.... ?.??. ?.... #..?#")
  expect tab.count(css(".letter svg")) == 0
  mark(tab, "#???? ????? #????")
  expect tab.count(css(".letter svg")) == 1
    and status(tab) == "Ghost A has reached the end of its log. It's at row 3, column 2."
}

test "a screen reader is told of ghosts that share a cell, and of the numbers beside the tails" {
  set_time_limit(120s)
  tab = open_tab("/?room=ballroom")
  take_hints(tab, 14)
  expect tab.name_of(cell(7, 3)) == "row 4, column 8: floor, ghosts B and D"
  expect tab.name_of(css(".strip.log-3"))
    == "Log D, from row 8, column 9: right hidden (1 by your marks), down 0, left 1, up hidden (5 by your marks), right hidden (1 by your marks), down 1, left hidden, up 3"
}

test "a solved room has no ghosts to speak of" {
  tab = open_tab("/")
  expect tab.count(css("[aria-label*=ghost]")) == 1
  solve_hallway(tab)
  expect tab.count(css("[aria-label*=ghost]")) == 0
}

// Whichever log is chosen, its ghost is in front, and each letter is clear of the others.
fn expect_readable(tab: BrowserTab, logs: [Int], x: Int, y: Int) {
  for chosen in 0..5 {
    tab.click(css(".strip.log-{chosen}"))
    expect tab.count(css(".ghost.log-{chosen} ~ .ghost")) == 0
    expect tab.count(css(".ghost-letter ~ :not(.ghost-letter)")) == 0
    square = tab.bounding_box(cell(x, y))
    discs = logs.map(log => tab.bounding_box(css(".ghost-letter.log-{log} .tag")))
    for at, disc in discs {
      expect tab.texts(css(".ghost-letter.log-{logs[at]}")) == [letters[logs[at]]]
      expect square.x <= disc.x <= square.x + square.width - disc.width
      expect square.y <= disc.y <= square.y + square.height - disc.height

      // They may touch, to within half a pixel.
      expect discs[..at].all(
        other => max((other.x - disc.x).abs(), (other.y - disc.y).abs()) > disc.width - 0.5
      )
    }
  }
}

test "two ghosts on one cell don't hide each other's letters" {
  set_time_limit(120s)
  tab = open_tab("/?room=ballroom")
  tab.set_reduced_motion(true)
  take_hints(tab, 14)
  expect_readable(tab, [1, 3], 7, 3)
}

test "nor do all five" {
  set_time_limit(120s)
  tab = open_tab("/?room=grand-86")
  tab.set_reduced_motion(true)
  save_marks(
    tab,
    "grand-86",
    "#...?.#### #......... ...##..### ...##..... .......##. #....#.##. .....#.##. .#...#.... .#........",
  )
  expect tab.name_of(cell(3, 0)) == "row 1, column 4: floor, ghosts A, B, C, D and E"
  expect_readable(tab, [0, 1, 2, 3, 4], 3, 0)
}
