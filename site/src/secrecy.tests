// Until a hint is asked for, the page may go by the clues and the marks alone. So these tests work
// out what it should show from just those, with a ghost of their own, and expect nothing more.
import random
import test_tabs { BrowserTab, css, open_tab, wait }
import ./playing {
  attribute_of, choose_log, letters, middle_of, sample_slugs, save_marks, shown_lengths,
  shown_marks,
}
import ./rules/commentary { objection }
import ./rules/furniture { survey }
import ./rules/geometry { Cell }
import ./rules/ghost { follow }
import ./rules/helpers { answer_to, clues_of, plan_of, room_at }
import ./rules/logbook { Logbook }
import ./rules/plan { Mark, Plan }
import ./rules/puzzle { Clues }
import ./rules/wording { ghost_status, place }

with test_tabs

// Where a ghost ends up, the cell ahead of it, and the outcome and length of each run that it
// began.
data Walk { at: Cell, ahead: Cell, outcomes: List<Text>, lengths: List<Int> }

fn walk(marks: Plan, log: Logbook) -> Walk {
  var at = log.dock.cell, outcomes = List<Text>(), lengths = List<Int>()
  var (dx, dy) = [(0, -1), (1, 0), (0, 1), (-1, 0)][Int(log.dock.heading)]
  for entry in log.entries {
    wanted: Int? = if entry is :readable(distance) { distance } else { none }
    var length = 0
    while wanted != length and marks.is_floor(Cell { x: at.x + dx, y: at.y + dy }) {
      (at, length) = (Cell { x: at.x + dx, y: at.y + dy }, length + 1)
    }

    outcome = match marks.at(Cell { x: at.x + dx, y: at.y + dy }) {
      some(:undecided) => "waiting"
      some(:floor) => "missed_bump"
      else => if wanted is none or wanted == length { "bumped" } else { "bumped_early" }
    }

    outcomes.push(outcome)
    lengths.push(length)
    if outcome != "bumped" { break }
    (dx, dy) = (-dy, dx)
  }

  Walk { at, ahead: Cell { x: at.x + dx, y: at.y + dy }, outcomes, lengths }
}

// Marks most of the room, and gets a few cells wrong. One piece is left unfinished, so that the
// room isn't solved.
fn some_marks(slug: Str, seed: Int) -> Plan {
  answer = plan_of(answer_to(slug))
  var marks = clues_of(slug).givens, rng = random.new(seed)
  (share, slips) = ([0.0, 0.7, 0.95, 0.95][seed % 4], [0.0, 0.3, 0.0, 0.08][seed % 4])
  open_cells = marks.cells().filter(cell => marks.is_undecided(cell))
  left_out = rng.choice(open_cells.filter(cell => answer.is_furniture(cell)))
  for cell in open_cells {
    if cell == left_out or not rng.chance(share) { continue }
    marks.set(
      cell,
      if answer.is_furniture(cell) != rng.chance(slips) { :furniture } else { :floor },
    )
  }

  marks
}

fn expect_room(tab: BrowserTab, clues: Clues, marks: Plan) {
  expect shown_marks(tab) == marks.drawing()
  seen = survey(marks, clues.inventory)
  for cell in marks.cells() {
    lit = css(".darkness.lifted[x='{100 * cell.x}'][y='{100 * cell.y}']")
    expect tab.count(lit) == Int(not marks.is_undecided(cell))
    sheet = ".sheet[transform='{middle_of(cell.x, cell.y)}']"
    is_uncovered = seen.found.any(piece => piece.area.has(cell))
    expect tab.count(css(sheet)) + Int(is_uncovered) == Int(marks.is_furniture(cell))
    expect tab.count(css("{sheet}.misfit")) == Int(seen.misfits.has(cell))
  }

  expect tab.count(css(".piece")) == seen.found.size and tab.count(css(".found")) == seen.found.size
  expect tab.is_visible("{seen.found.size} of {clues.inventory.size} found")

  // Nothing else is in the picture, but the patterns, boards, moonlight, grid and group of sheets.
  pins = marks.cells().count(cell => clues.givens.is_furniture(cell))
  expect tab.count(css(".still > *"))
    == 5 + marks.cells().size + seen.found.size + pins + clues.logs.size

  // And nothing moves but each ghost and its letter.
  expect tab.count(css(".moving > *")) == 2 * clues.logs.size
}

fn expect_ghost(tab: BrowserTab, index: Int, log: Logbook, marks: Plan) {
  Walk { at, ahead, outcomes, lengths } = walk(marks, log)
  ghost = ".ghost.log-{index}"
  spot = "{100 * at.x + 50},{100 * at.y + 50}"
  expect attribute_of(tab, "{ghost} .figure", "transform") == "translate({spot})"
  expect attribute_of(tab, ".ghost-letter.log-{index}", "transform")
    .starts_with("translate({spot}) ")
  expect attribute_of(tab, "{ghost} .trail", "points").ends_with(" {spot}")

  last = outcomes[outcomes.size - 1]
  expect tab.count(css("{ghost} .clash")) == Int(last == "missed_bump" or last == "bumped_early")
  expect tab.count(css("{ghost} .question[transform='{middle_of(ahead.x, ahead.y)}']"))
    == Int(last == "waiting" and index == 0)

  for run, entry in log.entries {
    selector = ".strip.log-{index} .entry:nth-child({run + 2})"
    expect tab.attribute(css(selector), "data-outcome") == outcomes.get(run)
    number = match entry {
      :readable(distance) => "{distance}"
      :hidden => if outcomes.get(run) == "bumped" { "{lengths[run]}" } else { "" }
    }

    expect tab.texts(css(selector)).join("") == number
    expect tab.count(css("{selector} .tail")) == Int(entry == :hidden)
  }
}

fn expect_lengths(tab: BrowserTab, log: Logbook, marks: Plan) {
  Walk { at, ahead, outcomes, lengths } = walk(marks, log)
  run = outcomes.size - 1
  var listed = List<Text>()
  if outcomes[run] == "waiting" and log.entries[run] == :hidden {
    line = List.filled_by(11, i => marks.at(Cell {
      x: ahead.x + i * (ahead.x - at.x),
      y: ahead.y + i * (ahead.y - at.y),
    }))

    for more, past in line {
      is_clear = line[..more].all(mark => mark is some(:floor | :undecided))
      if is_clear and past != some(:floor) { listed.push("{lengths[run] + more}") }
    }
  }

  expect shown_lengths(tab) == listed.join(" ")
}

fn expect_labels(tab: BrowserTab, clues: Clues, marks: Plan) {
  (walks, misfits) =
    (clues.logs.map(log => walk(marks, log)), survey(marks, clues.inventory).misfits)
  for cell in marks.cells() {
    var label = match clues.logs.find_where(log => log.dock.cell == cell) {
      some(log) => "dock {letters[log]}"
      none if clues.givens.is_furniture(cell) => "given furniture"
      none => "{marks.at(cell)?.name else "wall"}"
    }

    if misfits.has(cell) { label += ", crossed out" }
    var here = List<Text>()
    for log, walked in walks {
      if walked.at == cell { here.push(letters[log]) }
    }

    if here.pop() is some(last) {
      label += if here.is_empty() {
        ", ghost {last}"
      } else {
        ", ghosts {here.join(", ")} and {last}"
      }
    }

    expect tab.name_of(css("#cell-{cell.x}-{cell.y}")) == "{place(cell)}: {label}"
  }

  for index, log in clues.logs {
    var runs = List<Text>()
    for run, entry in log.entries {
      heading = ["up", "right", "down", "left"][(Int(log.dock.heading) + run) % 4]
      runs.push(match entry {
        :readable(distance) => "{heading} {distance}"
        :hidden if walks[index].outcomes.get(run) == "bumped" =>
          "{heading} hidden ({walks[index].lengths[run]} by your marks)"
        :hidden => "{heading} hidden"
      })
    }

    expect tab.name_of(css(".strip.log-{index}"))
      == "Log {letters[index]}, from {place(log.dock.cell)}: {runs.join(", ")}"
  }

  expect tab.texts(css(".rings")).join("") == ""
}

test "whether the marks are right or wrong, the page shows and speaks only what they and the clues say" {
  set_time_limit(120s)
  seed = each(0..4 * sample_slugs.size)
  slug = sample_slugs[seed / 4]
  (clues, marks) = (clues_of(slug), some_marks(slug, seed))
  tab = open_tab("/?room={slug}")
  tab.set_frame_rate(10)
  save_marks(tab, slug, marks.drawing())
  wait(5s)

  expect_room(tab, clues, marks)
  expect_labels(tab, clues, marks)
  for index, log in clues.logs { expect_ghost(tab, index, log, marks) }
  expect tab.texts(css(".bubble")) == [objection(clues, marks) else room_at(slug).greeting()]
  status = ghost_status(0, clues.logs[0], follow(marks, clues.logs[0]))
  expect tab.texts(css(".ghost-status"))
    == ["{status} It's at {place(walk(marks, clues.logs[0]).at)}."]

  for index, log in clues.logs {
    choose_log(tab, letters[index])
    expect_lengths(tab, log, marks)
  }
}

test "a wrong mark that no ghost has reached looks and reads just like a right one" {
  set_time_limit(120s)
  clues = clues_of("gallery")
  (tab, reached) =
    (open_tab("/?room=gallery"), clues.logs.map(log => walk(clues.givens, log).ahead))
  mark = each(Mark.floor, Mark.furniture)
  var looks = Set<(Text, Int)>()
  for cell in clues.givens.cells() {
    if reached.has(cell) or not clues.givens.is_undecided(cell) { continue }
    var marks = copy clues.givens
    marks.set(cell, mark)
    save_marks(tab, "gallery", marks.drawing())
    expect tab.name_of(css("#cell-{cell.x}-{cell.y}")) == "{place(cell)}: {mark.name}"
    looks.add((tab.screen(), tab.count(css("body *"))))
  }

  expect looks.size == 1
}

test "on its way, a ghost is over marked floor at every frame" {
  set_time_limit(120s)
  marks = some_marks("sunroom", each(2, 3))
  tab = open_tab("/?room=sunroom")
  tab.set_frame_rate(30)
  save_marks(tab, "sunroom", marks.drawing())
  always(() => [0, 1, 2].all(log => marks.is_floor(cell_under_ghost(tab, log))), () => wait(3s))
}

fn cell_under_ghost(tab: BrowserTab, log: Int) -> Cell {
  transform =
    tab.attribute(css(".ghost.log-{log} .figure"), "transform") else panic("it has no place")
  numbers = transform
    .replace("translate(", "")
    .replace(")", "")
    .split(',')
    .list()
    .map(number => number.to_int() else panic("that isn't a number"))
  Cell { x: numbers[0].floor_div(100), y: numbers[1].floor_div(100) }
}
