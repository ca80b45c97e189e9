// What a 390×780 phone shows with no scrolling.
import test_tabs { BoundingBox, BrowserTab, css, wait }
import ./playing {
  cell, encloses, open_trials, phone, sample_slugs, save_marks, shown_lengths, take_hints,
}
import ./rules/commentary { explanation }
import ./rules/helpers { answer_to, clues_of, room_at }
import ./rules/hints { hint_for }
import ./rules/worksheet { Worksheet }

with test_tabs

fn room_box(tab: BrowserTab) -> BoundingBox { tab.bounding_box(css(".walls")) }

// The page hasn't scrolled, and all of these are on the screen with the whole room and its tools.
// None covers another, and the box round the cat and the logs cuts none off.
fn expect_in_sight(tab: BrowserTab, selector: Str) {
  expect tab.bounding_box(css("header")).y == 0.0
  boxes = tab.bounding_boxes(css(".walls, .toolbar, {selector}"))
  for at, box in boxes {
    expect encloses(BoundingBox { x: 0.0, y: 0.0, width: 390.0, height: 780.0 }, box)
    expect not boxes[..at].any(other => other.overlaps(box))
  }

  notes = tab.bounding_box(css(".notes"))
  expect tab.bounding_boxes(css(".bubble, .strip")).all(box => encloses(notes, box))
}

test "the largest room fits a small phone, with its tools in one row" {
  tab = phone.resized(360, 700).open("ballroom", has_motion: true)
  expect not tab.overflows_horizontally(css("html"))
  expect (tab.bounding_box("Hint").y - tab.bounding_box("Floor").y).abs() < 10.0
  expect tab.bounding_box(cell(9, 8)).width > 32.0
}

test "a hint about log D can be read with that log and the whole ballroom" {
  set_time_limit(120s)
  tab = phone.open("ballroom")
  before = room_box(tab)
  take_hints(tab, 8)
  tab.click("Hint")
  expect tab.has_text(css(".bubble p"), "Run 1 of log D")
  expect_in_sight(tab, ".bubble p, .answers button, .strip.log-3")
  expect room_box(tab) == before
}

test "an objection is seen as it's raised, and one tap shows all nine pieces" {
  set_time_limit(120s)
  tab = phone.open("ballroom")
  before = room_box(tab)
  tab.tap("Furniture")
  tab.tap(cell(4, 4))
  expect tab.has_text(css(".bubble p"), "Ghost A is at odds")
  expect_in_sight(tab, ".bubble, .strip, .ghost-status")
  expect room_box(tab) == before

  tab.tap("Inventory")
  expect tab.count(css(".desk li")) == 9
  expect_in_sight(tab, ".desk li, .bubble")
  expect room_box(tab) == before

  tab.tap("Inventory")
  expect_in_sight(tab, ".bubble, .strip, .ghost-status")
}

// Finds the marks that get a room's longest hint about a log, or its longest other hint.
fn before_longest_hint(slug: Str, is_about_log: Bool) -> Text? {
  puzzle = room_at(slug).puzzle()
  var worksheet = Worksheet(puzzle.clues.givens), found = List<(Size, Text)>()
  while not puzzle.clues.are_met_by(worksheet.marks) {
    hint = hint_for(puzzle, worksheet, 0) else panic("it has no hint")
    if (hint.log() is not none) == is_about_log {
      found.push((explanation(hint).size, worksheet.marks.drawing()))
    }

    hint.apply(edit worksheet)
  }

  found.max()?.1
}

test "in every room, the longest hints, an objection and the inventory are all in sight" {
  set_time_limit(5m)

  // grand-477 has a hint that lists all ten lengths, and no hint about a log can be longer.
  slugs = sample_slugs + ["grand-477", "2027-09-28"]
  slug = slugs[each(0..slugs.size)]
  tab = phone.open(slug)
  before = room_box(tab)
  expect_in_sight(tab, ".bubble, .strip, .ghost-status")
  tab.click("Inventory")
  expect_in_sight(tab, ".desk li")

  save_marks(tab, slug, clues_of(slug).givens.drawing().replace("?", "#"))
  expect tab.count(css(".mood-cross")) == 1
  expect_in_sight(tab, ".desk li, .bubble")

  // The inventory stays up for a hint about the furniture, and gives way for one about a log.
  if before_longest_hint(slug, false) is some(marks) {
    save_marks(tab, slug, marks)
    tab.click("Hint")
    expect_in_sight(tab, ".desk li, .bubble p, .answers button")
  }

  save_marks(tab, slug, before_longest_hint(slug, true) else panic("no hint is about a log"))
  tab.click("Hint")
  expect_in_sight(tab, ".bubble p, .answers button, .strip")
  expect room_box(tab) == before
}

test "even at the foot of the page, the room keeps still whatever the cat says, and as trials come and go" {
  set_time_limit(120s)
  (slug, height) = each(("hallway", 600), ("ballroom", 780))
  tab = phone.open(slug)
  tab.resize(390, height)
  tab.scroll_by(css(".toolbar"), 0.0, 2000.0)
  expect tab.bounding_box(css("header")).y < -50.0
  before = room_box(tab)
  for marks in [
    clues_of(slug).givens.drawing().replace("?", "#"),
    clues_of(slug).givens.drawing(),
  ] {
    save_marks(tab, slug, marks)
    expect room_box(tab) == before
    tab.press("h")
    expect tab.is_visible("Got it") and room_box(tab) == before
  }

  for key in ["t", "t", "h", "d", "k", "t"] {
    tab.press(key)
    expect room_box(tab) == before
  }

  save_marks(tab, slug, answer_to(slug))
  expect tab.is_visible("Next room") and room_box(tab) == before
}

test "it keeps still as trials come and go with the inventory raised, too" {
  set_time_limit(120s)
  tab = phone.open("ballroom")
  tab.tap("Inventory")
  tab.scroll_by(css(".toolbar"), 0.0, 2000.0)
  expect tab.bounding_box(css("header")).y < -50.0
  before = room_box(tab)
  for (key, trials) in [("t", 1), ("d", 0)] {
    tab.press(key)
    expect open_trials(tab).size == trials and room_box(tab) == before
  }
}

test "a wide window shows the inventory anyway, and has no button for it" {
  tab = phone.open("ballroom")
  expect tab.is_visible("Inventory")
  tab.resize(1280, 800)
  expect not tab.is_visible("Inventory")
  expect tab.bounding_boxes(css(".desk li")).all(box => box.y + box.height <= 800.0)
}

// The trials, the cat, every log and every length are in sight, and each button is big enough to
// tap.
fn expect_pencil_tools_in_sight(tab: BrowserTab) {
  expect_in_sight(tab, ".trials li, .endings button, .bubble, .strip, .length")
  notes = tab.bounding_box(css(".notes"))
  expect tab.bounding_boxes(css(".strip, .length")).all(box => encloses(notes, box))
  expect tab.bounding_boxes(css(".strip, .endings button, .length button"))
    .all(box => min(box.width, box.height) >= 24.0)
}

test "two lengths are tried in the ballroom, with the lengths and the endings always in sight" {
  set_time_limit(240s)
  tab = phone.open("ballroom")
  before = room_box(tab)
  take_hints(tab, 14)
  (a, c, e) = (css(".strip.log-0"), css(".strip.log-2"), css(".strip.log-4"))
  steps: List<(Text, Text, Int)> = [
    (c, "0 1 6", 0),
    (e, "0 2 3 4 5", 0),
    (a, "3 4 5 6 7", 0),
    ("Try 7", "", 1),
    (e, "0 2 4 5", 1),
    ("Try 2", "", 2),
    ("Erase", "", 2),
    (cell(4, 1), "", 2),
    (e, "", 2),
    ("Rule it out", "0 (2) 4 5", 1),
    ("Drop", "0 2 3 4 5", 0),
  ]

  for (target, lengths, trials) in steps {
    wait(600ms)
    tab.tap(target)
    expect shown_lengths(tab) == lengths and open_trials(tab).size == trials
    expect tab.count(css(".endings button")) == if trials > 0 { 3 } else { 0 }
    expect_pencil_tools_in_sight(tab)
    expect room_box(tab) == before
    if target == cell(4, 1) { tab.reload() }
  }
}

test "in every room, each log's lengths are in sight with two trials, and the endings with the inventory" {
  set_time_limit(5m)
  slugs = sample_slugs + ["grand-477"]
  slug = slugs[each(0..slugs.size)]
  tab = phone.open(slug)
  before = room_box(tab)
  var most_lengths = 0
  for keys in ["", "t t"] {
    for key in keys.words() { tab.press(key) }
    for _ in clues_of(slug).logs {
      tab.press("l")
      expect_pencil_tools_in_sight(tab)
      most_lengths = max(most_lengths, tab.count(css(".length")))
    }
  }

  // No run can have more.
  if slug == "grand-477" { expect most_lengths == 10 }
  tab.tap("Inventory")
  expect_in_sight(tab, ".trials li, .endings button, .desk li, .bubble")
  expect open_trials(tab).size == 2 and room_box(tab) == before
}

fn ask_in_two_trials(tab: BrowserTab) {
  for key in ["t", "t", "h"] { tab.press(key) }
  expect open_trials(tab).size == 2 and tab.is_visible("Got it")
}

test "in every room, a hint in two trials is in sight, and only a long one hides any lengths" {
  set_time_limit(5m)
  slugs = sample_slugs + ["grand-477", "2027-09-28"]
  slug = slugs[each(0..slugs.size)]
  tab = phone.open(slug)
  before = room_box(tab)
  hint_and_trials = ".trials li, .endings button, .bubble p, .answers button"

  // The first hint is a short one.
  ask_in_two_trials(tab)
  for _ in clues_of(slug).logs {
    tab.press("l")
    expect_pencil_tools_in_sight(tab)
    expect tab.bounding_boxes(css(".answers button")).all(box => box.height >= 24.0)
  }

  // The cat says most of a locked mistake, which these marks have.
  all_shaded = clues_of(slug).givens.drawing().replace("?", "#")
  tab.click("Inventory")
  for marks in [some(all_shaded), before_longest_hint(slug, false)].filter_map(found => found) {
    save_marks(tab, slug, marks)
    ask_in_two_trials(tab)
    expect_in_sight(tab, "{hint_and_trials}, .desk li")
  }

  save_marks(tab, slug, before_longest_hint(slug, true) else panic("no hint is about a log"))
  ask_in_two_trials(tab)
  expect_in_sight(tab, "{hint_and_trials}, .strip")
  expect room_box(tab) == before
  tab.tap("Got it")
  expect_pencil_tools_in_sight(tab)
}
