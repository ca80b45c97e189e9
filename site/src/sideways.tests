// What a phone shows when it's held sideways.
import test_tabs { BoundingBox, BrowserTab, css, wait }
import ./playing { cell, encloses, open_trials, phone, sample_slugs, solve_hallway }
import ./rules/helpers { clues_of }

with test_tabs

// The whole room and its tools are on the screen, clear of each other and of the part that scrolls.
fn expect_in_place(tab: BrowserTab, width: Int, height: Int) {
  screen = BoundingBox { x: 0.0, y: 0.0, width: F64(width), height: F64(height) }
  boxes = tab.bounding_boxes(
    css(".walls, h2, header button, .toolbar button, .trials li, .endings button, .desk")
  )

  for at, box in boxes {
    expect encloses(screen, box) and not boxes[..at].any(other => other.overlaps(box))
  }

  expect not tab.overflows_horizontally(css("html, .desk"))
}

// Scrolls beside the room until each thing there has been seen whole, and the room mustn't move.
fn expect_all_in_reach(tab: BrowserTab) {
  things = css(".bubble p, .answers button, .strip, .length, .desk li")
  (room, desk) = (tab.bounding_box(css(".walls")), tab.bounding_box(css(".desk")))
  var seen = Set<Int>()
  for _ in 0..8 {
    boxes = tab.bounding_boxes(things)
    for at, box in boxes {
      if encloses(desk, box) { seen.add(at) }
    }

    if seen.size == boxes.size { return }
    tab.scroll_by(css(".desk"), 0.0, desk.height / 2.0)
    expect tab.bounding_box(css(".walls")) == room
  }

  panic("something beside the room can't be scrolled to")
}

fn expect_playable(slug: Str, width: Int, height: Int) {
  tab = phone.resized(width, height).open(slug)
  room = tab.bounding_box(css(".walls"))
  expect_in_place(tab, width, height)
  cells = tab.bounding_boxes(css("[role=gridcell]"))
  expect cells.size == clues_of(slug).givens.cells().size
  expect cells.all(box => encloses(room, box) and box.width >= 24.0)
  expect tab.bounding_boxes(css(".segmented button, [aria-label=Undo]")).size == 4
  expect (tab.bounding_box("Hint").y - tab.bounding_box("Floor").y).abs() < 10.0
  for key in ["t", "t", "h"] { tab.press(key) }
  expect open_trials(tab).size == 2 and tab.is_visible("Mark it for me")
  expect_all_in_reach(tab)
  expect_in_place(tab, width, height)
  expect tab.bounding_box(css(".walls")) == room
}

test "every room stays in sight with its tools, and the rest can be scrolled to beside it" {
  set_time_limit(120s)
  expect_playable(sample_slugs[each(0..sample_slugs.size)], 844, each(390, 340))
}

test "so does the largest, on smaller and larger phones" {
  set_time_limit(120s)
  (width, height) = each((640, 300), (667, 375), (740, 360), (932, 430))
  expect_playable("ballroom", width, height)
}

test "two lengths on trial fit beside the room, and so do a solved room's buttons" {
  set_time_limit(120s)
  (width, height) = each((640, 300), (844, 340), (932, 430))
  tab = phone.resized(width, height).open("ballroom")
  for log in [3, 4] {
    tab.click(css(".strip.log-{log}"))
    tab.click(css(".length:first-child .try"))
    wait(1s)
  }

  expect open_trials(tab).size == 2 and tab.is_visible("Rule it out")
  expect_in_place(tab, width, height)
  tab.visit("/?room=hallway")
  solve_hallway(tab)
  expect tab.is_visible("Next room")
  expect_in_place(tab, width, height)
}

test "the cat scrolls back into sight for a hint, a locked mark or another room" {
  set_time_limit(120s)
  tab = phone.resized(844, 340).open("ballroom")
  tab.tap(cell(0, 0))
  tab.tap("Try")
  tab.scroll_by(css(".desk"), 0.0, 2000.0)
  (desk, words) = (css(".desk"), css(".bubble p"))
  expect not tab.bounding_box(desk).overlaps(tab.bounding_box(words))
  match each(0..3) {
    0 => tab.tap("Hint")
    1 => tab.tap(cell(0, 0))
    else => for target in ["Rooms", "The Attic"] { tab.click(target) }
  }

  expect encloses(tab.bounding_box(desk), tab.bounding_box(words))
}
