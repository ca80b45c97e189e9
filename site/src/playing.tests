// Helpers that play the page as a person would.
import test_tabs { BoundingBox, BrowserTab, css, open_blank_tab, open_tab }

pub type Pointer = mouse | finger
pub data Device { pointer: Pointer, width: Int, height: Int }

pub const desktop = Device { pointer: :mouse, width: 1280, height: 800 }
pub const phone = Device { pointer: :finger, width: 390, height: 780 }

pub fn Device.resized(self, width: Int, height: Int) -> Device { Device { ..self, width, height } }

// Motion is reduced unless it's asked for, so that whatever is measured has come to rest.
pub fn Device.open(self, slug: Str, has_motion: Bool = false) -> BrowserTab {
  tab = open_blank_tab()
  if @pointer == :finger { tab.add_touch_screen() }
  tab.set_reduced_motion(not has_motion)
  tab.resize(@width, @height)
  tab.visit("/?room={slug}")
  tab
}

pub const blank_hallway = "????? ????? ????? ???.?"

pub fn cell(x: Int, y: Int) -> Text { css("#cell-{x}-{y}") }

// Reads the room back from its cells' labels, as a plan's drawing.
pub fn shown_marks(tab: BrowserTab) -> Text { drawn(tab, (x, y) => symbol_at(tab, x, y)) }

pub fn drawn(tab: BrowserTab, symbol: fn(Int, Int) -> Text) -> Text {
  rows = tab.count(css("[role=row]"))
  columns = tab.count(css("[role=gridcell]")) / rows
  List.filled_by(rows, y => List.filled_by(columns, x => symbol(x, y)).join("")).join(" ")
}

fn symbol_at(tab: BrowserTab, x: Int, y: Int) -> Text {
  // The mark comes straight after the place, and the rest of the label may name another.
  whole = tab.name_of(cell(x, y))
  (_, some(rest)) = whole.cut(':') else panic("that isn't a cell's label")
  (label, _) = rest.cut(',')
  if label.ends_with("undecided") { "?" } else if label.ends_with("furniture") { "#" } else { "." }
}

// Draws the number of the trial whose pencil is on each cell. The picture and the label must agree.
pub fn shown_pencil(tab: BrowserTab) -> Text {
  var count = 0
  drawing = drawn(tab, (x, y) => {
    (_, some(rest)) = tab.name_of(cell(x, y)).cut_text(", trial ") else return "-"
    expect tab.count(css(".still [transform='{middle_of(x, y)}'] .pencil-{rest[..1]}")) == 1
    count += 1
    rest[..1]
  })

  expect tab.count(css(".still .pencil")) == count
  drawing
}

// Draws the room with the sign that's in each ring, where x is the eraser and ? is no ring. A
// screen reader has to be told the same, both on the cells and as the hint appears.
pub fn shown_rings(tab: BrowserTab) -> Text {
  signs = drawn_rings(tab)
  expect labeled_rings(tab) == signs and announced_rings(tab) == signs
  signs
}

const wants: List<(Text, Text)> = [
  ("mark as floor", "."), ("mark as furniture", "#"), ("erase the mistake", "x"),
]

fn labeled_rings(tab: BrowserTab) -> Text {
  drawn(tab, (x, y) => {
    label = tab.name_of(cell(x, y))
    wants.first_where(((words, _)) => label.ends_with(", hint: {words}"))?.1 else "?"
  })
}

fn announced_rings(tab: BrowserTab) -> Text {
  announced = tab.texts(css(".rings[role=status]")).join("")
  sentences = announced.split('.').list().map(sentence => "{sentence.trim()};")
  drawn(tab, (x, y) => {
    sentence = sentences.first_where(words => words.contains(" row {y + 1}, column {x + 1};"))
      else return "?"
    wants.first_where(((words, _)) => sentence.starts_with("Ringed to {words}: "))?.1 else "?"
  })
}

pub fn drawn_rings(tab: BrowserTab) -> Text {
  drawn(tab, (x, y) => {
    ring = ".light[transform='{middle_of(x, y)}']"
    ".".repeat(tab.count(css("{ring} .boards")))
      + "#".repeat(tab.count(css("{ring} .armchair")))
      + "x".repeat(tab.count(css("{ring} .eraser")))
      + "?".repeat(1 - tab.count(css(ring)))
  })
}

pub fn open_trials(tab: BrowserTab) -> List<Text> { tab.texts(css(".trials li")) }

pub fn choose_log(tab: BrowserTab, letter: Str) { tab.click(css(".strip .letter", text: letter)) }

// Reads the listed lengths back as "0 (1) 2", where 1 is crossed out.
pub fn shown_lengths(tab: BrowserTab) -> Text {
  crossed_out = tab.texts(css(".length.crossed-out b"))
  tab.texts(css(".length b"))
    .map(length => if crossed_out.has(length) { "({length})" } else { length })
    .join(" ")
}

pub fn cat_says(tab: BrowserTab) -> Text { tab.texts(css(".bubble [role=status]")).join("") }

// Clicks each cell that the drawing has as floor, and then each that it has as furniture.
pub fn mark(tab: BrowserTab, drawing: Str) {
  for (symbol, brush) in [(u8('.'), "Floor"), (u8('#'), "Furniture")] {
    tab.click(brush)
    for y, row in drawing.words().list() {
      for x, found in row.bytes {
        if found == symbol { tab.click(cell(x, y)) }
      }
    }
  }
}

// Holds a key down through five repeats.
pub fn hold(tab: BrowserTab, key: Str) {
  tab.key_down(key)
  for _ in 0..5 { tab.key_repeat(key) }
  tab.key_up(key)
}

pub fn solve_hallway(tab: BrowserTab) { mark(tab, "????? ????? #???? #???#") }

// Asks for a hint and accepts it, this many times.
pub fn take_hints(tab: BrowserTab, count: Int) {
  for _ in 0..count {
    tab.click("Hint")
    tab.click("Mark it for me")
  }
}

// Opens the hallway, with one cell of its loveseat in each of two trials.
pub fn open_two_trials() -> BrowserTab {
  tab = open_tab("/")
  tab.click("Try")
  mark(tab, "????? ????? #")
  tab.click("Try")
  mark(tab, "????? ????? ????? #")
  tab
}

pub fn expect_two_trials(tab: BrowserTab) {
  expect open_trials(tab) == ["Trial 1", "Trial 2"]
  expect shown_marks(tab) == "????? ????? #???? #??.?"
  expect shown_pencil(tab) == "----- ----- 1---- 2----"
}

// This is typed apart from the page's own, since old saves are lost if that ever changes.
pub const save_key = "cats-cleaning-log"

pub fn saved(tab: BrowserTab) -> Text? { tab.stored(:local, save_key) }

// Gives the page these marks for a room, as though another tab had saved them.
pub fn save_marks(tab: BrowserTab, slug: Str, drawing: Str) {
  tab.store(:local, save_key, "\{\"marks\":\{\"{slug}\":\"{drawing}\"}}")
}

// The whole house, a daily room and a surprise of each size.
pub const sample_slugs: List<Text> = [
  "hallway", "boot-room", "nook", "study", "kitchen", "sunroom", "gallery", "dining-room", "den",
  "library", "attic", "ballroom", "2027-01-08", "cozy-1", "roomy-1", "grand-1",
]

pub const letters: List<Text> = ["A", "B", "C", "D", "E"]

// Reads an attribute of just one element, which has to have it.
pub fn attribute_of(tab: BrowserTab, selector: Str, name: Str) -> Text {
  expect tab.count(css(selector)) == 1
  tab.attribute(css(selector), name) else panic("{selector} has no {name}")
}

pub fn middle_of(x: Int, y: Int) -> Text { "translate({100 * x + 50} {100 * y + 50})" }

pub fn encloses(outer: BoundingBox, inner: BoundingBox) -> Bool {
  outer.x <= inner.x <= outer.x + outer.width - inner.width
    and outer.y <= inner.y <= outer.y + outer.height - inner.height
}
