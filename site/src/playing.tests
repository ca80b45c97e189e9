// Helpers that play the page as a person would.
import test_tabs { BrowserTab, css }

pub fn cell(x: Int, y: Int) -> Text { css("#cell-{x}-{y}") }

// Reads the room back from its cells' labels, as a plan's drawing.
pub fn shown_marks(tab: BrowserTab) -> Text {
  rows = tab.count(css("[role=row]"))
  columns = tab.count(css("[role=gridcell]")) / rows
  List.filled_by(rows, y => List.filled_by(columns, x => symbol_at(tab, x, y)).join("")).join(" ")
}

fn symbol_at(tab: BrowserTab, x: Int, y: Int) -> Text {
  label = tab.name_of(cell(x, y))
  if label.ends_with("undecided") { "?" } else if label.ends_with("furniture") { "#" } else { "." }
}

// Clicks each cell that the drawing has as floor, and then each that it has as furniture.
pub fn mark(tab: BrowserTab, drawing: Str) {
  for (symbol, brush) in [(u8('.'), "Floor"), (u8('#'), "Furniture")] {
    tab.click(brush)
    for y, row in drawing.words().list() {
      for x, found in row.bytes {
        if found == symbol { tab.click(cell(x, y)) }
      }
    }
  }
}

pub fn solve_hallway(tab: BrowserTab) { mark(tab, "????? ????? #???? #???#") }
