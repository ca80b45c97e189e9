// The words for things, so that the screen and a screen reader use the same ones.
import ./geometry { Cell, Heading }
import ./logbook { Logbook }
import ./plan { Plan }
import ./puzzle { Clues }

pub fn log_letter(log: Size) -> Str { "ABCDEFGH"[log..log + 1] }

pub table direction(heading: Heading) -> Str {
  :north => "up"
  :east  => "right"
  :south => "down"
  :west  => "left"
}

pub fn place(cell: Cell) -> Text { "row {cell.y + 1}, column {cell.x + 1}" }

pub fn log_aloud(index: Size, log: Logbook) -> Text {
  runs = log.headed_entries().map(((heading, entry)) => match entry {
    :readable(distance) => "{direction(heading)} {distance}"
    :hidden => "{direction(heading)} hidden"
  })

  "Log {log_letter(index)}, from {place(log.dock.cell)}: {runs.join(", ")}"
}

pub fn cell_aloud(clues: Clues, marks: Plan, cell: Cell) -> Text {
  if clues.logs.find_where(log => log.dock.cell == cell) is some(log) {
    return "{place(cell)}: dock {log_letter(log)}"
  }

  mark = marks.at(cell) else return "{place(cell)}: wall"
  "{place(cell)}: {if clues.givens.is_undecided(cell) { "" } else { "given " }}{mark.name}"
}
