// Finds every answer to a puzzle that's too large for exhaustive.tests. It tries each way to drive
// the logs, and then each way to stand the inventory in what's left. It checks the solver, so it
// deduces nothing and shares none of the rules' code.
import ./furniture { Kind }
import ./puzzle { Clues }

// A symbol for each cell, as in a plan's drawing.
type Grid = List<List<u8>>

data Vacuum { x: Int, y: Int, dx: Int, dy: Int }
data Rectangle { left: Int, top: Int, width: Int, height: Int }

// Returns the drawing of each room that meets the clues.
pub fn search_answers(clues: Clues) -> List<Text> {
  grid: Grid = clues.givens.drawing().words().list().map(row => row.bytes.list())
  var answers = Set<Text>()
  leave_dock(clues, 0, grid, edit answers)
  answers.keys()
}

fn leave_dock(clues: Clues, log: Int, grid: Grid, edit answers: Set<Text>) {
  dock = clues.logs.get(log)?.dock else {
    furnish(clues.inventory, grid, edit answers)
    return
  }

  (dx, dy) = match dock.heading {
    :north => (0, -1)
    :east => (1, 0)
    :south => (0, 1)
    :west => (-1, 0)
  }

  try_run(clues, log, 0, Vacuum { x: dock.cell.x, y: dock.cell.y, dx, dy }, grid, edit answers)
}

fn try_run(clues: Clues, log: Int, run: Int, from: Vacuum, before: Grid, edit answers: Set<Text>) {
  entry = clues.logs[log].entries.get(run) else {
    leave_dock(clues, log + 1, before, edit answers)
    return
  }

  var grid = copy before, (x, y) = (from.x, from.y), traveled = 0
  loop {
    (next_x, next_y) = (x + from.dx, y + from.dy)
    ahead = symbol_at(grid, next_x, next_y)
    if ahead != '.' and not (entry is :readable(distance) and distance != traveled) {
      if ahead == '?' { grid[next_y][next_x] = '#' }
      turned = Vacuum { x, y, dx: -from.dy, dy: from.dx }
      try_run(clues, log, run + 1, turned, grid, edit answers)
    }

    if ahead != '.' and ahead != '?' { return }
    grid[next_y][next_x] = '.'
    (x, y, traveled) = (next_x, next_y, traveled + 1)
  }
}

// Outside the room is W, for wall.
fn symbol_at(grid: Grid, x: Int, y: Int) -> u8 {
  if 0 <= y < grid.size and 0 <= x < grid[y].size { grid[y][x] } else { 'W' }
}

// A cell becomes P once a piece stands on it, and some piece has to stand on each # that's left.
fn furnish(kinds: [Kind], grid: Grid, edit answers: Set<Text>) {
  y = grid.find_where(row => row.has('#')) else {
    furnish_the_rest(kinds, grid, edit answers)
    return
  }

  x = grid[y].find('#') else panic("it was just found")
  for index, kind in kinds {
    if kinds[..index].has(kind) { continue }
    for (width, height) in shapes(kind) {
      for top in y - height + 1..=y {
        for left in x - width + 1..=x {
          placed = with_piece(grid, Rectangle { left, top, width, height }) else continue
          furnish(kinds[..index].list() + kinds[index + 1..].list(), placed, edit answers)
        }
      }
    }
  }
}

fn furnish_the_rest(kinds: [Kind], grid: Grid, edit answers: Set<Text>) {
  kind = kinds.first() else {
    rows = grid.map(row => row.map(symbol => if symbol == 'P' { "#" } else { "." }).join(""))
    answers.add(rows.join(" "))
    return
  }

  for (width, height) in shapes(kind) {
    for top in 0..grid.size {
      for left in 0..grid[top].size {
        placed = with_piece(grid, Rectangle { left, top, width, height }) else continue
        furnish_the_rest(kinds[1..], placed, edit answers)
      }
    }
  }
}

fn shapes(kind: Kind) -> List<(Int, Int)> {
  Set.of([(kind.length, kind.depth), (kind.depth, kind.length)]).keys()
}

// Stands a piece there with floor all round it, unless something is in the way.
fn with_piece(grid: Grid, place: Rectangle) -> Grid? {
  var changes = List<(Int, Int, u8)>()
  for y in place.top - 1..=place.top + place.height {
    for x in place.left - 1..=place.left + place.width {
      is_under =
        place.left <= x < place.left + place.width and place.top <= y < place.top + place.height
      match (is_under, symbol_at(grid, x, y)) {
        (true, '?' | '#') => changes.push((x, y, 'P'))
        (false, '?') => changes.push((x, y, '.'))
        (false, '.' | 'W') => continue
        else => return none
      }
    }
  }

  var placed = copy grid
  for (x, y, symbol) in changes { placed[y][x] = symbol }
  placed
}
