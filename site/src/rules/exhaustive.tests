// A slow, plain way to find every answer to a puzzle: try the inventory in every arrangement. It
// checks the solver, so it has its own vacuum and its own idea of touching.
import ./logbook { Logbook }
import ./puzzle { Clues }

type Grid = List<List<Bool>>

// Returns the drawing of each room that meets the clues.
pub fn all_answers(clues: Clues) -> List<Text> {
  var grid: Grid = List.filled(clues.givens.height(), List.filled(clues.givens.width, false))
  var answers = Set<Text>()
  arrange(clues, 0, edit grid, edit answers)
  answers.keys()
}

fn arrange(clues: Clues, placed: Int, edit grid: Grid, edit answers: Set<Text>) {
  kind = clues.inventory.get(placed) else {
    if meets(clues, grid) { answers.add(drawing(grid)) }
    return
  }

  shapes = Set.of([(kind.length, kind.depth), (kind.depth, kind.length)])
  for (width, height) in shapes {
    for top in 0..=grid.size - height {
      for left in 0..=grid[0].size - width {
        if not is_clear(grid, left - 1, top - 1, width + 2, height + 2) { continue }
        fill(edit grid, left, top, width, height, true)
        arrange(clues, placed + 1, edit grid, edit answers)
        fill(edit grid, left, top, width, height, false)
      }
    }
  }
}

fn is_clear(grid: Grid, left: Int, top: Int, width: Int, height: Int) -> Bool {
  for y in max(top, 0)..min(top + height, grid.size) {
    for x in max(left, 0)..min(left + width, grid[y].size) {
      if grid[y][x] { return false }
    }
  }

  true
}

fn fill(edit grid: Grid, left: Int, top: Int, width: Int, height: Int, is_taken: Bool) {
  for y in top..top + height {
    for x in left..left + width { grid[y][x] = is_taken }
  }
}

fn meets(clues: Clues, grid: Grid) -> Bool {
  clues.logs.all(log => is_true(log, grid)) and clues.givens.cells().all(cell => {
    clues.givens.is_undecided(cell) or clues.givens.is_furniture(cell) == grid[cell.y][cell.x]
  })
}

fn is_true(log: Logbook, grid: Grid) -> Bool {
  var (x, y) = (log.dock.cell.x, log.dock.cell.y)
  var (dx, dy) = match log.dock.heading {
    :north => (0, -1)
    :east => (1, 0)
    :south => (0, 1)
    :west => (-1, 0)
  }

  for entry in log.entries {
    var traveled = 0
    while 0 <= y + dy < grid.size and 0 <= x + dx < grid[0].size and not grid[y + dy][x + dx] {
      (x, y, traveled) = (x + dx, y + dy, traveled + 1)
    }

    if entry is :readable(distance) and distance != traveled { return false }
    (dx, dy) = (-dy, dx)
  }

  true
}

fn drawing(grid: Grid) -> Text {
  grid.map(row => row.map(is_taken => if is_taken { "#" } else { "." }).join("")).join(" ")
}
