// Places and directions on a room's grid. x grows to the east, and y to the south.

pub data Cell { x: Int, y: Int }

pub table Heading | degrees: Int {
  north           | 270
  east            | 0
  south           | 90
  west            | 180
}

pub table Heading.turned_right(self) -> Heading {
  :north => :east
  :east  => :south
  :south => :west
  :west  => :north
}

// The grid's y axis points down, so a quarter turn more is a turn to the right.
claim every heading: Heading {
  heading.turned_right().degrees == (heading.degrees + 90) % 360
}

pub fn Cell.moved(self, heading: Heading, steps: Int) -> Cell {
  // It goes the way that the heading's angle points, which is how the arrows are drawn.
  claim result.x - @x == steps * (Int(heading.degrees == 0) - Int(heading.degrees == 180))
  claim result.y - @y == steps * (Int(heading.degrees == 90) - Int(heading.degrees == 270))

  match heading {
    :north => Cell { x: @x, y: @y - steps }
    :east => Cell { x: @x + steps, y: @y }
    :south => Cell { x: @x, y: @y + steps }
    :west => Cell { x: @x - steps, y: @y }
  }
}

// Where a vacuum stands, and which way it faces.
pub data Pose { cell: Cell, heading: Heading }

pub fn Pose.ahead(self, steps: Int) -> Cell { @cell.moved(@heading, steps) }

// A rectangle of cells.
pub data Area { left: Int, top: Int, width: Int, height: Int }

// Returns the smallest area that holds all of the cells.
pub fn Area.around(cells: [Cell]) -> Area {
  require not cells.is_empty()
  claim every cell in cells { result.holds(cell) }
  claim any cell in cells { cell.x == result.left }
  claim any cell in cells { cell.y == result.top }
  claim any cell in cells { cell.x == result.left + result.width - 1 }
  claim any cell in cells { cell.y == result.top + result.height - 1 }

  var (left, right, top, bottom) = (cells[0].x, cells[0].x, cells[0].y, cells[0].y)
  for cell in cells {
    (left, right) = (min(left, cell.x), max(right, cell.x))
    (top, bottom) = (min(top, cell.y), max(bottom, cell.y))
  }

  Area { left, top, width: right - left + 1, height: bottom - top + 1 }
}

pub spec fn Area.holds(self, cell: Cell) -> Bool {
  0 <= cell.x - @left < @width and 0 <= cell.y - @top < @height
}

pub fn Area.has(self, cell: Cell) -> Bool {
  claim result == @holds(cell)

  @left <= cell.x < @left + @width and @top <= cell.y < @top + @height
}

// Adds a cell on every side, corners included.
pub fn Area.grown(self) -> Area {
  Area { left: @left - 1, top: @top - 1, width: @width + 2, height: @height + 2 }
}

// Lists the cells in reading order.
pub fn Area.cells(self) -> List<Cell> {
  claim every cell: Cell { result.has(cell) == @holds(cell) }

  var cells = List<Cell>()
  for y in @top..@top + @height {
    for x in @left..@left + @width { cells.push(Cell { x, y }) }
  }

  cells
}

// Lists the cells that touch the area, at a side or at a corner.
pub fn Area.border(self) -> List<Cell> {
  claim every cell: Cell { result.has(cell) == (@reaches(cell) and not @holds(cell)) }

  @grown().cells().filter(cell => not @has(cell))
}

// The cell is in the area, or touches it at a side or at a corner.
pub spec fn Area.reaches(self, cell: Cell) -> Bool {
  @left - 1 <= cell.x <= @left + @width and @top - 1 <= cell.y <= @top + @height
}
