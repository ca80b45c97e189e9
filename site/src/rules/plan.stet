// A floor plan. The real room is one, and so are the marks that the player has made so far.
import ./geometry { Area, Cell }

pub table Mark | symbol: Char {
  undecided    | '?'
  floor        | '.'
  furniture    | '#'
}

pub type Plan { pub readonly width: Size, rows: List<List<Mark>> }
  claim every row in @rows { row.size == @width }

pub fn Plan.new(width: Size, height: Size, mark: Mark) -> Plan {
  Plan { width, rows: List.filled(height, List.filled(width, mark)) }
}

pub fn Plan.height(self) -> Size { @rows.size }

pub fn Plan.has(self, cell: Cell) -> Bool { 0 <= cell.x < @width and 0 <= cell.y < @rows.size }

// Returns none for a cell outside the room, which is wall.
pub fn Plan.at(self, cell: Cell) -> Mark? {
  if @has(cell) { @rows[cell.y][cell.x] } else { none }
}

pub fn Plan.is_floor(self, cell: Cell) -> Bool { @at(cell) == some(:floor) }
pub fn Plan.is_furniture(self, cell: Cell) -> Bool { @at(cell) == some(:furniture) }
pub fn Plan.is_undecided(self, cell: Cell) -> Bool { @at(cell) == some(:undecided) }

// Whether a vacuum is sure to bump into this cell.
pub fn Plan.is_solid(self, cell: Cell) -> Bool { not @has(cell) or @is_furniture(cell) }

// Whether every cell is floor or furniture, as in a real room.
pub fn Plan.is_decided(self) -> Bool { @rows.all(row => not row.has(:undecided)) }

pub fn Plan.set(edit self, cell: Cell, mark: Mark) {
  require @has(cell)
  claim @at(cell) == some(mark)
  claim every other: Cell { other == cell or @at(other) == (old self).at(other) }

  @rows[cell.y][cell.x] = mark
}

pub fn Plan.cells(self) -> List<Cell> {
  claim every cell: Cell { result.has(cell) == @has(cell) }

  Area { left: 0, top: 0, width: @width, height: @rows.size }.cells()
}

pub fn Plan.with_rest_as_floor(self) -> Plan {
  claim @fills_out_to(result)

  rows = @rows.map(row => row.map(mark => if mark == :undecided { Mark.floor } else { mark }))
  Plan { width: @width, rows }
}

// Leaves every other cell undecided.
pub fn Plan.showing_only(self, cells: [Cell]) -> Plan {
  claim result.agrees_with(self)
  claim every cell: Cell {
    result.at(cell) == if @has(cell) and not cells.has(cell) { some(:undecided) } else { @at(cell) }
  }

  var shown = Plan(@width, @rows.size, :undecided)
  for cell in cells {
    if @at(cell) is some(mark) { shown.set(cell, mark) }
  }

  shown
}

// Draws the plan with a symbol for each cell, and a space between its rows.
pub fn Plan.drawing(self) -> Text {
  @rows.map(row => row.map(mark => "{mark.symbol}").join("")).join(" ")
}

// Reads a drawing, whose rows may be set apart by any whitespace.
pub fn Plan.read(drawing: Str) -> Plan? {
  var rows = List<List<Mark>>()
  for word in drawing.words() {
    var row = List<Mark>()
    for symbol in word.chars {
      row.push(try Mark.all.first_where(mark => mark.symbol == symbol))
    }

    rows.push(row)
  }

  width = (try rows.first()).size
  if rows.any(row => row.size != width) { return none }
  Plan { width, rows }
}

// Every cell that this plan has decided is the same in the other one.
pub spec fn Plan.agrees_with(self, other: Plan) -> Bool {
  @width == other.width and @rows.size == other.rows.size and every y, row in @rows {
    every x, mark in row { mark == :undecided or mark == other.rows[y][x] }
  }
}

// The room has this plan's furniture, and floor everywhere else.
pub spec fn Plan.fills_out_to(self, room: Plan) -> Bool {
  @agrees_with(room)
    and room.is_decided()
    and every cell: Cell { room.is_furniture(cell) == @is_furniture(cell) }
}

pub proof fn Plan.agrees_cell_by_cell(self, other: Plan) {
  require @width == other.width and @height() == other.height()
  require every cell: Cell { @is_undecided(cell) or @at(cell) == other.at(cell) }
  claim @agrees_with(other)

  prove every y in 0..@rows.size {
    every x in 0..@width { @rows[y][x] == :undecided or @rows[y][x] == other.rows[y][x] }
  } by {
    @agrees_at(other, Cell { x, y })
  }
}

proof fn Plan.agrees_at(self, other: Plan, place: Cell) {
  require every cell: Cell { @is_undecided(cell) or @at(cell) == other.at(cell) }
  claim @is_undecided(place) or @at(place) == other.at(place)
}

pub proof fn Plan.fills_out_one_way(self, room: Plan, other: Plan) {
  require @fills_out_to(room) and @fills_out_to(other)
  claim identical(room, other)

  room.agrees_cell_by_cell(other)
}
