part of furniture

// A block is all of the shaded cells that can be reached from one of them, so an island is a block
// that's a rectangle.

spec fn touches(a: Cell, b: Cell) -> Bool { -1 <= a.x - b.x <= 1 and -1 <= a.y - b.y <= 1 }

// Every shaded cell that touches this one is in the list.
spec fn is_spread_from(plan: Plan, cells: [Cell], cell: Cell) -> Bool {
  every other: Cell {
    if touches(cell, other) and plan.is_furniture(other) { cells.has(other) }
  }
}

// No island holds just some of the cells.
spec fn is_connected(plan: Plan, cells: [Cell]) -> Bool {
  every area: Area {
    if is_island(plan, area) {
      every cell in cells { area.holds(cell) == area.holds(cells[0]) }
    }
  }
}

spec fn Block.is_whole(self, plan: Plan) -> Bool {
  @cells.size > 0
    and (every cell in @cells {
      plan.is_furniture(cell) and is_spread_from(plan, @cells, cell)
    })
    and is_connected(plan, @cells)
}

spec fn shares_side(a: Cell, b: Cell) -> Bool { touches(a, b) and (a.x == b.x) != (a.y == b.y) }

// The block so far, of which the first `visited` cells have had their neighbors added.
spec fn is_spreading(plan: Plan, first: Cell, cells: [Cell], visited: Int) -> Bool {
  cells.size > 0
    and cells[0] == first
    and (every cell in cells { plan.is_furniture(cell) })
    and (every i in 0..cells.size {
      if i < visited { is_spread_from(plan, cells, cells[i]) }
    })
    and is_connected(plan, cells)
}

spec fn are_apart(blocks: [Block]) -> Bool {
  every later in 0..blocks.size {
    every earlier in 0..later {
      any cell in blocks[later].cells { not blocks[earlier].cells.has(cell) }
    }
  }
}

// A block that has one cell of an island is that island.
proof fn fills_island(plan: Plan, block: Block, area: Area) {
  require block.is_whole(plan) and is_island(plan, area)
  require any cell in block.cells { area.holds(cell) }
  claim every cell: Cell { area.holds(cell) == block.cells.has(cell) }
  claim block.cells.has(Cell { x: area.left, y: area.top })
  claim block.cells.has(Cell { x: area.left + area.width - 1, y: area.top + area.height - 1 })

  prove every cell: Cell {
    if area.holds(cell) { block.cells.has(cell) }
  } by {
    spreads_to(plan, block, area, block.cells[0], cell)
  }
}

proof fn spreads_to(plan: Plan, block: Block, area: Area, from: Cell, to: Cell) {
  require block.is_whole(plan) and is_island(plan, area)
  require block.cells.has(from) and area.holds(from) and area.holds(to)
  claim block.cells.has(to)
  decreases max(from.x - to.x, to.x - from.x) + max(from.y - to.y, to.y - from.y)

  if from != to {
    next = Cell {
      x: from.x + Int(to.x > from.x) - Int(to.x < from.x),
      y: from.y + Int(to.y > from.y) - Int(to.y < from.y),
    }

    spreads_to(plan, block, area, next, to)
  }
}

// A block that's a rectangle is an island.
proof fn makes_island(plan: Plan, block: Block, area: Area) {
  require block.is_whole(plan) and every cell: Cell { area.holds(cell) == block.cells.has(cell) }
  require any cell in block.cells { cell.x == area.left + area.width - 1 }
  require any cell in block.cells { cell.y == area.top + area.height - 1 }
  claim is_island(plan, area)
  claim every cell: Cell {
    if is_beside(area, cell) and not area.holds(cell) {
      any part in block.cells { shares_side(part, cell) }
    }
  }

  prove block.cells.has(Cell { x: area.left, y: area.top })
  prove every cell: Cell {
    if area.reaches(cell) {
      block.cells.has(nearest(area, cell)) and touches(nearest(area, cell), cell)
    }
  }
}

// Returns the area's closest cell to this one.
spec fn nearest(area: Area, cell: Cell) -> Cell {
  Cell {
    x: cell.x + Int(cell.x < area.left) - Int(cell.x >= area.left + area.width and cell.x > 0),
    y: cell.y + Int(cell.y < area.top) - Int(cell.y >= area.top + area.height and cell.y > 0),
  }
}

spec fn is_made_of(piece: Piece, block: Block) -> Bool {
  every cell: Cell { piece.area.holds(cell) == block.cells.has(cell) }
}

spec fn corner_of(piece: Piece) -> Cell { Cell { x: piece.area.left, y: piece.area.top } }

// A piece that's finished in marks that are right is one of the room's own.
pub proof fn is_a_real_piece(marks: Plan, piece: Piece, room: Plan, pieces: [Piece]) {
  require piece.is_finished_in(marks)
    and marks.agrees_with(room)
    and is_furnished_with(room, pieces)
  claim pieces.has(piece)

  prove every real in pieces {
    if real.area.holds(corner_of(piece)) { real == piece }
  } by {
    has_same_area(marks, piece.area, room, real.area)
  }
}

proof fn has_same_area(marks: Plan, area: Area, room: Plan, real: Area) {
  require marks.agrees_with(room) and is_island(marks, area) and is_island(room, real)
  require area.width > 0 and area.height > 0
  require every cell: Cell {
    if is_beside(area, cell) { not marks.is_undecided(cell) }
  }

  require real.holds(Cell { x: area.left, y: area.top })
  claim real == area

  // If an edge of one lay inside the other, the cell just past it would be both shaded and not.
  shaded_alike(marks, area, room, real, Cell { x: area.left - 1, y: area.top })
  shaded_alike(marks, area, room, real, Cell { x: area.left, y: area.top - 1 })
  shaded_alike(marks, area, room, real, Cell { x: area.left + area.width, y: area.top })
  shaded_alike(marks, area, room, real, Cell { x: real.left + real.width, y: area.top })
  shaded_alike(marks, area, room, real, Cell { x: area.left, y: area.top + area.height })
  shaded_alike(marks, area, room, real, Cell { x: area.left, y: real.top + real.height })
}

proof fn shaded_alike(marks: Plan, area: Area, room: Plan, real: Area, cell: Cell) {
  require marks.agrees_with(room) and is_island(marks, area) and is_island(room, real)
  claim if area.reaches(cell) and real.reaches(cell) and not marks.is_undecided(cell) {
    area.holds(cell) == real.holds(cell)
  }
}

// Some of the pieces have fewer of a kind than all of them do, just if they leave one of it out.
pub proof fn counts_within(few: [Piece], all: [Piece], kind: Kind) {
  require few.all_distinct(piece => piece) and all.all_distinct(piece => piece)
  require every piece in few { all.has(piece) }
  claim count_of(few, kind) <= count_of(all, kind)
  claim (count_of(few, kind) < count_of(all, kind))
    == any piece in all { piece.kind == kind and not few.has(piece) }

  (few_of_kind, all_of_kind) =
    (few.filter(piece => piece.kind == kind), all.filter(piece => piece.kind == kind))
  pigeonhole(few_of_kind, piece => piece, all_of_kind)
  if every piece in all_of_kind { few_of_kind.has(piece) } {
    pigeonhole(all_of_kind, piece => piece, few_of_kind)
  }
}
