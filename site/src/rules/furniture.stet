// The kinds of furniture, and how a plan's shaded cells measure up against an inventory. Every
// piece is a rectangle that may stand either way round, and no two pieces touch, even at a corner.
import ./geometry { Area, Cell, Heading }
import ./plan { Plan }

part proofs/furniture

pub table Kind | label: Str     | length: Int | depth: Int {
  dining_table | "Dining table" | 3           | 2
  round_table  | "Round table"  | 2           | 2
  long_sofa    | "Long sofa"    | 4           | 1
  sofa         | "Sofa"         | 3           | 1
  loveseat     | "Loveseat"     | 2           | 1
  side_table   | "Side table"   | 1           | 1
}

pub fn Kind.is_sofa(self) -> Bool { self is :long_sofa | :sofa | :loveseat }

fn Kind.can_cover(self, area: Area) -> Bool {
  max(area.width, area.height) <= @length and min(area.width, area.height) <= @depth
}

pub data Piece { kind: Kind, area: Area }

pub spec fn Piece.has_its_shape(self) -> Bool {
  (@area.width == @kind.length and @area.height == @kind.depth)
    or (@area.width == @kind.depth and @area.height == @kind.length)
}

pub spec fn is_within_walls(plan: Plan, area: Area) -> Bool {
  0 <= area.left <= plan.width - area.width and 0 <= area.top <= plan.height() - area.height
}

// All of the area is shaded, and no cell that touches it is.
pub spec fn is_island(plan: Plan, area: Area) -> Bool {
  is_within_walls(plan, area) and every cell: Cell {
    if area.reaches(cell) { plan.is_furniture(cell) == area.holds(cell) }
  }
}

pub spec fn Piece.stands_in(self, plan: Plan) -> Bool {
  @has_its_shape() and is_island(plan, @area)
}

// The cell is in the area, or shares a side with it.
pub spec fn is_beside(area: Area, cell: Cell) -> Bool {
  area.reaches(cell)
    and (0 <= cell.x - area.left < area.width or 0 <= cell.y - area.top < area.height)
}

// The piece has been shaded, and closed in so that it can't grow.
pub spec fn Piece.is_finished_in(self, plan: Plan) -> Bool {
  @stands_in(plan) and every cell: Cell {
    if is_beside(@area, cell) { not plan.is_undecided(cell) }
  }
}

// These pieces are all of the furniture that's in the plan.
pub spec fn is_furnished_with(plan: Plan, pieces: [Piece]) -> Bool {
  pieces.all_distinct(piece => piece)
    and (every piece in pieces { piece.stands_in(plan) })
    and every cell: Cell {
      if plan.is_furniture(cell) { is_covered(pieces, cell) }
    }
}

pub spec fn is_covered(pieces: [Piece], cell: Cell) -> Bool {
  any piece in pieces { piece.area.holds(cell) }
}

// There are as many pieces of each kind as the inventory lists.
pub spec fn make_up(pieces: [Piece], inventory: [Kind]) -> Bool {
  every kind: Kind { count_of(pieces, kind) == times_listed(inventory, kind) }
}

pub spec fn has_inventory(plan: Plan, inventory: [Kind]) -> Bool {
  opaque
  any pieces: List<Piece> {
    is_furnished_with(plan, pieces) and make_up(pieces, inventory)
  }
}

// Lists every way to stand a piece of this kind in the room, whatever is there already.
pub fn Kind.placements(self, plan: Plan) -> List<Piece> {
  claim every piece: Piece {
    result.has(piece)
      == (piece.kind == self and piece.has_its_shape() and is_within_walls(plan, piece.area))
  }

  var shapes: List<(Int, Int)> = [(@length, @depth)]
  if @length != @depth { shapes.push((@depth, @length)) }

  shapes
    .flat_map(((width, height)) => areas_in(plan, width, height))
    .map(area => Piece { kind: self, area })
}

fn areas_in(plan: Plan, width: Int, height: Int) -> List<Area> {
  claim every area: Area {
    result.has(area)
      == (area.width == width and area.height == height and is_within_walls(plan, area))
  }

  corners = Area {
    left: 0,
    top: 0,
    width: plan.width - width + 1,
    height: plan.height() - height + 1,
  }.cells()

  prove every area: Area {
    if area.width == width and area.height == height and is_within_walls(plan, area) {
      corners.has(Cell { x: area.left, y: area.top })
    }
  }

  corners.map(corner => Area { left: corner.x, top: corner.y, width, height })
}

// Shaded cells that touch one another, and so have to be parts of one piece.
data Block { cells: List<Cell> }

fn blocks(plan: Plan) -> List<Block> {
  claim every block in result { block.is_whole(plan) }
  claim every cell: Cell {
    if plan.is_furniture(cell) {
      any block in result { block.cells.has(cell) }
    }
  }

  claim are_apart(result)

  var found = List<Block>(), seen = Set<Cell>()
  cells = plan.cells()
  for at, cell in cells {
    invariant every other: Cell {
      seen.has(other) == any block in found { block.cells.has(other) }
    }

    invariant every other in cells[..at] {
      if plan.is_furniture(other) { seen.has(other) }
    }

    if not plan.is_furniture(cell) or seen.has(cell) { continue }
    block = block_at(plan, cell)
    spec before = seen
    for done, part in block.cells {
      invariant every other: Cell {
        seen.has(other) == (before.has(other) or block.cells[..done].has(other))
      }

      seen.add(part)
    }

    found.push(block)
  }

  found
}

fn block_at(plan: Plan, first: Cell) -> Block {
  proved require plan.is_furniture(first)
  claim result.is_whole(plan) and result.cells[0] == first

  var cells: List<Cell> = [first], visited = 0
  while visited < cells.size {
    invariant 0 <= visited <= cells.size and is_spreading(plan, first, cells, visited)

    middle = cells[visited]
    neighbors = Area.around([middle]).border()

    for at, neighbor in neighbors {
      invariant visited < cells.size
        and cells[visited] == middle
        and is_spreading(plan, first, cells, visited)
      invariant every other in neighbors[..at] {
        if plan.is_furniture(other) { cells.has(other) }
      }

      if plan.is_furniture(neighbor) and not cells.has(neighbor) { cells.push(neighbor) }
    }

    visited += 1
  }

  Block { cells }
}

fn Block.can_grow(self, plan: Plan) -> Bool {
  claim result == any cell in @cells {
    any other: Cell { shares_side(cell, other) and plan.is_undecided(other) }
  }

  @cells.any(cell => Heading.all.any(heading => plan.is_undecided(cell.moved(heading, 1))))
}

// A block is a finished piece once it has a piece's shape and no room to grow.
fn Block.as_piece(self, plan: Plan) -> Piece? {
  proved require @is_whole(plan)
  claim if result is some(piece) { piece.is_finished_in(plan) and is_made_of(piece, self) }
  claim every piece: Piece {
    if piece.is_finished_in(plan) and any cell in @cells { piece.area.holds(cell) } {
      result == piece
    }
  }

  area = Area.around(@cells)
  prove every other: Area {
    if is_island(plan, other) and any cell in @cells { other.holds(cell) } {
      other == area and every cell: Cell { other.holds(cell) == @cells.has(cell) }
    }
  } by {
    fills_island(plan, self, other)
  }

  if @can_grow(plan) or not area.cells().all(cell => @cells.has(cell)) { return none }
  proof makes_island(plan, self, area)
  kind = try Kind.all.first_where(
    kind => kind.length == max(area.width, area.height)
      and kind.depth == min(area.width, area.height)
  )
  Piece { kind, area }
}

fn Block.could_become(self, plan: Plan, kinds: [Kind]) -> Bool {
  area = Area.around(@cells)
  @can_grow(plan)
    and not area.cells().any(cell => plan.is_floor(cell))
    and kinds.any(kind => kind.can_cover(area))
}

pub fn finished_pieces(plan: Plan) -> List<Piece> {
  claim every piece: Piece { result.has(piece) == piece.is_finished_in(plan) }
  claim result.all_distinct(piece => piece)

  var pieces = List<Piece>()
  candidates = blocks(plan)
  for at, block in candidates {
    invariant every piece in pieces {
      piece.is_finished_in(plan) and any i in 0..at { is_made_of(piece, candidates[i]) }
    }

    invariant every piece: Piece {
      if piece.is_finished_in(plan)
          and any i in 0..at { candidates[i].cells.has(corner_of(piece)) } {
        pieces.has(piece)
      }
    }

    if block.as_piece(plan) is some(piece) { pieces.push(piece) }
  }

  prove every piece: Piece {
    if piece.is_finished_in(plan) { plan.is_furniture(corner_of(piece)) }
  }

  pieces
}

pub data Survey {
  // The finished pieces that the inventory has room for.
  found: List<Piece>,
  // What's left of the inventory without them.
  missing: List<Kind>,
  // The shaded cells that can't be part of any piece in the inventory.
  misfits: List<Cell>,
}

pub fn Survey.is_complete(self) -> Bool { @missing.is_empty() and @misfits.is_empty() }

pub fn survey(marks: Plan, inventory: [Kind]) -> Survey {
  claim result.found.all_distinct(piece => piece)
  claim every piece in result.found { piece.is_finished_in(marks) }
  claim every kind: Kind {
    count_of(result.found, kind) + times_listed(result.missing, kind)
      == times_listed(inventory, kind)
  }

  claim if marks.is_decided() { result.is_complete() == has_inventory(marks, inventory) }

  finished = finished_pieces(marks)

  // If there are too many of a kind, there's no telling which is the extra one, so none counts.
  found =
    finished.filter(piece => count_of(finished, piece.kind) <= times_listed(inventory, piece.kind))

  missing = without(inventory, found)
  misfits = misfits_in(marks, found, missing)

  // In a decided plan every piece is finished, so the survey finds the inventory if it's there.
  prove if marks.is_decided() and missing.is_empty() and misfits.is_empty() {
    is_furnished_with(marks, found) and make_up(found, inventory)
  }

  prove every pieces: List<Piece> {
    if marks.is_decided() and is_furnished_with(marks, pieces) and make_up(pieces, inventory) {
      missing.is_empty() and misfits.is_empty()
    }
  } by {
    prove every piece in finished { pieces.has(piece) } by {
      is_a_real_piece(marks, piece, marks, pieces)
    }

    prove every piece in pieces { finished.has(piece) }
    prove every kind: Kind { count_of(finished, kind) == count_of(pieces, kind) } by {
      counts_within(finished, pieces, kind)
    }

    prove found == finished
    prove if missing.size > 0 { times_listed(missing, missing[0]) > 0 }
  }

  Survey { found, missing, misfits }
}

// Takes one of each piece's kind out of the inventory.
fn without(inventory: [Kind], pieces: [Piece]) -> List<Kind> {
  claim every kind: Kind {
    count_of(pieces, kind) + times_listed(result, kind) == times_listed(inventory, kind)
  }

  var left = inventory.list()
  for at, piece in pieces {
    invariant every kind: Kind {
      count_of(pieces[..at], kind) + times_listed(left, kind) == times_listed(inventory, kind)
    }

    _ = left.remove(left.find(piece.kind) else panic("it was counted"))
  }

  left
}

fn misfits_in(marks: Plan, found: [Piece], missing: [Kind]) -> List<Cell> {
  proved require every piece in found { piece.is_finished_in(marks) }
  claim every cell in result { marks.is_furniture(cell) and not is_covered(found, cell) }
  claim if missing.is_empty() {
    every cell: Cell {
      if marks.is_furniture(cell) { result.has(cell) or is_covered(found, cell) }
    }
  }

  var misfits = List<Cell>()
  candidates = blocks(marks)
  for at, block in candidates {
    invariant if missing.is_empty() {
      every i in 0..at {
        every cell in candidates[i].cells { misfits.has(cell) or is_covered(found, cell) }
      }
    }

    is_found = block.as_piece(marks) is some(piece) and found.has(piece)
    if not is_found and not block.could_become(marks, missing) { misfits.extend(block.cells) }
  }

  misfits
}

pub fn count_of(pieces: [Piece], kind: Kind) -> Int { pieces.count(piece => piece.kind == kind) }

pub fn times_listed(kinds: [Kind], kind: Kind) -> Int { kinds.count(other => other == kind) }
