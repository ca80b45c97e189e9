// The kinds of furniture, and how a plan's shaded cells measure up against an inventory. Every
// piece is a rectangle that may stand either way round, and no two pieces touch, even at a corner.
import ./geometry { Area, Cell, Heading }
import ./plan { Plan }

pub table Kind | label: Str     | length: Int | depth: Int {
  dining_table | "Dining table" | 3           | 2
  round_table  | "Round table"  | 2           | 2
  long_sofa    | "Long sofa"    | 4           | 1
  sofa         | "Sofa"         | 3           | 1
  loveseat     | "Loveseat"     | 2           | 1
  side_table   | "Side table"   | 1           | 1
}

pub fn Kind.is_sofa(self) -> Bool { self is :long_sofa | :sofa | :loveseat }

fn Kind.can_cover(self, area: Area) -> Bool {
  max(area.width, area.height) <= @length and min(area.width, area.height) <= @depth
}

pub data Piece { kind: Kind, area: Area }

// Lists every way to stand a piece of this kind in the room, whatever is there already.
pub fn Kind.placements(self, plan: Plan) -> List<Piece> {
  var shapes: List<(Int, Int)> = [(@length, @depth)]
  if @length != @depth { shapes.push((@depth, @length)) }

  var pieces = List<Piece>()
  for (width, height) in shapes {
    for top in 0..=plan.height() - height {
      for left in 0..=plan.width - width {
        pieces.push(Piece { kind: self, area: Area { left, top, width, height } })
      }
    }
  }

  pieces
}

// Shaded cells that touch one another, and so have to be parts of one piece.
data Block { cells: List<Cell> }

fn blocks(plan: Plan) -> List<Block> {
  var found = List<Block>(), seen = Set<Cell>()
  for cell in plan.cells() {
    if not plan.is_furniture(cell) or seen.has(cell) { continue }
    block = block_at(plan, cell)
    for part in block.cells { seen.add(part) }
    found.push(block)
  }

  found
}

fn block_at(plan: Plan, first: Cell) -> Block {
  var cells: List<Cell> = [first], visited = 0
  while visited < cells.size {
    for neighbor in Area.around([cells[visited]]).border() {
      if plan.is_furniture(neighbor) and not cells.has(neighbor) { cells.push(neighbor) }
    }

    visited += 1
  }

  Block { cells }
}

fn Block.can_grow(self, plan: Plan) -> Bool {
  @cells.any(cell => Heading.all.any(heading => plan.is_undecided(cell.moved(heading, 1))))
}

// A block is a finished piece once it has a piece's shape and no room to grow.
fn Block.as_piece(self, plan: Plan) -> Piece? {
  area = Area.around(@cells)
  if @can_grow(plan) or @cells.size != area.width * area.height { return none }
  kind = try Kind.all.first_where(
    kind => kind.can_cover(area) and kind.length * kind.depth == @cells.size
  )
  Piece { kind, area }
}

fn Block.could_become(self, plan: Plan, kinds: [Kind]) -> Bool {
  area = Area.around(@cells)
  @can_grow(plan)
    and not area.cells().any(cell => plan.is_floor(cell))
    and kinds.any(kind => kind.can_cover(area))
}

pub fn finished_pieces(plan: Plan) -> List<Piece> {
  blocks(plan).filter_map(block => block.as_piece(plan))
}

pub data Survey {
  // The finished pieces that the inventory has room for.
  found: List<Piece>,
  // What's left of the inventory without them.
  missing: List<Kind>,
  // The shaded cells that can't be part of any piece in the inventory.
  misfits: List<Cell>,
}

pub fn survey(marks: Plan, inventory: [Kind]) -> Survey {
  finished = finished_pieces(marks)

  // If there are too many of a kind, there's no telling which is the extra one, so none counts.
  found = finished.filter(
    piece => count_of(finished, piece.kind) <= inventory.count(kind => kind == piece.kind)
  )

  var missing = inventory.list()
  for piece in found {
    _ = missing.remove(missing.find(piece.kind) else panic("it was counted"))
  }

  var misfits = List<Cell>()
  for block in blocks(marks) {
    is_found = block.as_piece(marks) is some(piece) and found.has(piece)
    if not is_found and not block.could_become(marks, missing) { misfits.extend(block.cells) }
  }

  Survey { found, missing, misfits }
}

pub fn count_of(pieces: [Piece], kind: Kind) -> Int { pieces.count(piece => piece.kind == kind) }
