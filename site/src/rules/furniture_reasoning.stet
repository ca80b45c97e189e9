// What the inventory says about the undecided cells.
import ./deduction { Deduction, Marking, agreed }
import ./furniture {
  Kind, Piece, counts_within, is_a_real_piece, is_furnished_with, is_within_walls, make_up, survey,
  times_listed,
}
import ./geometry { Cell }
import ./plan { Plan }

part proofs/furniture_reasoning

// The pieces that have been found, and every place where a missing one could still stand.
pub type Prospects { found: List<Piece>, possible: List<Piece> }

// Whichever way the room is furnished, none of its pieces has been ruled out, and a kind is only
// looked for if one of it is still to be found.
pub spec fn Prospects.allow(self, marks: Plan, pieces: [Piece]) -> Bool {
  opaque
  (every piece in @found { piece.is_finished_in(marks) })
    and (every piece in pieces { @found.has(piece) or @possible.has(piece) })
    and every piece in @possible {
      any real in pieces { real.kind == piece.kind and @possible.has(real) }
    }
}

// The marking is true in every room that has these marks, and whose pieces the prospects allow.
pub spec fn Prospects.imply(self, marks: Plan, marking: Marking) -> Bool {
  opaque
  every room: Plan {
    every pieces: List<Piece> {
      if is_completion(marks, room, pieces) and @allow(marks, pieces) { marking.is_true_in(room) }
    }
  }
}

// The marks are right about this room, which has just these pieces.
pub spec fn is_completion(marks: Plan, room: Plan, pieces: [Piece]) -> Bool {
  room.is_decided() and marks.agrees_with(room) and is_furnished_with(room, pieces)
}

pub fn Prospects.new(marks: Plan, inventory: [Kind]) -> Prospects {
  claim every room: Plan {
    every pieces: List<Piece> {
      if is_completion(marks, room, pieces) and make_up(pieces, inventory) {
        result.allow(marks, pieces)
      }
    }
  }

  seen = survey(marks, inventory)
  possible = places_for(marks, seen.missing).filter(piece => not seen.found.has(piece))
  prove every piece: Piece {
    possible.has(piece)
      == (seen.missing.has(piece.kind) and could_stand(marks, piece) and not seen.found.has(piece))
  }

  prove every room: Plan {
    every pieces: List<Piece> {
      if is_completion(marks, room, pieces) and make_up(pieces, inventory) {
        Prospects { found: seen.found, possible }.allow(marks, pieces)
      }
    }
  } by {
    prove every piece in seen.found { pieces.has(piece) } by {
      is_a_real_piece(marks, piece, room, pieces)
    }

    prove every kind: Kind {
      seen.missing.has(kind)
        == any piece in pieces { piece.kind == kind and not seen.found.has(piece) }
    } by {
      counts_within(seen.found, pieces, kind)
      prove seen.missing.has(kind) == (times_listed(seen.missing, kind) > 0)
    }

    prove every piece in pieces { could_stand(marks, piece) }
  }

  Prospects { found: seen.found, possible }
}

fn places_for(marks: Plan, kinds: [Kind]) -> List<Piece> {
  claim every piece: Piece {
    result.has(piece) == (kinds.has(piece.kind) and could_stand(marks, piece))
  }

  var pieces = List<Piece>()
  for at, kind in Kind.all {
    invariant every piece: Piece {
      pieces.has(piece)
        == (Int(piece.kind) < at and kinds.has(piece.kind) and could_stand(marks, piece))
    }

    if kinds.has(kind) {
      pieces.append(kind.placements(marks).filter(piece => fits(marks, piece)))
    }
  }

  pieces
}

fn fits(marks: Plan, piece: Piece) -> Bool {
  claim result == is_clear_for(marks, piece)

  not piece.area.cells().any(cell => marks.is_floor(cell))
    and not piece.area.border().any(cell => marks.is_furniture(cell))
}

fn footprint(piece: Piece) -> Marking {
  claim every cell: Cell { result.furniture.has(cell) == piece.area.holds(cell) }
  claim every cell: Cell {
    result.floor.has(cell) == (piece.area.reaches(cell) and not piece.area.holds(cell))
  }

  Marking { floor: piece.area.border(), furniture: piece.area.cells() }
}

// Finds the undecided cells that come out the same, whichever of these pieces is real.
fn shared_by(marks: Plan, candidates: [Piece]) -> Marking? {
  claim if result is some(marking) {
    every room: Plan {
      if room.is_decided()
          and marks.agrees_with(room)
          and any piece in candidates { piece.stands_in(room) } {
        marking.is_true_in(room)
      }
    }
  }

  claim if result is not none { candidates.size > 0 }

  agreed(marks, candidates.map(footprint))
}

// Each shaded cell belongs to some piece, which has floor all round it.
pub fn Prospects.around_shaded_cells(self, marks: Plan) -> List<Deduction> {
  claim every step in result { @imply(marks, step.marking) }

  pieces = @found + @possible
  var deductions = List<Deduction>()
  for cell in marks.cells() {
    if not marks.is_furniture(cell) { continue }
    covering = pieces.filter(piece => piece.area.has(cell))
    Marking { floor, furniture } = shared_by(marks, covering) else continue
    deductions.push(
      if furniture.is_empty() {
        Deduction { reason: :must_not_touch(cell), marking: Marking { floor } }
      } else {
        Deduction { reason: :must_grow(cell), marking: Marking { furniture } }
      }
    )
  }

  deductions
}

// A cell that no missing piece could cover is floor.
pub fn Prospects.empty_spots(self, marks: Plan) -> Deduction? {
  claim if result is some(step) { @imply(marks, step.marking) }

  floor = marks.cells()
    .filter(cell => marks.is_undecided(cell) and not @possible.any(piece => piece.area.has(cell)))
  if floor.is_empty() { return none }
  Deduction { reason: :nothing_fits, marking: Marking { floor } }
}

// A missing piece has to stand in one of the places that are left for it.
pub fn Prospects.last_places(self, marks: Plan, kind: Kind) -> Deduction? {
  claim if result is some(step) { @imply(marks, step.marking) }

  marking = try shared_by(marks, @possible.filter(piece => piece.kind == kind))
  Deduction { reason: :last_place(kind), marking }
}
