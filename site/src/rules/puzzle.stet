// A puzzle is a room that's kept secret, and the clues that the player gets to it.
import ./furniture { Kind, finished_pieces, has_inventory, survey }
import ./geometry { Cell }
import ./ghost
import ./logbook { Logbook, Outing, is_kept_on, is_true_of, record, tells_of }
import ./plan { Plan }
import ./vacuum { drive }

// All that the player is told. The givens are the docks' floor, and sometimes a little furniture.
pub data Clues { givens: Plan, logs: List<Logbook>, inventory: List<Kind> }

// The room's furniture is just the inventory, and every log is true of it.
pub spec fn Clues.are_true_of(self, room: Plan) -> Bool {
  opaque
  has_inventory(room, @inventory) and every log in @logs { is_true_of(log, room) }
}

// The room is one that the player could arrive at without going against any clue.
pub spec fn Clues.has_answer(self, room: Plan) -> Bool {
  room.is_decided() and @givens.agrees_with(room) and @are_true_of(room)
}

pub spec fn Clues.has_only_answer(self, answer: Plan) -> Bool {
  opaque
  @has_answer(answer) and every room: Plan {
    if @has_answer(room) { room == answer }
  }
}

// No other file can read `room`, so the page can't draw it.
pub type Puzzle { room: Plan, pub readonly clues: Clues }
  claim @clues.has_answer(@room)
  claim every log in @clues.logs { @clues.givens.is_floor(log.dock.cell) }

// Only a proof can call this.
pub spec fn Puzzle.secret(self) -> Plan { @room }

pub spec fn Puzzle.has_one_answer(self) -> Bool { @clues.has_only_answer(@room) }

// The logs are recorded here, by driving round the room, so that no distance is ever typed in.
pub fn Puzzle.new(take room: Plan, outings: [Outing], given: [Cell]) -> Puzzle {
  require outings.all(outing => room.is_floor(outing.dock.cell))
  require given.all(cell => room.has(cell))
  require room.is_decided()
  claim identical(result.room, old room) and result.clues.logs.size == outings.size
  claim every log in result.clues.logs {
    tells_of(log, result.room, drive(result.room, log.dock, log.entries.size))
  }

  claim every i in 0..outings.size { is_kept_on(result.clues.logs[i], outings[i]) }

  // The docks and the pinned cells are given, and nothing else is.
  claim every cell: Cell {
    if result.room.has(cell) {
      result.clues.givens.is_undecided(cell)
        == not (given.has(cell) or any outing in outings { outing.dock.cell == cell })
    }
  }

  var logs = List<Logbook>()
  for outing in outings { logs.push(record(room, outing)) }

  givens = room.showing_only(outings.map(outing => outing.dock.cell) + given)
  inventory = finished_pieces(room).map(piece => piece.kind).sorted_by(kind => Int(kind))
  if not survey(room, inventory).is_complete() {
    panic("the furniture isn't whole pieces that stand apart")
  }

  Puzzle { room, clues: Clues { givens, logs, inventory } }
}

// Finds a cell that's marked wrongly. This is the only use of the room, and only a hint calls it.
pub fn Puzzle.first_mistake(self, marks: Plan) -> Cell? {
  claim if result is some(cell) {
    not marks.is_undecided(cell) and marks.at(cell) != @room.at(cell)
  }

  claim if result is none {
    every cell: Cell {
      not marks.has(cell) or marks.is_undecided(cell) or marks.at(cell) == @room.at(cell)
    }
  }

  claim if marks.width == @room.width and marks.height() == @room.height() {
    (result is none) == marks.agrees_with(@room)
  }

  mistake = marks.cells()
    .first_where(cell => not marks.is_undecided(cell) and marks.at(cell) != @room.at(cell))
  prove if mistake is none and marks.width == @room.width and marks.height() == @room.height() {
    marks.agrees_with(@room)
  } by {
    marks.agrees_cell_by_cell(@room)
  }

  mistake
}

// The marks solve the puzzle once their furniture does, so nobody has to fill in the last of the
// floor.
pub fn Clues.are_met_by(self, marks: Plan) -> Bool {
  claim any room: Plan { marks.fills_out_to(room) and result == @are_true_of(room) }

  // So nobody wins with the wrong furniture, or is turned away with the right furniture.
  claim every answer: Plan {
    if @has_only_answer(answer) and @givens.agrees_with(marks) {
      result == marks.fills_out_to(answer)
    }
  }

  filled = marks.with_rest_as_floor()
  prove every answer: Plan {
    if marks.fills_out_to(answer) { filled == answer }
  } by {
    marks.fills_out_one_way(filled, answer)
  }

  @fit(filled)
}

fn Clues.fit(self, room: Plan) -> Bool {
  proved require room.is_decided()
  claim result == @are_true_of(room)
  claim every answer: Plan {
    if @has_only_answer(answer) and @givens.agrees_with(room) { result == (room == answer) }
  }

  survey(room, @inventory).is_complete() and @logs.all(log => ghost.completes(room, log))
}
