// One step of reasoning. Every step works the same way: list what's still possible, and keep the
// cells on which all of those possibilities agree.
import ./furniture { Kind }
import ./geometry { Cell }
import ./plan { Mark, Plan }

// Logs and their runs are counted from 0.
pub type Reason =
  | readable_run(log: Size, run: Size, distance: Size)
  | hidden_run(log: Size, run: Size, lengths: List<Size>)
  | must_grow(shaded: Cell)
  | must_not_touch(shaded: Cell)
  | nothing_fits
  | last_place(Kind)

// Cells that would be floor, and cells that would be furniture.
pub data Marking { floor: List<Cell> = [], furniture: List<Cell> = [] }

pub fn Marking.cells(self) -> List<Cell> { @floor + @furniture }

pub fn Marking.mark_for(self, cell: Cell) -> Mark? {
  if @furniture.has(cell) { :furniture } else if @floor.has(cell) { :floor } else { none }
}

pub spec fn Marking.is_true_in(self, room: Plan) -> Bool {
  (every cell in @floor { room.is_floor(cell) })
    and every cell in @furniture { room.is_furniture(cell) }
}

pub data Deduction { reason: Reason, marking: Marking }

// Finds the undecided cells that come out the same in every possibility, if there are any.
pub fn agreed(marks: Plan, possibilities: [Marking]) -> Marking? {
  claim if result is some(marking) {
    (every cell in marking.floor {
      marks.is_undecided(cell) and every other in possibilities { other.floor.has(cell) }
    })
      and every cell in marking.furniture {
        marks.is_undecided(cell) and every other in possibilities { other.furniture.has(cell) }
      }
  }

  first = try possibilities.first()
  floor = first.floor.filter(
    cell => marks.is_undecided(cell) and possibilities.all(other => other.floor.has(cell))
  )
  furniture = first.furniture.filter(
    cell => marks.is_undecided(cell) and possibilities.all(other => other.furniture.has(cell))
  )
  if floor.is_empty() and furniture.is_empty() { return none }
  Marking { floor, furniture }
}
