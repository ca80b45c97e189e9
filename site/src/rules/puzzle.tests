import sim
import tasks
import ./helpers { log_of, plan_of, pose }

// Only tests can call this.
pub fn secret_room(puzzle: Puzzle) -> Plan { puzzle.room }

fn sample() -> Puzzle {
  outing = Outing { dock: pose(0, 0, :east), tail: [false, true, false] }
  Puzzle(plan_of("...# .... .##."), [outing], [Cell { x: 1, y: 2 }])
}

test "the clues are the logs, the inventory and just the given cells" {
  clues = sample().clues
  expect clues.logs == [log_of(pose(0, 0, :east), "2 ~ 2")]
  expect clues.inventory == [:loveseat, :side_table]
  expect clues.givens.drawing() == ".??? ???? ?#??"
}

test "the right furniture solves it, with or without the floor" {
  expect sample().clues.are_met_by(plan_of(each("...# .... .##.", ".??# ???? ?##?")))
}

test "it isn't solved with a piece missing, a piece too many or a log broken" {
  expect not sample().clues
    .are_met_by(plan_of(each("...? .... .##.", "...# .... .###", "...# .... ##..")))
}

test "only a cell that has been marked can be a mistake" {
  expect sample().first_mistake(plan_of("..?? ???? ?#??")) is none
  expect sample().first_mistake(plan_of("..?? ?#?? ?#.?")) == Cell { x: 1, y: 1 }
}

test "a room is refused if its pieces touch, or one isn't a kind of furniture" {
  room = plan_of(each("..#. ...#", "..## ..#.", "..... #####", ".### .### .###", ".### .#.# .###"))
  sim.allow_panics(1)
  expect tasks.isolated(
    () => Puzzle(room, [Outing { dock: pose(0, 0, :east), tail: [false] }], [])
  ) fails tasks.StopReport { .. }
}

test "so is one that's undecided, has furniture on a dock, or pins a cell of the wall" {
  (drawing, pinned) = each((".? ..", 1), ("#. ..", 1), (".. .#", 2))
  outing = Outing { dock: pose(0, 0, :east), tail: [false] }
  sim.allow_panics(1)
  expect tasks.isolated(
    () => Puzzle(plan_of(drawing), [outing], [Cell { x: pinned, y: 1 }])
  ) fails tasks.StopReport { .. }
}
