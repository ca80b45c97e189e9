import ./geometry { Cell }
import ./helpers { log_of, plan_of, pose }

fn cells(places: [(Int, Int)]) -> List<Cell> { places.map(((x, y)) => Cell { x, y }) }

fn east_log(entries: Str) -> List<Logbook> { [log_of(pose(0, 0, :east), entries)] }

test "a readable run is floor, with furniture just past it" {
  expect from_readable_run(plan_of("..??? ?????"), east_log("3 1"), 0) == Deduction {
    reason: :readable_run(0, 0, 3),
    marking: Marking { floor: cells([(2, 0), (3, 0)]), furniture: cells([(4, 0)]) },
  }
}

test "a run that ends at the wall needs no furniture" {
  found = from_readable_run(plan_of(".?? ???"), east_log("2"), 0)
  expect found?.marking == Marking { floor: cells([(1, 0), (2, 0)]) }
}

test "a later run can pin down a hidden one" {
  // The run west is 3 long, so the hidden one is at least 3, and the mark at its end makes it 3.
  found = from_hidden_run(plan_of(".???? ????# ?????"), east_log("~ 2 3"), 0, 1)
  expect found == Deduction {
    reason: :hidden_run(0, 0, [3]),
    marking: Marking { floor: cells([(1, 0), (2, 0), (3, 0)]), furniture: cells([(4, 0)]) },
  }
}

test "if two lengths fit, only what they share is deduced" {
  found = from_hidden_run(plan_of(".???? ????? ?????"), east_log("~ 2 3"), 0, 1)
  expect found == Deduction {
    reason: :hidden_run(0, 0, [3, 4]),
    marking: Marking { floor: cells([(1, 0), (2, 0), (3, 0), (3, 2), (2, 2), (1, 2)]) },
  }
}

test "it reads past a second tail only if it may guess twice" {
  (marks, logs) = (plan_of(".??? ???? ????"), east_log("~ ~ 3"))
  expect from_hidden_run(marks, logs, 0, 1) is none
  expect from_hidden_run(marks, logs, 0, 2)?.reason == :hidden_run(0, 0, [3])
}

test "a route can't bump into a cell that it has crossed" {
  // Going north by 1 would end against the top row, which the first run found to be floor.
  logs = [log_of(pose(0, 0, :east), "~ 2 1 1")]
  expect from_hidden_run(plan_of(".?? ??? ???"), logs, 0, 1) is none
}
