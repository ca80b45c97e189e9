import random
import ./backtracking { search_answers }
import ./exhaustive { all_answers }
import ./geometry { Heading, Pose }
import ./helpers { plan_of, pose }
import ./logbook { Outing }
import ./puzzle { Puzzle }

type Layout = Int where 0 <= it < 5

const layouts: List<Text> = [
  "##... ....# .#..# ....# .....",
  "..... .##.. .##.# ..... ##...",
  "#.#.. ..... .###. ..... .....",
  "...## #..## ...## ..... ..##.",
  "#.... #..## #.... #.#.. .....",
]

// Makes a puzzle that may well have several answers.
fn careless_puzzle(room: Plan, seed: u32) -> Puzzle {
  var rng = random.new(seed), outings = List<Outing>()
  for cell in rng.sample(
    room.cells().filter(cell => room.is_floor(cell)),
    Size(rng.between(1, 3)),
  ) {
    dock = Pose { cell, heading: Heading.all[rng.below(4)] }
    outings.push(Outing { dock, tail: List.filled_by(rng.between(1, 6), _ => rng.chance(0.4)) })
  }

  Puzzle(room, outings, rng.sample(room.cells(), Size(rng.below(2))))
}

test "whatever the solver marks is true of every answer" (layout: Layout, seed: u32) {
  set_time_limit(120s)
  clues = careless_puzzle(plan_of(layouts[layout]), seed).clues
  marks = solve(clues).marks
  answers = all_answers(clues)
  expect answers.has(layouts[layout])
  for answer in answers.map(drawing => plan_of(drawing)) {
    expect marks.cells().all(cell => marks.is_undecided(cell) or marks.at(cell) == answer.at(cell))
  }
}

// The larger rooms are left to the backtracking search, so it mustn't miss a second answer.
test "the two searches find the same answers" (layout: Layout, seed: u32) {
  set_time_limit(120s)
  clues = careless_puzzle(plan_of(layouts[layout]), seed).clues
  expect search_answers(clues).sorted() == all_answers(clues).sorted()
}

test "the page accepts just the answers that a plain search finds" (layout: Layout, seed: u32) {
  set_time_limit(120s)
  clues = careless_puzzle(plan_of(layouts[layout]), seed).clues
  answers = all_answers(clues)
  for answer in answers { expect clues.are_met_by(plan_of(answer)) }

  // The other rooms are answers to the same inventory, with no logs to meet.
  for other in all_answers(Clues { ..clues, logs: [] }).chunks(25).map(chunk => chunk[0]) {
    expect clues.are_met_by(plan_of(other)) == answers.has(other)
  }
}

test "it uses the easiest technique that works, and none that's harder than it may" {
  dock = pose(0, 0, :east)
  clues = Puzzle(plan_of(".... .... #..."), [Outing { dock, tail: [true, true, false] }], []).clues
  expect not solve(clues, hardest: :readable_runs).is_complete()

  plain =
    Puzzle(plan_of(".... .... #..."), [Outing { dock, tail: [false, false, false] }], []).clues
  attempt = solve(plain)
  expect attempt.marks.drawing() == ".... .... #..."
  expect attempt.techniques
    == [:readable_runs, :readable_runs, :readable_runs, :outlines, :leftovers]
}
