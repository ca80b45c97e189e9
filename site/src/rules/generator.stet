// Makes new puzzles. Chance proposes each room, log and tail, and the solver decides what's kept.
import random { Rng }
import ./furniture { Kind }
import ./geometry { Cell, Heading, Pose }
import ./logbook { Outing }
import ./plan { Plan }
import ./puzzle { Puzzle }
import ./solver { Technique, is_fair, solve }
import ./vacuum { Run, drive }

pub data Recipe {
  width: Size,
  height: Size,
  inventory: List<Kind>,
  log_count: Size,
  longest_log: Size,
  most_hidden: Size,
  // The puzzle can be solved with nothing harder than this.
  hardest: Technique,
}

// A puzzle in the making. Its room is as private as a puzzle's.
pub type Draft { room: Plan, outings: List<Outing>, given: List<Cell> }

pub fn Draft.new(take room: Plan, take outings: List<Outing>, take given: List<Cell>) -> Draft {
  Draft { room, outings, given }
}

pub fn Draft.puzzle(self) -> Puzzle { Puzzle(@room, @outings, @given) }

const docks_to_audition = 40
const tries_for_each_gift = 8

// The same seed always gives the same puzzle.
pub fn generate(recipe: Recipe, seed: Int) -> Puzzle {
  claim is_fair(result, recipe.hardest) and result.has_one_answer()

  var rng = random.new(seed), tries = 0
  loop {
    tries += 1
    room = furnish(recipe, edit rng) else continue
    var draft = Draft { room, outings: plan_outings(recipe, room, edit rng), given: [] }

    // Giving furniture away is a last resort, for when room after room has proved too hard.
    for _ in 0..tries / tries_for_each_gift { draft.give_furniture(recipe) }
    plain = draft.puzzle()
    if is_fair(plain, recipe.hardest) { return draft.lay_tails(recipe, edit rng) else plain }
  }
}

// Returns none if the first pieces leave no place for a later one.
fn furnish(recipe: Recipe, edit rng: Rng) -> Plan? {
  var room = Plan(recipe.width, recipe.height, :floor)
  for kind in recipe.inventory {
    free = kind.placements(room)
      .filter(piece => piece.area.grown().cells().all(cell => not room.is_furniture(cell)))
    piece = try rng.choice(free)
    for cell in piece.area.cells() { room.set(cell, :furniture) }
  }

  room
}

// Picks each dock in turn for how much its log adds to those before it.
fn plan_outings(recipe: Recipe, room: Plan, edit rng: Rng) -> List<Outing> {
  var outings = List<Outing>(), explored = Set<Cell>()
  for _ in 0..recipe.log_count {
    free = room.cells()
      .filter(cell => room.is_floor(cell) and outings.all(outing => outing.dock.cell != cell))
    routes = rng.sample(free, docks_to_audition).map(
      cell => route_from(
        room,
        Pose { cell, heading: Heading.all[rng.below(4)] },
        recipe.longest_log,
      )
    )

    best = routes.max_by(runs => interest(room, runs, explored)) else break
    for cell in best.flat_map(cells_learned) { explored.add(cell) }
    outings.push(Outing { dock: best[0].from, tail: List.filled(best.size, false) })
  }

  outings
}

// A vacuum soon ends up going round in circles, so the route stops before it would repeat a bump.
fn route_from(room: Plan, dock: Pose, longest: Size) -> List<Run> {
  var runs = List<Run>()
  for run in drive(room, dock, longest) {
    if runs.any(earlier => earlier.turned() == run.turned()) { break }
    runs.push(run)
  }

  runs
}

fn cells_learned(run: Run) -> List<Cell> {
  List.filled_by(run.length + 2, step => run.from.ahead(step))
}

// New furniture counts for more than new floor, and runs that go nowhere count against a route.
fn interest(room: Plan, runs: [Run], explored: Set<Cell>) -> Int {
  if runs[0].length == 0 { return -100 }
  new_cells = Set.of(runs.flat_map(cells_learned).filter(cell => not explored.has(cell))).keys()
  4 * new_cells.count(cell => room.is_furniture(cell))
    + new_cells.count(cell => room.is_floor(cell))
    + 2 * runs.size
    - 5 * runs.count(run => run.length == 0)
}

// Gives one cell of furniture that the solver couldn't find, if there is one.
fn Draft.give_furniture(edit self, recipe: Recipe) {
  marks = solve(@puzzle().clues, hardest: recipe.hardest).marks
  if @room.cells().first_where(cell => @room.is_furniture(cell) and marks.is_undecided(cell))
      is some(cell) {
    @given.push(cell)
  }
}

// Hides entries for as long as the puzzle stays fair. A log's last entry is never hidden, since it
// would then say nothing at all. Returns none if no entry can be.
fn Draft.lay_tails(edit self, recipe: Recipe, edit rng: Rng) -> Puzzle? {
  claim if result is some(puzzle) { is_fair(puzzle, recipe.hardest) and puzzle.has_one_answer() }

  var entries = List<(Size, Size)>(), hidden = 0
  for log, outing in @outings {
    for run in 1..outing.tail.size { entries.push((log, run - 1)) }
  }

  rng.shuffle(edit entries)
  var latest: Puzzle? = none
  for (log, run) in entries {
    invariant if latest is some(puzzle) {
      is_fair(puzzle, recipe.hardest) and puzzle.has_one_answer()
    }

    if hidden == recipe.most_hidden { break }
    var trial = copy self
    trial.outings[log].tail[run] = true
    harder = trial.puzzle()
    if not is_fair(harder, recipe.hardest) { continue }
    (self, latest) = (trial, harder)
    hidden += 1
  }

  latest
}
