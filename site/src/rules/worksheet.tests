import ./helpers { log_of, plan_of, pose }
import ./workings { Workings }

test "given cells and the walls can't be marked" {
  var worksheet = Worksheet(plan_of(".?#"))
  for x in -1..=3 { worksheet.mark(Cell { x, y: 0 }, :furniture) }
  expect worksheet.marks.drawing() == ".##"
  for x in -1..=3 { worksheet.mark(Cell { x, y: 0 }, :undecided) }
  expect worksheet.marks.drawing() == ".?#"
}

test "marks are copied round the givens, and only from a plan of the same size" {
  var worksheet = Worksheet(plan_of(".??"))
  worksheet.copy_from(plan_of("####"))
  expect worksheet.marks.drawing() == ".??"
  worksheet.copy_from(plan_of("##."))
  expect worksheet.marks.drawing() == ".#."
}

// Three cells and three lengths are few enough for the steps to keep meeting.
type Few = Int where 0 <= it <= 2
type Step = mark(Few, Mark) | note(Few, Bool) | open(Few?) | end(Ending)

fn guess_of(length: Few) -> Guess { Guess { log: 0, run: 0, length } }

// The model is a pile of tracing paper. Each sheet has only what was written on it, and the sure
// marks are at the bottom.
data Tracing {
  marks: List<Mark> = [:undecided, :undecided, :undecided],
  notes: List<Bool?> = [none, none, none],
  trying: Few? = none,
}

fn take_step(edit pile: List<Tracing>, step: Step) {
  top = pile.size - 1
  match step {
    :mark(x, mark) => if pile[..top].all(under => under.marks[x] == :undecided) {
      pile[top].marks[x] = mark
    }
    :note(length, is_crossed_out) => pile[top].notes[length] = is_crossed_out
    :open(trying) => if top < 2 { pile.push(Tracing { trying }) }
    :end(_) if top == 0 => {}
    :end(:drop) => pile.truncate(top)
    :end(:rule_out) => {
      length = pile[top].trying else return
      pile.truncate(top)
      pile[top - 1].notes[length] = true
    }
    :end(:keep) => {
      kept = pile.remove(top)
      for i in 0..3 {
        if kept.marks[i] != :undecided { pile[top - 1].marks[i] = kept.marks[i] }
        if kept.notes[i] is not none { pile[top - 1].notes[i] = kept.notes[i] }
      }
    }
  }
}

fn reloaded(worksheet: Worksheet) -> Worksheet {
  var loaded = Worksheet(worksheet.givens)
  loaded.copy_from(plan_of(worksheet.marks_at(0).drawing()))
  workings = json.decode<Workings>(json.encode(Workings.of(worksheet)))
  workings.replay(edit loaded, [log_of(pose(0, 0, :east), "~")])
  loaded
}

test "trials and notes behave as a pile of tracing paper would, and can be saved at any step" (
  steps: List<Step>,
) {
  var worksheet = Worksheet(plan_of("???#")), pile: List<Tracing> = [Tracing {}]
  for step in steps {
    take_step(edit pile, step)
    match step {
      :mark(x, mark) => worksheet.mark(Cell { x, y: 0 }, mark)
      :note(length, is_crossed_out) => worksheet.set_crossed_out(guess_of(length), is_crossed_out)
      :open(trying) => worksheet.open_trial(guess: trying.map(guess_of))
      :end(ending) => worksheet.end_trial(ending)
    }

    expect worksheet.trials.map(trial => trial.guess)
      == pile[1..].map(paper => paper.trying.map(guess_of))
    for i in 0..3 {
      cell = Cell { x: i, y: 0 }
      owner = pile.find_where(paper => paper.marks[i] != :undecided)
      expect worksheet.marks.at(cell) == pile[owner else 0].marks[i]
      expect worksheet.trial_of(cell) == if owner == 0 { none } else { owner }
      expect worksheet.is_locked(cell) == (owner is some(paper) and paper < pile.size - 1)
      expect worksheet.trials_locking(cell) == pile.size - 1 - (owner else pile.size - 1)
      expect worksheet.crossed_out.has(guess_of(i))
        == (pile.filter_map(paper => paper.notes[i]).last() == true)
    }

    given = Cell { x: 3, y: 0 }
    expect worksheet.trial_of(given) is none and not worksheet.is_locked(given)
    expect reloaded(worksheet) == worksheet
  }
}

test "finishing keeps both trials, and fills in the floor" {
  var worksheet = Worksheet(plan_of("???"))
  for x in 0..2 {
    worksheet.open_trial()
    worksheet.mark(Cell { x, y: 0 }, :furniture)
  }

  worksheet.finish()
  expect worksheet.marks.drawing() == "##." and worksheet.trials.is_empty()
}
