import ./helpers { log_of, plan_of, pose }
import ./workings { Workings }

test "given cells and the walls can't be marked" {
  var sheet = Worksheet(plan_of(".?#"))
  for x in -1..=3 { sheet.mark(Cell { x, y: 0 }, :furniture) }
  expect sheet.marks.drawing() == ".##"
  for x in -1..=3 { sheet.mark(Cell { x, y: 0 }, :undecided) }
  expect sheet.marks.drawing() == ".?#"
}

test "marks are copied round the givens, and only from a plan of the same size" {
  var sheet = Worksheet(plan_of(".??"))
  sheet.copy_from(plan_of("####"))
  expect sheet.marks.drawing() == ".??"
  sheet.copy_from(plan_of("##."))
  expect sheet.marks.drawing() == ".#."
}

// Three cells and three lengths are few enough for the steps to keep meeting.
type Few = Int where 0 <= it <= 2
type Step = mark(Few, Mark) | note(Few, Bool) | open(Few?) | end(Ending)

fn guess_of(length: Few) -> Guess { Guess { log: 0, run: 0, length } }

// The model is a pile of tracing paper. Each sheet has only what was written on it, and the sure
// marks are at the bottom.
data Tracing {
  marks: List<Mark> = [:undecided, :undecided, :undecided],
  notes: List<Bool?> = [none, none, none],
  trying: Few? = none,
}

fn take_step(edit pile: List<Tracing>, step: Step) {
  top = pile.size - 1
  match step {
    :mark(x, mark) => if pile[..top].all(under => under.marks[x] == :undecided) {
      pile[top].marks[x] = mark
    }
    :note(length, is_crossed_out) => pile[top].notes[length] = is_crossed_out
    :open(trying) => if top < 2 { pile.push(Tracing { trying }) }
    :end(_) if top == 0 => {}
    :end(:drop) => pile.truncate(top)
    :end(:rule_out) => {
      length = pile[top].trying else return
      pile.truncate(top)
      pile[top - 1].notes[length] = true
    }
    :end(:keep) => {
      kept = pile.remove(top)
      for i in 0..3 {
        if kept.marks[i] != :undecided { pile[top - 1].marks[i] = kept.marks[i] }
        if kept.notes[i] is not none { pile[top - 1].notes[i] = kept.notes[i] }
      }
    }
  }
}

fn reloaded(sheet: Worksheet) -> Worksheet {
  var loaded = Worksheet(sheet.givens)
  loaded.copy_from(plan_of(sheet.marks_at(0).drawing()))
  workings = json.decode<Workings>(json.encode(Workings.of(sheet)))
  workings.replay(edit loaded, [log_of(pose(0, 0, :east), "~")])
  loaded
}

test "trials and notes behave as a pile of tracing paper would, and can be saved at any step" (
  steps: List<Step>,
) {
  var sheet = Worksheet(plan_of("???#")), pile: List<Tracing> = [Tracing {}]
  for step in steps {
    take_step(edit pile, step)
    match step {
      :mark(x, mark) => sheet.mark(Cell { x, y: 0 }, mark)
      :note(length, is_crossed_out) => sheet.set_crossed_out(guess_of(length), is_crossed_out)
      :open(trying) => sheet.open_trial(guess: trying.map(guess_of))
      :end(ending) => sheet.end_trial(ending)
    }

    expect sheet.trials.map(trial => trial.guess)
      == pile[1..].map(paper => paper.trying.map(guess_of))
    for i in 0..3 {
      cell = Cell { x: i, y: 0 }
      owner = pile.find_where(paper => paper.marks[i] != :undecided)
      expect sheet.marks.at(cell) == pile[owner else 0].marks[i]
      expect sheet.trial_of(cell) == if owner == 0 { none } else { owner }
      expect sheet.is_locked(cell) == (owner is some(paper) and paper < pile.size - 1)
      expect sheet.trials_locking(cell) == pile.size - 1 - (owner else pile.size - 1)
      expect sheet.crossed_out.has(guess_of(i))
        == (pile.filter_map(paper => paper.notes[i]).last() == true)
    }

    given = Cell { x: 3, y: 0 }
    expect sheet.trial_of(given) is none and not sheet.is_locked(given)
    expect reloaded(sheet) == sheet
  }
}

test "finishing keeps both trials, and fills in the floor" {
  var sheet = Worksheet(plan_of("???"))
  for x in 0..2 {
    sheet.open_trial()
    sheet.mark(Cell { x, y: 0 }, :furniture)
  }

  sheet.finish()
  expect sheet.marks.drawing() == "##." and sheet.trials.is_empty()
}
