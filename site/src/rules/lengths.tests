import ./helpers { log_of, plan_of, pose }
import ./plan { Mark }

// The log starts in the top left corner, facing right.
fn hidden_in(drawing: Str, entries: Str) -> HiddenRun? {
  hidden_run(plan_of(drawing), [log_of(pose(0, 0, :east), entries)], 0)
}

test "lengths stop at a wall or at furniture, and leave out those with floor just past them" {
  expect hidden_in(".???", "~")?.lengths == [0, 1, 2, 3]
  expect hidden_in("..?.?#?", "~")?.lengths == [1, 3, 4]
  expect hidden_in(".?..", "~")?.lengths == [0, 3]
}

test "later runs don't count" { expect hidden_in(".??", "~ 5")?.lengths == [0, 1, 2] }

test "none are listed unless the ghost is waiting in a hidden run" {
  expect hidden_in(".?? ???", "2 ~") is none
  expect hidden_in("..# ???", "~") is none
  expect hidden_in("..# ???", "2 ~") is none
  expect hidden_in("... ???", "2 ~")
    == HiddenRun { log: 0, run: 1, from: pose(2, 0, :south), lengths: [0, 1] }
}

test "in every short row, the lengths are just those that some way of filling it in would give" {
  for code in 0..3.pow(5) {
    row = List.filled_by(5, x => Mark.all[code / 3.pow(x) % 3])
    hidden = hidden_in("." + row.map(mark => "{mark.symbol}").join(""), "~") else continue
    lengths = List.filled_by(32, filling => {
      var x = 0
      while x < 5 and (row[x] == :floor or (row[x] == :undecided and ((filling >> x) & 1) == 1)) {
        x += 1
      }

      Size(x)
    })

    expect hidden.lengths == Set.of(lengths).keys().sorted()
  }
}

fn tried(drawing: Str, length: Size, is_crossed_out: Bool = false) -> (Text, Int) {
  var worksheet = Worksheet(plan_of(drawing))
  hidden = hidden_in(drawing, "~ 1") else panic("it has no lengths")
  worksheet.set_crossed_out(hidden.guess(length), is_crossed_out)
  hidden.try_length(edit worksheet, length)
  (worksheet.marks.drawing(), worksheet.trials.size)
}

test "trying a length pencils in just that run, unless it's unlisted or crossed out" {
  expect tried(".?.?? ?????", 0) == (".#.?? ?????", 1)
  expect tried(".?.?? ?????", 2) == ("...#? ?????", 1)
  expect tried(".?.?? ?????", 4) == ("..... ?????", 1)
  expect tried(".?.?? ?????", 1) == (".?.?? ?????", 0)
  expect tried(".?.?? ?????", 2, is_crossed_out: true) == (".?.?? ?????", 0)
}
