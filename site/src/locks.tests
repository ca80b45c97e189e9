// The marks that a trial locks, and what the cat says of them after a click or in a hint.
import test_tabs { css, open_tab }
import ./playing {
  blank_hallway, cat_says, cell, expect_two_trials, mark, open_trials, open_two_trials,
  shown_lengths, shown_marks, shown_pencil, shown_rings,
}

with test_tabs

test "the eraser can be dragged from a locked mark or to one, and takes only the trial's own" {
  set_time_limit(120s)
  tab = open_two_trials()
  tab.click("Erase")
  each(tab.drag(cell(0, 2), cell(0, 3)), tab.drag(cell(0, 3), cell(0, 2)))
  expect shown_pencil(tab) == "----- ----- 1---- -----" and not cat_says(tab).contains("locked")
}

test "a click or a key on a locked mark has the cat say why, until the next change" {
  set_time_limit(120s)
  tab = open_two_trials()
  greeting = cat_says(tab)
  for brush in ["Floor", "Furniture", "Erase"] {
    tab.click(brush)
    tab.click(cell(0, 2))
    expect cat_says(tab)
      .starts_with("You marked row 3, column 1 before this trial, so it's locked.")
    expect_two_trials(tab)

    // A dock was never the player's to change.
    tab.click(cell(3, 3))
    expect cat_says(tab) == greeting
  }

  tab.press_in(cell(0, 2), "delete")
  expect cat_says(tab).contains("locked")
  tab.click("Keep")
  expect cat_says(tab) == greeting
  tab.press_in(cell(0, 2), "delete")
  expect shown_pencil(tab) == "----- ----- ----- 1----"
}

test "the cat asks for both trials to be ended if both lock a mark, and otherwise for just this one" {
  set_time_limit(120s)
  tab = open_tab("/")
  for place in [cell(0, 3), cell(0, 0)] {
    tab.click(place)
    tab.click("Try")
  }

  tab.click(cell(0, 3))
  expect cat_says(tab)
    == "You marked row 4, column 1 before these trials, so it's locked. Keep or drop both trials first."
  tab.click(cell(0, 0))
  expect cat_says(tab)
    == "You marked row 1, column 1 before this trial, so it's locked. Keep or drop this trial first."

  tab.click("Keep")
  tab.click(cell(0, 0))
  expect shown_marks(tab) == "????? ????? ????? .??.?"
  tab.click(cell(0, 3))
  expect cat_says(tab).ends_with("Keep or drop this trial first.")
}

test "a click on a locked mark has the cat say why even over a hint, whose rings stay" {
  set_time_limit(120s)
  tab = open_tab("/")
  mark(tab, ".")
  tab.click("Try")
  tab.click("Hint")
  tab.click(cell(0, 0))
  expect cat_says(tab).starts_with("You marked row 1, column 1 before this trial, so it's locked.")
  expect shown_rings(tab) == "????? ????? ????? #..??" and tab.count(css(".answers")) == 0
  each(tab.click("Hint"), tab.press_in(cell(2, 3), "f"))
  expect cat_says(tab).starts_with("Run 1 of log A is 2") and tab.is_visible("Mark it for me")
  tab.click("Got it")
  expect cat_says(tab).starts_with("Where's the furniture?")
}

test "she goes on saying why after a note, until Undo takes the note back" {
  tab = open_tab("/?room=boot-room")
  for target in [cell(4, 4), "Try", cell(4, 4), "Cross out 0"] { tab.click(target) }
  expect cat_says(tab).contains("it's locked") and shown_lengths(tab) == "(0) 1"
  tab.click("Undo")
  expect cat_says(tab).starts_with("Oh, is my tail in the way?")
  expect shown_lengths(tab) == "0 1" and open_trials(tab) == ["Trial 1"]
}

test "Undo or Redo with no step to take puts a hint away, but she goes on saying why" {
  tab = open_two_trials()
  tab.reload()
  for target in ["Hint", cell(0, 2)] { tab.click(target) }
  expect tab.count(css(".ring")) > 0
  tab.press(each("ctrl+z", "ctrl+shift+z"))
  expect tab.count(css(".ring")) == 0 and cat_says(tab).contains("it's locked")
}

test "a wrong mark that's locked is ringed, and the cat says which trials to end before erasing it" {
  set_time_limit(120s)
  (trials, which) = each((1, "this trial"), (2, "both trials"))
  tab = open_tab("/")
  mark(tab, "????? ??#??")
  for _ in 0..trials { tab.click("Try") }

  // Wrong pencil can be erased at once, so it comes first, though it's further down the room.
  mark(tab, "????? ????? ????#")
  tab.click("Hint")
  expect shown_rings(tab) == "????? ????? ????x ?????"
  tab.click("Erase it")
  tab.click("Hint")
  expect shown_rings(tab) == "????? ??x?? ????? ?????"
  expect cat_says(tab)
    == "I'd look again at row 2, column 3. It's locked, so keep or drop {which}, and then erase it."
  expect tab.texts(css(".answers button")) == ["Got it"]

  key = each("k", "d")
  for _ in 0..trials { tab.press(key) }
  tab.click("Hint")
  tab.click("Erase it")
  expect shown_marks(tab) == blank_hallway
}

test "ending the trials that the cat names unlocks the cell, and ending fewer doesn't" {
  set_time_limit(120s)
  (marked_in, open) = each((0, 1), (0, 2), (1, 2))
  (mark_key, asks_for_hint) = each(("x", false), ("f", false), ("f", true))
  (tab, loveseat) = (open_tab("/"), cell(0, 3))
  for trials in 0..open {
    if trials == marked_in { tab.press_in(loveseat, mark_key) }
    tab.press("t")
  }

  if asks_for_hint { tab.press("h") } else { tab.press_in(loveseat, "delete") }
  expect cat_says(tab).contains("row 4, column 1")
  named = if cat_says(tab).contains("or drop both trials") { 2 } else { 1 }
  for _ in 0..named {
    expect tab.name_of(loveseat).contains("locked")
    tab.press(each("k", "d"))
  }

  tab.press_in(loveseat, "delete")
  expect shown_marks(tab) == blank_hallway
}
