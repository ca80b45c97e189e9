import test_tabs { BrowserTab, css, open_tab }
import ../playing {
  cat_says, cell, choose_log, mark, open_trials, save_marks, shown_lengths, shown_marks,
  shown_pencil, take_hints,
}

with test_tabs

fn lengths_of(tab: BrowserTab, letter: Str) -> Text {
  choose_log(tab, letter)
  shown_lengths(tab)
}

test "in the boot room, one length is tried and ruled out, and the other is kept" {
  set_time_limit(120s)
  tab = open_tab("/?room=boot-room")
  take_hints(tab, 4)
  before = shown_marks(tab)
  expect lengths_of(tab, "B") == "" and lengths_of(tab, "A") == "0 1"
  tab.click("Try 0")
  expect shown_marks(tab) == "#{before[1..]}"
    and shown_pencil(tab) == "1---- ----- ----- ----- -----"
  expect open_trials(tab) == ["Trial 1: A's run 1 is 0"]
  expect tab.texts(css(".trials [role=status]")) == ["1 trial is open. Trial 1: A's run 1 is 0."]
  mark(tab, "????? ??..# ????? ???.?")
  expect shown_pencil(tab) == "1---- --111 ----- ---1- -----"
  expect tab.texts(css(".ghost-status"))
    == ["Ghost A should bump after 2 cells, but there's floor ahead. It's at row 4, column 4."]

  tab.click("Rule it out")
  for _ in 0..2 {
    expect shown_marks(tab) == before and open_trials(tab).is_empty()
    expect shown_lengths(tab) == "(0) 1" and tab.is_disabled("0, crossed out")
    expect tab.texts(css(".lengths [role=status]"))
      == ["Lengths for run 1 of log A: 0 (crossed out), 1."]
    tab.reload()
  }

  tab.click("Try 1")
  expect shown_marks(tab) == ".{before[1..]}"
    and shown_pencil(tab) == "1---- ----- ----- ----- -----"
  tab.click("Hint")
  expect tab.count(css(".ring")) == 3 and cat_says(tab).starts_with("Run 2 of log A is 3")
  tab.click("Keep")
  expect tab.name_of(cell(0, 0)).starts_with("row 1, column 1: floor")
    and tab.count(css(".pencil")) == 0
  tab.click("Hint")
  expect tab.count(css(".ring")) > 0
}

test "in the ballroom, a length that's ruled out inside a trial comes back when that trial is dropped" {
  set_time_limit(240s)
  tab = open_tab("/?room=ballroom")
  take_hints(tab, 14)
  before = shown_marks(tab)
  expect lengths_of(tab, "C") == "0 1 6" and lengths_of(tab, "E") == "0 2 3 4 5"
  expect lengths_of(tab, "A") == "3 4 5 6 7"
  tab.click("Try 7")
  expect shown_marks(tab).words().list()[1] == "........#?"
  expect shown_pencil(tab) == "---------- ----1111--" + " ----------".repeat(7)
  expect lengths_of(tab, "E") == "0 2 4 5"

  tab.click("Try 2")
  for _ in 0..2 {
    expect open_trials(tab) == ["Trial 1: A's run 3 is 7", "Trial 2: E's run 1 is 2"]
    expect tab.name_of(cell(7, 4)).starts_with("row 5, column 8: pencil floor, trial 2")
    expect tab.name_of(cell(7, 2)).starts_with("row 3, column 8: pencil furniture, trial 2")
    expect tab.count(css(".still .pencil-2")) == 2
    expect tab.count(css(".strip.log-0 [data-outcome=bumped_early]")) == 1
    tab.click("Erase")
    tab.click(cell(4, 1))
    expect tab.name_of(cell(4, 1)) == "row 2, column 5: pencil floor, trial 1, locked"
    expect cat_says(tab).contains("locked")
    expect lengths_of(tab, "C") == "0 1 6" and tab.is_disabled("Try 6") and tab.is_disabled("Try")
    tab.reload()
  }

  tab.click("Rule it out")
  expect open_trials(tab) == ["Trial 1: A's run 3 is 7"] and lengths_of(tab, "E") == "0 (2) 4 5"
  tab.click("Drop")
  expect shown_marks(tab) == before and shown_lengths(tab) == "0 2 3 4 5"
}

test "the true length can be crossed out without a word from the cat, and Start over asks first" {
  set_time_limit(120s)
  tab = open_tab("/?room=boot-room")
  before = (shown_marks(tab), cat_says(tab))
  tab.click("Cross out 1")
  expect shown_lengths(tab) == "0 (1)" and (shown_marks(tab), cat_says(tab)) == before
  tab.click("Start over")
  tab.click("Erase my marks")
  expect shown_lengths(tab) == "0 1"
  tab.click("Undo")
  expect shown_lengths(tab) == "0 (1)"
  tab.click("Restore 1")
  expect tab.is_enabled("Try 1") and tab.is_disabled("Start over")
}

test "notes can be changed with two trials open, in either tab, and are kept or dropped with a trial" {
  set_time_limit(120s)
  (tab, other) = (open_tab("/?room=boot-room"), open_tab("/?room=boot-room"))
  for button in ["Cross out 0", "Try", "Try", "Restore 0"] { tab.click(button) }
  other.click("Cross out 1")
  tab.click("Keep")
  tab.reload()
  expect shown_lengths(tab) == "0 (1)"
  tab.click("Drop")
  expect shown_lengths(tab) == "(0) 1" and shown_lengths(other) == "(0) 1"
}

test "by keyboard, each note, try and ending is one step, and the focus isn't lost" {
  tab = open_tab("/?room=boot-room")
  tab.press_in("Cross out 1", "enter")
  expect tab.is_focused("Restore 1")
  tab.press_in("Try 0", "enter")
  expect tab.is_focused(css(".lengths"))
  tab.press("r")
  states = [("0 1", 0), ("0 (1)", 0), ("", 1), ("(0) (1)", 0)]
  for (lengths, trials) in states.reversed() {
    expect shown_lengths(tab) == lengths and open_trials(tab).size == trials
    tab.press("ctrl+z")
  }

  for (lengths, trials) in states {
    expect shown_lengths(tab) == lengths and open_trials(tab).size == trials
    tab.press("ctrl+shift+z")
  }
}

test "trying a length can solve the room" {
  tab = open_tab("/?room=kitchen")
  save_marks(tab, "kitchen", "#????#? ??????? ??????? #?#??## ??#??## ?????##")
  tab.click("Try 2")
  expect tab.is_visible("Skip ride") and open_trials(tab).is_empty() and shown_lengths(tab) == ""
}
