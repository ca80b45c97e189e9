import test_tabs { css, open_tab }
import ../playing { mark }

with test_tabs

test "a piece is uncovered and ticked off once it's closed in" {
  tab = open_tab("/")
  expect tab.texts(css(".size")) == ["2×1", "1×1"]
  mark(tab, "????? .???? #.??? #????")
  expect tab.count(css(".sheet")) == 2 and tab.count(css(".piece")) == 0
  expect tab.is_visible("0 of 2 found")

  mark(tab, "????? ????? ????? ?.???")
  expect tab.count(css(".sheet")) == 0
  expect tab.attribute(css(".piece[data-kind=loveseat]"), "transform") == "translate(50 300)"
  expect tab.attribute(css(".piece .uncovered > g"), "transform") == "rotate(270)"
  expect tab.is_visible("1 of 2 found") and tab.texts(css(".found .size")) == ["2×1"]
}

test "a shape that's no piece of the inventory is crossed out, and the others aren't" {
  tab = open_tab("/")
  mark(tab, "###?? ????? ????#")
  expect tab.count(css(".sheet")) == 4 and tab.count(css(".misfit")) == 3
  expect tab.is_visible("0 of 2 found")
}

test "one found piece ticks off only one of its kind" {
  tab = open_tab("/?room=boot-room")
  mark(tab, "???.# ????.")
  expect tab.texts(css(".size")) == ["3×1", "1×1", "1×1"]
    and tab.texts(css(".found .size")) == ["1×1"]
}
