import test_tabs { css, open_tab }
import ../playing { attribute_of, cell, mark, sample_slugs }
import ../rules/helpers { clues_of }

with test_tabs

test "a piece is uncovered and ticked off once it's closed in" {
  tab = open_tab("/")
  expect tab.texts(css(".size")) == ["2×1", "1×1"]
  mark(tab, "????? .???? #.??? #????")
  expect tab.count(css(".sheet")) == 2 and tab.count(css(".piece")) == 0
  expect tab.is_visible("0 of 2 found")

  mark(tab, "????? ????? ????? ?.???")
  expect tab.count(css(".sheet")) == 0
  expect tab.attribute(css(".piece[data-kind=loveseat]"), "transform") == "translate(50 300)"
  expect tab.attribute(css(".piece .uncovered > g"), "transform") == "rotate(270)"
  expect tab.is_visible("1 of 2 found") and tab.texts(css(".found .size")) == ["2×1"]
}

test "a shape that's no piece of the inventory is crossed out, and the others aren't" {
  tab = open_tab("/")
  mark(tab, "###?? ????? ????#")
  expect tab.count(css(".sheet")) == 4 and tab.count(css(".misfit")) == 3
  expect tab.is_visible("0 of 2 found")
}

test "a screen reader is told which cells are crossed out" {
  tab = open_tab("/")
  mark(tab, "????? ?#??? ??#??")
  expect tab.name_of(cell(1, 1)) == "row 2, column 2: furniture, crossed out"
  expect tab.name_of(cell(2, 2)) == "row 3, column 3: furniture, crossed out"
  tab.click(cell(1, 1))
  expect tab.name_of(cell(1, 1)) == "row 2, column 2: undecided"
  expect tab.name_of(cell(2, 2)) == "row 3, column 3: furniture"
}

test "one found piece ticks off only one of its kind" {
  tab = open_tab("/?room=boot-room")
  mark(tab, "???.# ????.")
  expect tab.texts(css(".size")) == ["3×1", "1×1", "1×1"]
    and tab.texts(css(".found .size")) == ["1×1"]
}

test "in every room, the inventory gives each piece's name, size and picture" {
  set_time_limit(120s)
  slug = sample_slugs[each(0..sample_slugs.size)]
  (tab, inventory) = (open_tab("/?room={slug}"), clues_of(slug).inventory)
  expect tab.count(css(".desk li")) == inventory.size
    and tab.is_visible("0 of {inventory.size} found")
  for index, kind in inventory {
    (name, size, view_box) = match kind {
      :dining_table => ("Dining table", "3×2", "-150 -100 300 200")
      :round_table => ("Round table", "2×2", "-100 -100 200 200")
      :long_sofa => ("Long sofa", "4×1", "-200 -50 400 100")
      :sofa => ("Sofa", "3×1", "-150 -50 300 100")
      :loveseat => ("Loveseat", "2×1", "-100 -50 200 100")
      :side_table => ("Side table", "1×1", "-50 -50 100 100")
    }

    item = ".desk li:nth-child({index + 1})"
    expect tab.texts(css("{item} .size")) == [size] and tab.name_of(css("{item} .picture")) == name
    expect tab.texts(css("{item} .name")) == [name]
    expect attribute_of(tab, "{item} .picture", "viewBox") == view_box
    expect tab.count(css("{item} .kind-{kind.name}")) == 1
  }
}
