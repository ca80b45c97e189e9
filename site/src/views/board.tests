import test_tabs { css, open_tab }
import ../playing { attribute_of, letters, middle_of, sample_slugs, shown_marks }
import ../rules/helpers { clues_of }

with test_tabs

test "in every room, each dock has its log's place and heading, and shares its letter with its ghost" {
  set_time_limit(120s)
  slug = sample_slugs[each(0..sample_slugs.size)]
  (tab, logs) = (open_tab("/?room={slug}"), clues_of(slug).logs)
  expect tab.count(css(".dock")) == logs.size and tab.count(css(".figure")) == logs.size
  for index, log in logs {
    letter = letters[index]
    (x, y) = (log.dock.cell.x, log.dock.cell.y)
    expect tab.texts(css(".dock.log-{index} text")) == [letter]
    expect tab.texts(css(".ghost-letter.log-{index} text")) == [letter]

    // A ghost may already have left its dock. secrecy.tests checks the rest of the label.
    expect tab.name_of(css("#cell-{x}-{y}")).cut_text(", ghost").0
      == "row {y + 1}, column {x + 1}: dock {letter}"
    expect attribute_of(tab, ".dock.log-{index}", "transform") == middle_of(x, y)
    degrees = [270, 0, 90, 180][Int(log.dock.heading)]
    expect attribute_of(tab, ".dock.log-{index} .way", "transform") == "rotate({degrees})"
  }
}

test "every room opens with just its givens, and a pin in each cell of given furniture" {
  set_time_limit(120s)
  slug = sample_slugs[each(0..sample_slugs.size)]
  (tab, givens) = (open_tab("/?room={slug}"), clues_of(slug).givens)
  expect shown_marks(tab) == givens.drawing()
  pinned = givens.cells().filter(cell => givens.is_furniture(cell))
  expect tab.count(css(".pin")) == pinned.size
  for cell in pinned {
    expect tab.count(css(".pin[transform='{middle_of(cell.x, cell.y)}']")) == 1
  }
}
