import test_tabs { BrowserTab, css, open_tab }
import ../playing { save_marks }
import ../rules/helpers { answer_to, clues_of }

with test_tabs

// Draws the room with a # for each cell that a piece's picture reaches into on the screen.
fn covered_cells(tab: BrowserTab) -> Text {
  pictures = tab.bounding_boxes(css(".walls .piece"))
  symbols = tab.bounding_boxes(css("[role=gridcell]"))
    .map(box => if pictures.any(picture => picture.overlaps(box)) { "#" } else { "." })
  symbols.chunks(symbols.size / tab.count(css("[role=row]"))).map(row => row.join("")).join(" ")
}

fn open_marked(slug: Str, marks: Str) -> BrowserTab {
  tab = open_tab("/?room={slug}")

  // A piece would otherwise still be growing to its size.
  tab.set_reduced_motion(true)
  save_marks(tab, slug, marks)
  tab
}

test "every kind of piece covers just its own cells, either way round and by any wall" {
  set_time_limit(120s)
  marks = each(
    "...###.##. ...###.##. .......... ####.###.. .......... ##.#...... .......... .......... ..........",
    ".......... .......... .......... .......... .......... ####...... .....##.#. ###....... ###.###...",
    "##.#...... ##.#...... ##.#...... ...#...... .......... #.#....... #.#....... #......... ..........",
    ".....##..# .....##..# .....##..# .........# .......... .......... .......#.. .......#.# .......#.#",
  )
  expect covered_cells(open_marked("ballroom", marks)) == marks
}

test "in a solved room, the pieces cover just the furniture" {
  set_time_limit(120s)
  slug = each("gallery", "attic", "ballroom", "grand-1")
  tab = open_marked(slug, answer_to(slug))
  expect covered_cells(tab) == answer_to(slug)
  expect tab.count(css(".piece")) == clues_of(slug).inventory.size
}
