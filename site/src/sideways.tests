// What a phone shows when it's held sideways.
import test_tabs { BoundingBox, BrowserTab, css, open_blank_tab }
import ./playing { encloses }

with test_tabs

fn open_sideways(slug: Str, width: Int, height: Int) -> BrowserTab {
  tab = open_blank_tab()
  tab.add_touch_screen()
  tab.set_reduced_motion(true)
  tab.resize(width, height)
  tab.visit("/?room={slug}")
  tab
}

test "the ballroom's cells, the brushes and Undo are all on the screen" {
  set_time_limit(120s)
  height = each(390, 340)
  tab = open_sideways("ballroom", 844, height)
  screen = BoundingBox { x: 0.0, y: 0.0, width: 844.0, height: F64(height) }
  boxes = tab.bounding_boxes(css("[role=gridcell], .segmented button, [aria-label=Undo]"))
  expect boxes.size == 94 and boxes.all(box => encloses(screen, box))
}
