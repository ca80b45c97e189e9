// Which windows get which layout. phone.tests and sideways.tests have what each one shows.
import test_tabs { BrowserTab, css }
import ./playing { desktop }

with test_tabs

// Says whether something is wholly under the room, or wholly beside it.
fn side_of_room(tab: BrowserTab, selector: Str) -> Text {
  (room, box) = (tab.bounding_box(css(".walls")), tab.bounding_box(css(selector)))
  if box.x >= room.x + room.width { return "beside" }
  if box.y >= room.y + room.height { "under" } else { "over" }
}

test "the layout changes at just these sizes, and nothing runs off the side" {
  set_time_limit(120s)
  (sizes, tools, logs, has_inventory_button) = each(
    ([(896, 800), (559, 480), (560, 481)], "under", "under", true),
    ([(560, 480), (992, 480), (844, 390)], "beside", "beside", false),
    ([(897, 800), (993, 480), (992, 481)], "under", "beside", false),
  )

  (width, height) = sizes[each(0..sizes.size)]
  tab = desktop.resized(width, height).open("ballroom")
  expect side_of_room(tab, ".toolbar") == tools and side_of_room(tab, ".logs") == logs
  expect tab.is_visible("Inventory") == has_inventory_button
  expect not tab.overflows_horizontally(css("html"))
}
