import json
import test_tabs { BrowserTab, css, open_blank_tab, open_tab }
import ./playing { mark, save_key, shown_marks, solve_hallway }
import ./rules/catalog { house_rooms }
import ./rules/helpers { answer_to }

with test_tabs

fn heading(tab: BrowserTab) -> List<Text> { tab.texts(css("hgroup > *")) }

test "the picker leads to a room, and Back leads home, with nothing left to undo" {
  tab = open_tab("/")
  mark(tab, "#")
  tab.click("Rooms")
  tab.click("The Ballroom")
  expect heading(tab) == ["The Ballroom", "Room 12 of 12"] and tab.count(css("dialog")) == 0
  expect tab.is_disabled("Undo")
  tab.click(css(".strip.log-4"))
  tab.back()
  expect tab.address() == "/?room=hallway" and shown_marks(tab) == "#???? ????? ????? ???.?"
  expect tab.attribute(css(".strip"), "aria-pressed") == "true"
}

test "a link to no room says so, and opens the first" {
  tab = open_tab("/?room=cellar")
  expect tab.is_visible("That link doesn't lead to a room.") and heading(tab)[0] == "The Hallway"
}

test "the next room is the next one that's unsolved" {
  tab = open_tab("/?room=boot-room")
  mark(tab, "????# ????? #???? #??#? #????")
  tab.visit("/?room=hallway")
  solve_hallway(tab)
  tab.click("Next room")
  expect heading(tab) == ["The Reading Nook", "Room 3 of 12"]
}

test "after the last room comes the first that's unsolved, and after the house a surprise" {
  set_time_limit(120s)
  house = house_rooms().map(room => room.slug())
  cases: List<(Text, List<Text>, Text)> = [
    ("ballroom", ["ballroom"], "The Hallway"),
    ("ballroom", house, "A Grand Room"),
    ("2027-01-08", [], "A Roomy Room"),
    ("cozy-1", [], "A Cozy Room"),
  ]

  (slug, solved, next) = cases[each(0..cases.size)]
  tab = open_tab("/?room={slug}")
  marks = "\{\"{slug}\":\"{answer_to(slug)}\"}"
  tab.store(:local, save_key, "\{\"marks\":{marks},\"solved\":{json.encode(solved)}}")
  tab.click("Next room")
  expect heading(tab)[0] == next and tab.is_visible("Hint")
}

test "a friend who follows a surprise's link gets the same logs" {
  tab = open_tab("/")
  tab.click("Rooms")
  tab.click("Cozy surprise, 6×6")
  friend = open_tab(tab.address(), browser: "friend")
  expect heading(friend)[0] == "A Cozy Room" and tab.count(css("[role=gridcell]")) == 36
  expect friend.texts(css(".strip")) == tab.texts(css(".strip"))
}

test "the daily room is the one for the player's own date" {
  var slugs = List<Text>()

  // These two zones are 25 hours apart, so they never share a date.
  for zone in ["Pacific/Pago_Pago", "Pacific/Kiritimati"] {
    tab = open_blank_tab(browser: zone)
    tab.set_time_zone(zone)
    tab.visit("/")
    tab.click("Rooms")
    tab.click("The Daily Room")
    slugs.push(tab.address())
  }

  expect slugs[0] < slugs[1]
  expect heading(open_tab("/?room=2027-01-08")) == ["The Daily Room", "January 8, 2027"]
}
