import test_tabs { BrowserTab, becomes_true, css, open_tab, wait }
import ./playing { mark, solve_hallway }

with test_tabs

fn solved_boot_room() -> BrowserTab {
  tab = open_tab("/?room=boot-room")
  tab.set_frame_rate(20)
  mark(tab, "????# ????? #???? #??#? #????")
  tab
}

test "the ride drives every log, lifts the tail, and leaves the cat asleep on the sofa" {
  set_time_limit(120s)
  tab = solved_boot_room()
  expect tab.count(css(".tail")) == 1
    and tab.count(css(".fluff")) > 10
    and tab.count(css(".figure")) == 0
  expect becomes_true(5s, () => tab.count(css(".tail")) == 0)
  expect tab.texts(css(".strip.log-0 .distance")) == ["1", "3", "2", "2"]
  expect tab.count(css(".log-1 [data-outcome=bumped]")) == 0

  expect becomes_true(20s, () => tab.is_visible("Ride again"))
  expect tab.attribute(css(".route.log-0 .line"), "points")
    == "50,150 50,50 50,50 350,50 350,50 350,250 350,250 150,250 150,250"
  expect tab.attribute(css(".route.log-1 .line"), "points")
    == "150,250 450,250 450,250 450,450 450,450 150,450 150,450 150,50 150,50"
  expect tab.attribute(css(".cat"), "transform") == "translate(50,350) scale(1.00)"
  expect tab.count(css(".fluff")) == 0 and tab.count(css(".snore")) == 1
  expect tab.attribute(css(".strip.log-1"), "aria-pressed") == "true"
}

test "the ride can be skipped and taken again, and a reload doesn't replay it" {
  tab = solved_boot_room()
  tab.click("Skip ride")
  expect tab.texts(css(".revealed")) == ["1"]
  expect tab.is_focused("Ride again")
  tab.click("Ride again")
  expect tab.count(css(".revealed")) == 0
  tab.reload()
  expect tab.is_visible("Ride again")
}

test "leaving or starting over in the middle of a ride ends it" {
  set_time_limit(120s)
  tab = solved_boot_room()
  wait(4s)
  tab.click(each("Next room", "Start over"))
  wait(3s)
  expect tab.count(css(".vacuum")) == 0 and tab.count(css(".figure")) == 2
  expect tab.count(css(".revealed")) == 0 and tab.is_visible("Furniture")
}

test "before the room is solved, a tail stays down and shows only what the marks say" {
  tab = open_tab("/?room=boot-room")
  expect tab.count(css(".pencilled")) == 0
  mark(tab, "#")
  expect tab.texts(css(".pencilled")) == ["0"] and tab.count(css(".tail")) == 1
}

test "someone who prefers less motion only gets the ride by asking" {
  tab = open_tab("/")
  tab.set_reduced_motion(true)
  solve_hallway(tab)
  tab.click("Ride again")
  expect tab.is_visible("Skip ride")
}
