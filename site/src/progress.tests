import test_tabs { css, open_tab }
import ./playing {
  attribute_of, blank_hallway, cell, expect_two_trials, mark, open_trials, open_two_trials,
  save_key, save_marks, shown_marks, shown_pencil, solve_hallway,
}

with test_tabs

test "each room keeps its own marks, and a visit starts in the room that was last marked" {
  tab = open_tab("/")
  mark(tab, ".#")
  tab.visit("/?room=boot-room")
  mark(tab, "??#")
  tab.visit("/")
  expect shown_marks(tab) == "??#?? .???? ?.??? ????? ?????"
  tab.visit("/?room=hallway")
  expect shown_marks(tab) == ".#??? ????? ????? ???.?"
}

test "an undo is saved too" {
  tab = open_tab("/")
  mark(tab, ".#")
  tab.click("Undo")
  tab.reload()
  expect shown_marks(tab) == ".???? ????? ????? ???.?"
}

test "the right furniture solves the room, fills in its floor and locks it" {
  tab = open_tab("/")
  solve_hallway(tab)
  tab.click(cell(2, 0))
  tab.reload()
  expect shown_marks(tab) == "..... ..... #.... #...#"
  expect tab.is_visible("Next room") and tab.is_visible("2 of 2 found")
}

test "the whole inventory in the wrong place doesn't solve it" {
  tab = open_tab("/")
  mark(tab, "????? ????? #???# #????")
  expect not tab.is_visible("Next room") and tab.is_visible("Furniture")
}

test "a solved room can be started over, and still counts as clean" {
  tab = open_tab("/")
  solve_hallway(tab)
  tab.click("Start over")
  expect shown_marks(tab) == blank_hallway
  tab.click("Rooms")
  expect tab.is_visible("1 of 12 rooms clean")
    and tab.count(css("a[href='?room=hallway'] .clean")) == 1
}

test "two tabs share a room's marks, and one can't undo the other's" {
  (first, second) = (open_tab("/"), open_tab("/"))
  mark(first, ".")
  mark(second, "?#")
  expect shown_marks(first) == ".#??? ????? ????? ???.?" and first.is_disabled("Undo")
}

test "play in another room's tab leaves this one's undo alone" {
  (first, second) = (open_tab("/"), open_tab("/?room=attic"))
  mark(first, ".")
  mark(second, "#")
  expect shown_marks(first) == ".???? ????? ????? ???.?" and first.is_enabled("Undo")
}

test "saved marks that are damaged, or that cover a dock, do no harm" {
  tab = open_tab("/")
  text = each(
    "nonsense",
    `{"marks":{"hallway":"## ##"}}`,
    `{"marks":{"hallway":"????? ????? ????? ???#?"}}`,
  )
  tab.store(:local, save_key, text)
  tab.reload()
  expect shown_marks(tab) == blank_hallway and tab.count(css(".sheet")) == 0
}

test "the room can still be solved when nothing can be saved" {
  tab = open_tab("/")
  tab.set_storage_full(true)
  solve_hallway(tab)
  expect tab.is_visible("Next room")
}

test "the picker's pictures show what's been marked, and none of the answer" {
  tab = open_tab("/")
  mark(tab, ".#")
  tab.click("Rooms")
  expect tab.count(css("a[href='?room=hallway'] .lit")) == 3
  expect tab.count(css("a[href='?room=hallway'] .sheet")) == 1
  expect tab.count(css("a[href='?room=attic'] .lit")) == 4 and tab.count(css("dialog .piece")) == 0
}

test "a saved answer that has none of its floor is filled in, and gets its ride" {
  tab = open_tab("/")
  save_marks(tab, "hallway", "????? ????? #???? #??.#")
  if each(false, true) { tab.reload() }
  expect shown_marks(tab) == "..... ..... #.... #...#"
  expect tab.texts(css("[data-outcome=bumped]")) == ["2", "3", "3", "2", "3"]
  expect attribute_of(tab, ".route .line", "points").ends_with("450,250 450,250 150,250 150,250")
}

test "the picker's pictures keep their size and their givens, whatever was saved" {
  tab = open_tab("/")
  save_marks(tab, "hallway", each("## ##", "????? ????? ????? ???#?", "????? ????? ????? ?????"))
  tab.click("Rooms")
  picture = "a[href='?room=hallway'] .thumbnail"
  expect attribute_of(tab, picture, "viewBox") == "0 0 500 400"
  expect tab.count(css("{picture} .lit")) == 1
    and tab.count(css("{picture} .lit[x='300'][y='300']")) == 1
  expect tab.count(css("{picture} .sheet")) == 0 and tab.count(css("{picture} .piece")) == 0
}

test "trials last through a reload, another room and a second tab, and are still dropped one by one" {
  set_time_limit(120s)
  first = open_two_trials()
  first.reload()
  expect_two_trials(first)
  first.click("Rooms")
  expect first.count(css(".thumbnail .pencil")) == 2
  first.click("The Boot Room")
  expect open_trials(first).is_empty()
  first.back()
  expect_two_trials(first)

  second = open_tab("/")
  expect_two_trials(second)
  second.click("Drop")
  expect shown_marks(first) == "????? ????? #???? ???.?" and open_trials(first) == ["Trial 1"]
  first.click("Drop")
  expect shown_marks(second) == blank_hallway and open_trials(second).is_empty()
}

test "marks that were saved before there were trials open as sure ones" {
  tab = open_tab("/")
  save_marks(tab, "hallway", "????? ????? ????? #...?")
  tab.reload()
  expect shown_marks(tab) == "????? ????? ????? #...?"
    and shown_pencil(tab) == "----- ----- ----- -----"
}
