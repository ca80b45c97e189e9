import test_tabs { css, open_tab }

with test_tabs

test "the first room shows its log and its dock" {
  tab = open_tab("/")
  expect tab.texts(css("h2")) == ["The Hallway"]
  expect tab.texts(css(".distance")) == ["2", "3", "3", "2", "3"]
  expect tab.is_visible("Log A, from row 4, column 4: left 2, up 3, right 3, down 2, left 3")
  expect tab.attribute(css(".dock"), "transform") == "translate(350 350)"
}
