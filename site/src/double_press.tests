import test_tabs { open_tab }
import ./playing { shown_marks }

with test_tabs

test "a double click on a room in the picker opens it, and marks nothing" {
  tab = open_tab("/")
  tab.click("Rooms")
  tab.double_click("The Boot Room")
  expect shown_marks(tab) == "????? .???? ?.??? ????? ?????"
}
