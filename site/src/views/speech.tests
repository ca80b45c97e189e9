import test_tabs { open_tab }
import ../playing { cat_says, mark }

with test_tabs

test "the cat objects to marks that are plainly wrong" {
  (marks, words) = each(
    ("????? ????? ????? ??#??", "That can't be right. Ghost A"),
    ("###", "We have no spare furniture"),
    ("##??#", "That looks like all of the furniture, but log A"),
  )

  tab = open_tab("/")
  mark(tab, marks)
  expect cat_says(tab).starts_with(words)
}
