import test_tabs { css, open_tab, role }

with test_tabs

test "the crate's rows don't run into each other in a short window" {
  tab = open_tab("/")
  tab.resize(1024, 600)
  tab.click(role(:tab, "The hotel suite"))
  pictures = tab.bounding_boxes(css(".slot canvas"))
  expect pictures.count(picture => picture.overlaps(pictures[0])) == 1
}
