import test_tabs { css, open_tab }

with test_tabs

test "the page opens on a floor that's nearly laid" {
  tab = open_tab("/")
  expect tab.name_of(css("#floor")) == "The shower floor, with 21 of 24 tiles laid"
}
