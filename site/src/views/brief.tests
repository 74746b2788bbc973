import test_tabs { open_tab }
import ../player { flood_floor, hold, lay_the_last_three, stock }

with test_tabs

test "a new crate asks before it takes up any work, and is still there after a reload" {
  tab = open_tab("/")
  hold(tab, "0-0-1", spacers: 3)
  tab.click("Lay it")
  tab.click("New crate")
  tab.click("Cancel")
  expect stock(tab)[0] == "2 tiles left"
  tab.click("New crate")
  tab.click("Swap")
  expect stock(tab)[0] == "20 tiles left" and tab.is_disabled("Undo")
  before = tab.screen()
  tab.reload()
  expect tab.screen() == before
  tab.click("First crate")
  expect stock(tab) == ["3 tiles left", "5 left"]
}

test "a new crate asks before it takes up a floor that has just passed" {
  tab = open_tab("/")
  lay_the_last_three(tab)
  flood_floor(tab)
  tab.click("New crate")
  expect stock(tab)[0] == "0 tiles left"
  tab.click("Cancel")
  expect stock(tab)[0] == "0 tiles left"
}
