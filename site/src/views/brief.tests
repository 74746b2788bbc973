import test_tabs { open_tab, wait }
import ../player { flood_floor, hold, lay_the_last_three, stock }
import ../rules/examples { cloakroom }
import ../rules/puzzle { Puzzle }
import ../rules/saved_floor { SavedFloor }
import ../saves { open_floor }

with test_tabs

test "a new crate asks before it takes up any work, and is still there after a reload" {
  tab = open_tab("/")
  hold(tab, "0-0-1", spacers: 3)
  tab.click("Lay it")
  tab.click("New crate")
  tab.click("Cancel")
  expect stock(tab)[0] == "2 tiles left"
  tab.click("New crate")
  tab.click("Swap")
  expect stock(tab)[0] == "20 tiles left" and tab.is_disabled("Undo")
  before = tab.screen()
  tab.reload()
  expect tab.screen() == before
  tab.click("First crate")
  expect stock(tab) == ["3 tiles left", "5 left"]
}

test "a new crate asks before it takes up a floor that has just passed" {
  tab = open_tab("/")
  lay_the_last_three(tab)
  flood_floor(tab)
  tab.click("New crate")
  expect stock(tab)[0] == "0 tiles left"
  tab.click("Cancel")
  expect stock(tab)[0] == "0 tiles left"
}

test "either swap asks first, however far the floor and its flood have got" {
  set_time_limit(3m)
  var laid = Puzzle(cloakroom, crate_number: 1).start.crate.plan
  if each(true, false) { _ = laid.lift(copy laid.room.cells[0]) }
  tab = open_floor(cloakroom, SavedFloor(laid, 1))
  tab.set_frame_rate(4)
  before = stock(tab)
  for flood in ["untried", "running", "over"] {
    if flood == "running" { tab.click("Flood the floor") }
    if flood == "over" { wait(8s) }
    for button in ["New crate", "First crate"] {
      tab.click(button)
      expect stock(tab) == before
      tab.click("Cancel")
    }
  }

  expect stock(tab) == before
}
