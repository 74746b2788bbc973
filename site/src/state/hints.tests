import test_tabs { open_tab, role }
import ../player { flood_floor, report, stock }

with test_tabs

test "hints mend the callback, and change nothing until they're taken" {
  tab = open_tab("/")
  tab.click("Hint")
  tab.click(role(:tab, "The callback"))
  tab.click("Hint")
  expect report(tab).starts_with("Lift the striped tiles") and stock(tab)[0] == "0 tiles left"
  tab.click("Lift 6 tiles")
  expect report(tab).starts_with("Pick a tile")
  for _ in 0..6 {
    tab.click("Hint")
    tab.click("Lay it")
  }

  flood_floor(tab)
  expect report(tab).starts_with("Every drop found the drain.")
}
