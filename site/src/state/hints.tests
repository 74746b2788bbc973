import test_tabs { css, open_tab, role }
import ../player { flood_floor, lay_by_hints, report, stock }
import ../rules/examples { failed_long_run, long_run }
import ../rules/samples { botch }
import ../rules/saved_floor { SavedFloor }
import ../saves { open_floor, open_sketch }

with test_tabs

test "hints mend the callback, and change nothing until they're taken" {
  tab = open_tab("/")
  tab.click("Hint")
  tab.click(role(:tab, "The callback"))
  tab.click("Hint")
  expect report(tab).starts_with("Lift the striped tiles") and stock(tab)[0] == "0 tiles left"
  tab.click("Lift 6 tiles")
  expect report(tab).starts_with("Pick a tile")
  for _ in 0..6 {
    tab.click("Hint")
    tab.click("Lay it")
  }

  flood_floor(tab)
  expect report(tab).starts_with("Every drop found the drain.")
}

test "lifting what the flood marks on the long run isn't a dead end" {
  tab = open_sketch(long_run, failed_long_run)
  flood_floor(tab)
  tab.click(css(".report button"))
  tab.click("Hint")
  expect report(tab) == "It fits here without a step."
}

test "whatever complete floor fails, lifting what the flood marks leads to a pass" {
  set_time_limit(5m)
  (puzzle, work) = botch(u32(each(0..6)), each(false, true))
  tab = open_floor(puzzle.job, SavedFloor(work.floor, puzzle.crate_number))
  tab.set_reduced_motion(true)
  flood_floor(tab)
  tab.click(css(".report button"))
  lay_by_hints(tab)
  flood_floor(tab)
  expect report(tab).starts_with("Every drop found the drain.")
}
