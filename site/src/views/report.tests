import test_tabs
import ../player { flood_floor, hold, open_saved, report, stock }
import ../rules/jobs

with test_tabs

test "each puddle is described" {
  tab = open_saved("cloakroom", " 2 2 0\n1 0 1 1\n 2 2 0")
  flood_floor(tab)
  dip = "a dip to 0, held by a lip at 1"
  expect report(tab) == "2 puddles: {dip}; {dip}. Give the striped tiles another try."
  tab.click("Lift 4 wet tiles")
  expect stock(tab) == ["4 tiles left", "4 left"]
}

test "a level gutter is found before the floor is finished" {
  tab = open_saved("last_three", "  1 1 .\n . 2 . .\n. . 0 . .")
  flood_floor(tab)
  expect report(tab).starts_with("1 puddle: a level gutter at 1.")
}

test "a taped tile under a puddle is left where it is" {
  tab = open_saved("ring", "  . . .\n 4 3 . .\n4 2   . .\n 3 3 . .\n  0 . .")
  flood_floor(tab)
  tab.click("Lift 3 wet tiles")
  expect stock(tab)[0] == "17 tiles left"
}

test "the page says so when nothing that's left will fit" {
  tab = open_saved("cloakroom", " 1 2 3\n1 0 1 .\n 2 2 3")
  expect report(tab).starts_with("Pick a tile")
  hold(tab, "0-2-2", turns: 2, spacers: 1)
  tab.click("Lay it")
  expect report(tab).starts_with("Nothing in the crate fits any gap.")
}

test "passing the last job that's open ends the game" {
  others = jobs.all.map(job => job.id).filter(id => id != "cloakroom")
  tab = open_saved("cloakroom", jobs.all[1].plan, passed: others)
  flood_floor(tab)
  expect report(tab).contains("That's every job done!") and not tab.is_visible("Next job")
}

test "on a phone, a finished floor can be flooded without scrolling" {
  tab = open_saved("cloakroom", jobs.all[1].plan)
  expect not tab.is_visible("Flood it")
  tab.resize(360, 640)
  button = tab.bounding_box("Flood it")
  expect button.y + button.height < 640.0
  tab.click("Flood it")
  expect report(tab) == "Flooding the floor…"
}
