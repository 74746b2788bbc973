import test_tabs { css, open_blank_tab, open_tab, role }
import ../player { click_at, flood_floor, hold, lay_the_last_three, over, stock }

with test_tabs

test "each job keeps its floor, through a change of job and a reload" {
  tab = open_tab("/")
  hold(tab, "0-0-1", spacers: 3)
  tab.click("Lay it")
  hold(tab, "0-2-2")
  tab.click(role(:tab, "The cloakroom"))
  expect tab.is_disabled("Undo") and tab.is_disabled("Turn")
  tab.reload()
  expect stock(tab) == ["10 tiles left", "4 left"]
  tab.click(role(:tab, "The last three"))
  expect stock(tab) == ["2 tiles left", "2 left"]
}

test "a pass is ticked off for good, and leads on to the next job" {
  tab = open_tab("/")
  lay_the_last_three(tab)
  expect tab.count(css(".job.passed")) == 0
  flood_floor(tab)
  tab.click("Next job")
  tab.reload()
  expect tab.texts(css("h2")) == ["The cloakroom"]
  expect tab.is_visible(role(:tab, "The last three, passed")) and tab.count(css(".job.passed")) == 1
}

test "two tabs can work on different jobs at once" {
  (first, second) = (open_tab("/"), open_tab("/"))
  second.click(role(:tab, "The cloakroom"))
  hold(first, "0-0-1", spacers: 3)
  hold(second, "0-1-1", turns: 1)
  first.click("Lay it")
  second.click("Lay it")
  first.reload()
  expect stock(first)[0] == "9 tiles left"
  first.click(role(:tab, "The last three"))
  expect stock(first)[0] == "2 tiles left"
}

test "a move in a tab that was left open doesn't wipe out the floor that was laid in another" {
  (left_open, in_use) = (open_tab("/"), open_tab("/"))
  lay_the_last_three(in_use)
  click_at(left_open, over(5, 0, z: 3.3))
  in_use.reload()
  expect stock(in_use) == ["1 tile left", "2 left"]
}

test "a saved floor that has been tampered with keeps only the tiles that the rules allow" {
  tiles = [
    SavedTile { column: 2, row: 0, heights: [1, 0, 1] },
    SavedTile { column: 3, row: 0, heights: [1, 0, 2] },
    SavedTile { column: 6, row: 0, heights: [5, 6, 6] },
    SavedTile { column: 6, row: 1, heights: [200, 1, 1] },
    SavedTile { column: 99, row: 0, heights: [0, 1, 1] },
  ]

  var forged = Progress { open_job: "cloakroom" }
  forged.floors["cloakroom"] = SavedFloor { tiles: tiles.list() }
  tab = open_blank_tab()
  tab.store(:local, "progress", json.encode(forged))
  tab.visit("/")
  expect stock(tab) == ["9 tiles left", "4 left"]
}
