import test_tabs { BrowserTab, css, open_tab, role }
import ../player { click_at, flood_floor, hold, lay_the_last_three, over, stock, title_of }
import ../rules/examples { cloakroom, last_three }
import ../rules/saved_floor { SavedTile }
import ../rules/sketch
import ../saves { clear_progress, open_floor, progress_in, store_progress, stored_progress }

with test_tabs

test "each job keeps its floor, through a change of job and a reload" {
  tab = open_tab("/")
  hold(tab, "0-0-1", spacers: 3)
  tab.click("Lay it")
  hold(tab, "0-2-2")
  tab.click(role(:tab, "The cloakroom"))
  expect tab.is_disabled("Undo") and tab.is_disabled("Turn")
  tab.reload()
  expect stock(tab) == ["10 tiles left", "4 left"]
  tab.click(role(:tab, "The last three"))
  expect stock(tab) == ["2 tiles left", "2 left"]
}

test "a pass is ticked off for good, and leads on to the next job" {
  tab = open_tab("/")
  lay_the_last_three(tab)
  expect tab.count(css(".job.passed")) == 0
  flood_floor(tab)
  tab.click("Next job")
  tab.reload()
  expect title_of(tab) == "The cloakroom"
  expect tab.is_visible(role(:tab, "The last three, passed without help"))
    and tab.count(css(".job.passed")) == 1
}

test "two tabs can work on different jobs at once" {
  (first, second) = (open_tab("/"), open_tab("/"))
  second.click(role(:tab, "The cloakroom"))
  hold(first, "0-0-1", spacers: 3)
  hold(second, "0-1-1", turns: 1)
  first.click("Lay it")
  second.click("Lay it")
  first.reload()
  expect stock(first)[0] == "9 tiles left"
  first.click(role(:tab, "The last three"))
  expect stock(first)[0] == "2 tiles left"
}

test "a move in a tab that was left open doesn't wipe out the floor that was laid in another" {
  (left_open, in_use) = (open_tab("/"), open_tab("/"))
  lay_the_last_three(in_use)
  click_at(left_open, over(5, 0, z: 3.3))
  in_use.reload()
  expect stock(in_use) == ["1 tile left", "2 left"]
}

// This tab has a move to undo and one to redo, and a tile in hand that fits.
fn open_half_done() -> BrowserTab {
  tab = open_tab("/")
  hold(tab, "0-0-1", spacers: 3)
  tab.click("Lay it")
  hold(tab, "0-2-2", spacers: 1)
  tab.click("Lay it")
  tab.click("Undo")
  hold(tab, "0-2-2", spacers: 1)
  tab
}

fn finished_last_three() -> SavedFloor { SavedFloor(sketch.read(last_three.plan), 0) }

test "a tab shows the floor that another has saved, and can't undo it" {
  tab = open_half_done()
  store_progress(tab, progress_in(last_three, finished_last_three()))
  expect stock(tab) == ["0 tiles left", "0 left"]
  expect ["Undo", "Redo", "Turn"].all(button => tab.is_disabled(button))
}

// A tab that's frozen in the background doesn't hear what the others save.
test "nothing that's done in a tab replaces a floor that it hasn't shown" {
  set_time_limit(5m)
  tab = open_half_done()
  store_progress(tab, progress_in(last_three, finished_last_three()), is_heard: false)
  match each("lift", "swap", "leave", "Lay it", "Undo", "Redo", "Start over") {
    "lift" => click_at(tab, over(5, 0, z: 3.3))
    "swap" => for button in ["New crate", "Swap"] { tab.click(button) }
    "leave" => for title in ["The ring", "The last three"] { tab.click(role(:tab, title)) }
    button => tab.click(button)
  }

  expect stored_progress(tab).floors[last_three.id] == finished_last_three()
  expect stock(tab) == ["0 tiles left", "0 left"] and tab.is_disabled("Turn")
}

test "a tab keeps its floor and its Undo when another only opens the job, or storage is cleared" {
  tab = open_half_done()
  other = open_tab("/")
  for title in ["The ring", "The last three"] { other.click(role(:tab, title)) }
  clear_progress(tab)
  expect stock(tab) == ["2 tiles left", "2 left"] and tab.is_enabled("Undo")
  tab.click("Lay it")
  tab.reload()
  expect stock(tab) == ["1 tile left", "1 left"]
}

test "moves that couldn't be saved stay on the floor, and are saved with the next one" {
  tab = open_half_done()
  tab.set_storage_full(true)
  tab.click("Lay it")
  hold(tab, "0-1-2", spacers: 1)
  tab.click("Lay it")
  expect stock(tab) == ["0 tiles left", "0 left"]
  expect tab.is_visible("Your changes couldn't be saved on this device.")
  tab.set_storage_full(false)
  tab.click("Undo")
  tab.reload()
  expect stock(tab) == ["1 tile left", "1 left"]
}

test "a saved floor that has been tampered with keeps only the tiles that the rules allow" {
  tiles = [
    SavedTile { column: 2, row: 0, heights: [1, 0, 1] },
    SavedTile { column: 3, row: 0, heights: [1, 0, 2] },
    SavedTile { column: 6, row: 0, heights: [5, 6, 6] },
    SavedTile { column: 6, row: 1, heights: [200, 1, 1] },
    SavedTile { column: 99, row: 0, heights: [0, 1, 1] },
  ]

  tab = open_floor(cloakroom, SavedFloor { tiles: tiles.list() })
  expect stock(tab) == ["9 tiles left", "4 left"]
}
