// Which passes earn a star.
import json
import test_tabs { BrowserTab, css, open_tab, role, wait }
import ../player {
  flood_floor, hold, lay_at, lay_by_hints, lay_the_last_three, open_job, place_of, report,
  saved_work, stock,
}
import ../rules/examples { cloakroom }
import ../rules/help { CrateId }
import ../rules/jobs
import ../rules/progress { Progress }
import ../rules/puzzle { Puzzle }
import ../rules/saved_floor { SavedFloor }
import ../rules/sketch
import ../saves { open_progress, open_stored, store_progress, stored_progress }

with test_tabs

const for_a_star = "Every drop found the drain. A pass without help earns a star."
const for_a_tick = "Every drop found the drain. This floor passes."

fn can_earn_star(tab: BrowserTab) -> Bool {
  [status] = tab.texts(css("#star")) else never
  expect status is "This crate can still earn a star" | "This crate can't earn a star"
  status.contains("still")
}

// How the open job's tab is read out, which has to go with how it's drawn.
fn award(tab: BrowserTab) -> Text {
  name = tab.name_of(css("[role=tab][aria-selected=true]"))
  expect tab.count(css("[aria-selected=true] .starred")) == Int(name.ends_with("without help"))
  name.cut_text(", ").1 else "none"
}

fn finish_by_hand(tab: BrowserTab) {
  work = saved_work(tab)
  for gap in work.floor.gaps() {
    (row, place) = place_of(work.floor, gap)
    lay_at(tab, row, place, work.crate.plan.tiles[gap].heights())
  }
}

test "counted spacers and dye are free, and a star outlasts a second pass with help" {
  set_time_limit(3m)
  tab = open_tab("/")
  flood_floor(tab)
  tab.click("Count the spacers for me")
  for key in "n enter n n enter n enter".words() { tab.press(key) }

  // The check is disabled by now, so its key is no help.
  tab.press("c")
  expect can_earn_star(tab) and award(tab) == "none"
  flood_floor(tab)
  expect report(tab) == for_a_star and award(tab) == "passed without help"
  tab.click("Start over")
  for _ in 0..3 {
    for button in ["Hint", "Lay it"] { tab.click(button) }
  }

  flood_floor(tab)
  expect report(tab) == for_a_tick
  tab.reload()
  expect award(tab) == "passed without help"
}

test "one hint stays with the first crate through a reload and a swap, and a new crate is clean" {
  set_time_limit(5m)
  tab = open_tab("/")
  tab.click("Hint")
  tab.reload()
  tab.click("New crate")
  expect can_earn_star(tab)
  tab.click("First crate")
  expect not can_earn_star(tab)
  lay_the_last_three(tab)
  flood_floor(tab)
  expect report(tab) == for_a_tick and award(tab) == "passed"
  for button in ["New crate", "Swap"] { tab.click(button) }
  finish_by_hand(tab)
  flood_floor(tab)
  expect report(tab) == for_a_star and award(tab) == "passed without help"
}

test "either kind of help, by button or by key, outlasts Undo and Start over, in its own job only" {
  set_time_limit(3m)
  tab = open_tab("/")
  lay_at(tab, 4, 2, [3, 3, 4])
  help = each("Hint", "Check my work", "h", "c")
  if help.size == 1 { tab.press(help) } else { tab.click(help) }
  for button in ["Undo", "Redo", "Start over"] {
    tab.click(button)
    expect not can_earn_star(tab)
  }

  tab.click(role(:tab, "The ring"))
  expect can_earn_star(tab)
}

test "a check in one tab costs the star in another" {
  set_time_limit(3m)
  (asking, laying) = (open_tab("/"), open_tab("/"))
  for tab in [asking, laying] { tab.click(role(:tab, "The cloakroom")) }
  asking.click("Check my work")
  expect not can_earn_star(laying)
  finish_by_hand(laying)
  flood_floor(laying)
  expect report(laying) == for_a_tick and award(laying) == "passed" and award(asking) == "passed"
}

test "help counts if it comes during the flood, even from a tab that this one hasn't heard" {
  set_time_limit(3m)
  tab = open_tab("/")
  lay_the_last_three(tab)
  tab.set_frame_rate(4)
  tab.click("Flood the floor")
  if each(false, true) {
    tab.click("Hint")
  } else {
    var saved = stored_progress(tab)
    saved.helped = [CrateId { job_id: "last_three", number: 0 }]
    store_progress(tab, saved, is_heard: false)
  }

  wait(8s)
  expect report(tab) == for_a_tick and award(tab) == "passed"
}

test "help that couldn't be saved still counts, and is saved with the next move" {
  tab = open_tab("/")
  tab.set_storage_full(true)
  tab.click("Check my work")
  expect not can_earn_star(tab)
  tab.set_storage_full(false)
  lay_at(tab, 4, 2, [3, 3, 4])
  tab.reload()
  expect not can_earn_star(tab)
}

test "floors and ticks from before there were stars are kept, and those floors count as helped" {
  set_time_limit(3m)
  laid = json.encode(SavedFloor(sketch.read(cloakroom.plan), 0))
  floors = `{"cloakroom":` + laid + `,"ring":{"crate_number":7,"tiles":[]}}`
  tab = open_stored(`{"open_job":"cloakroom","passed":["ring"],"floors":` + floors + "}")
  expect stock(tab)[0] == "0 tiles left" and not can_earn_star(tab)
  flood_floor(tab)
  expect report(tab) == for_a_tick and award(tab) == "passed"
  for button in ["New crate", "Swap", "First crate"] { tab.click(button) }
  expect not can_earn_star(tab)
  tab.click(role(:tab, "The ring, passed"))
  expect not can_earn_star(tab)
  for button in ["First crate", "Swap"] { tab.click(button) }
  expect can_earn_star(tab)
  tab.click(role(:tab, "The last three"))
  hold(tab, "0-0-1", spacers: 3)
  tab.click("Lay it")
  tab.reload()
  expect can_earn_star(tab)
}

// Each shape in the crate and how many are left, as in "Tile 0-1-1, 2 left".
fn crate_slots(tab: BrowserTab) -> List<Text> {
  List.filled_by(tab.count(css(".slot")), i => tab.name_of(css(".slot:nth-child({i + 1})")))
}

test "the floor that the hints laid earns no star from another crate that has the same tiles" {
  set_time_limit(3m)
  (link, spacers) = each(
    ("/#cloakroom-2-0-000000000000000000000000000000-1577804420", "4 left"),
    ("/#cloakroom-1381-0-000000000000000000000000000000-1885790282", "6 left"),
  )

  tab = open_job(cloakroom)
  first_tiles = crate_slots(tab)
  lay_by_hints(tab)
  flood_floor(tab)
  hinted = saved_work(tab).floor
  tab.visit(link)
  tab.click("Open")
  expect crate_slots(tab) == first_tiles and stock(tab)[1] == spacers and not can_earn_star(tab)
  for cell, pose in hinted.tiles {
    (row, place) = place_of(hinted, cell)
    lay_at(tab, row, place, pose.heights())
  }

  flood_floor(tab)
  expect report(tab) == for_a_tick and award(tab) == "passed"
}

test "saved help counts for a crate with the same tiles, and goes with its link, but no further" {
  set_time_limit(3m)
  tab = open_tab("/#cloakroom-3-0-000000000000000000000000000000-2055812018")
  tab.click("Check my work")
  tab.reload()
  tab.visit("/#cloakroom-190-0-000000000000000000000000000000-1269627786")
  expect not can_earn_star(tab)
  tab.click("Copy link")
  expect (tab.copied() else never).contains("#cloakroom-190-1-")
  tab.click("First crate")
  expect can_earn_star(tab)
}

test "200 new crates never repeat the tiles that had help, or those of the crate before" {
  set_time_limit(5m)
  tab = open_job(cloakroom)
  tab.click("Hint")
  first_tiles = crate_slots(tab)
  var before = copy first_tiles
  for _ in 0..200 {
    tab.click("New crate")
    tiles = crate_slots(tab)
    expect tiles != first_tiles and tiles != before and can_earn_star(tab)
    before = tiles
  }
}

// Every crate of the cloakroom's is like one of these.
fn every_cloakroom_crate() -> List<CrateId> {
  var numbers = Map<List<Int>, u32>(), number: u32 = 0
  while numbers.size < 147 {
    numbers[Puzzle(cloakroom, crate_number: number).tally()] = number
    number += 1
  }

  numbers.values().map(found => CrateId { job_id: "cloakroom", number: found })
}

test "once every crate has had help, a new one still has other tiles, and says it can't earn a star" {
  set_time_limit(5m)
  tab = open_progress(Progress { open_job: "cloakroom", helped: every_cloakroom_crate() })
  before = crate_slots(tab)
  tab.click("New crate")
  expect crate_slots(tab) != before and not can_earn_star(tab)
  tab.click(role(:tab, "The corner drain"))
  expect can_earn_star(tab)
}

test "a new crate avoids help that another tab saved while the page was asking, even unheard" {
  set_time_limit(5m)
  tab = open_progress(Progress { open_job: "cloakroom" })
  lay_at(tab, 1, 1, [1, 0, 1])
  tab.click("New crate")
  var saved = stored_progress(tab)
  saved.helped = List.filled_by(200, i => CrateId { job_id: "cloakroom", number: u32(i) })
  store_progress(tab, saved, is_heard: false)
  tab.click("Swap")
  expect tab.is_visible("First crate") and can_earn_star(tab)
}

test "How to play explains chalk marks, the check and stars" {
  tab = open_tab("/")
  tab.click("How to play")
  for words in [
    "gap where no tile can go",
    "can still be finished",
    "a star in place of its tick",
  ] {
    expect tab.has_text(css(".how-to-play"), words)
  }
}
