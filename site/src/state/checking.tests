import test_tabs { BrowserTab, css, open_tab, role, wait }
import ../player {
  click_at, crosses, flood_floor, floor, hold, lay_at, lay_by_hints, middle_of, open_job, report,
  saved_work, stock,
}
import ../rules/examples { cloakroom, failed_long_run, locker_room, long_run }
import ../rules/saved_floor { SavedFloor }
import ../saves { open_floor, open_sketch }

with test_tabs

const can = "This can still be finished."
const cannot = "This can't be finished."
const no_way_back = "This can't be finished. Lift some tiles, or ask for a hint."

// The report's words, and then its button if it has one.
fn checked(tab: BrowserTab) -> List<Text> {
  tab.click("Check my work")
  tab.texts(css(".report p, .report button"))
}

fn lift_at(tab: BrowserTab, row: Int, place: Int) {
  click_at(tab, middle_of(tab, row, place))
  tab.press("escape")
}

// Neither the chalk nor the report gives away that anything is wrong.
fn looks_fine(tab: BrowserTab) -> Bool {
  crosses(tab) == [] and report(tab).starts_with("Pick a tile")
}

test "going back leaves the cloakroom's first tile, and Redo replays the rest one by one" {
  set_time_limit(3m)
  tab = open_job(cloakroom)
  lay_at(tab, 1, 1, [1, 0, 1])
  expect checked(tab) == [can]
  first = saved_work(tab)
  lay_at(tab, 1, 2, [1, 0, 1])
  second = saved_work(tab)
  lay_at(tab, 1, 3, [1, 2, 0])
  lay_at(tab, 2, 3, [2, 1, 0])
  expect looks_fine(tab) and checked(tab) == [cannot, "Go back 3 moves"]
  tab.click("Go back 3 moves")
  expect saved_work(tab) == first and report(tab).starts_with("Pick a tile")
  tab.click("Redo")
  expect saved_work(tab) == second and checked(tab) == [cannot, "Go back 1 move"]
}

test "the long run can't be finished while its tiles only go back into a puddle" {
  set_time_limit(3m)
  tab = open_sketch(long_run, failed_long_run)
  before = tab.screen()
  tab.press("c")
  expect tab.is_disabled("Check my work") and tab.screen() == before
  for place in [1, 2] { lift_at(tab, 2, place) }

  // Undo can only reach a complete floor that fails, and after the reload it reaches nothing.
  expect checked(tab) == [no_way_back]
  tab.reload()
  expect looks_fine(tab) and checked(tab) == [no_way_back]
  for place in [8, 9] { lift_at(tab, 2, place) }
  expect checked(tab) == [can]
}

test "on a phone, one tile loses the locker room, and hints finish it from another" {
  set_time_limit(5m)
  tab = open_tab("/")
  tab.resize(390, 800)
  tab.click(role(:tab, "The locker room"))
  lay_at(tab, 2, 4, [1, 0, 2])
  expect looks_fine(tab) and checked(tab) == [cannot, "Go back 1 move"]
  tab.click("Go back 1 move")
  lay_at(tab, 2, 4, [2, 0, 1])
  expect checked(tab) == [can] and stock(tab)[0] == "34 tiles left"
  lay_by_hints(tab)
  flood_floor(tab)
  expect report(tab) == "Every drop found the drain. This floor passes."
  expect tab.is_visible(role(:tab, "The locker room, passed"))
    and tab.count(css(".job.starred")) == 0
}

test "the check puts away the tile and the dye, lays nothing, and lasts until the next move" {
  set_time_limit(3m)
  tab = open_tab("/")
  tab.click("Flood the floor")
  expect checked(tab) == [can]
  hold(tab, "0-0-1", spacers: 3)
  tab.press("c")
  expect report(tab) == can and tab.is_disabled("Turn") and tab.is_disabled("Undo")
  hold(tab, "0-0-1")
  tab.press("escape")
  expect report(tab) == can
  match each("lay", "job", "other tab") {
    "lay" => lay_at(tab, 4, 2, [3, 3, 4])
    "job" => tab.click(role(:tab, "The ring"))
    else => lay_at(open_tab("/"), 4, 2, [3, 3, 4])
  }

  expect report(tab).starts_with("Pick a tile")
}

test "the keys reach the way back, which counts lifts as moves and stops at the latest good floor" {
  set_time_limit(3m)
  tab = open_tab("/")
  lay_at(tab, 4, 3, [1, 2, 3])
  lift_at(tab, 4, 3)
  lay_at(tab, 4, 3, [1, 2, 3])
  lift_at(tab, 1, 1)
  tab.press("c")
  tab.press("tab")
  expect tab.is_focused("Go back 2 moves")
  tab.press("enter")
  expect stock(tab)[0] == "3 tiles left" and tab.is_enabled("Undo")
}

test "with no tape it can be too early to tell, and the way back passes over such a floor" {
  set_time_limit(3m)
  tab = open_floor(locker_room, SavedFloor { tiles: [] })
  tab.set_frame_rate(4)
  lay_at(tab, 1, 7, [5, 3, 4])
  expect checked(tab) == ["Too early to tell."]

  // This makes a second low point, which is as deep as the drain.
  lay_at(tab, 4, 9, [1, 0, 1])

  // Each lift leaves one more long search for the way back.
  for _ in 0..5 {
    click_at(tab, middle_of(tab, 4, 9))
    tab.click("Lay it")
  }

  expect checked(tab) == ["{cannot} Looking for a way back…"]
  is_interrupted = each(false, true)
  if is_interrupted { tab.click("Undo") }
  wait(3s)
  expect tab.texts(css(".report button")) == if is_interrupted { [] } else { ["Go back 12 moves"] }
}

test "the way back goes as far as Undo does, and no further" {
  set_time_limit(3m)
  tab = open_tab("/")
  lay_at(tab, 4, 3, [1, 2, 3])
  click_at(tab, middle_of(tab, 1, 1))
  tab.focus(floor())

  // Each press lays that second tile again, or lifts it.
  for _ in 0..198 { tab.press("enter") }
  expect checked(tab) == [cannot, "Go back 200 moves"]
  click_at(tab, middle_of(tab, 1, 5))
  expect checked(tab) == [no_way_back]
}
