// Short games, from a fresh browser, whose answers are pinned exactly. Most crates can be laid in
// several ways, so these notice a search that starts to find another floor.
import test_tabs { BrowserTab, css, open_tab, role, wait }
import ./player {
  flood_floor, floor, hold, lay_at, lay_by_hints, lay_the_last_three, middle_of, open_job, place_of,
  point_at, read_out, report, saved_work, stock, title_of,
}
import ./rules/examples { callback, cloakroom }
import ./rules/sketch
import ./saves { open_stored }

with test_tabs

const passed = "Every drop found the drain. This floor passes."

// The row and place of each tile whose read-out has this word.
fn read_out_as(tab: BrowserTab, word: Str) -> List<(Int, Int)> {
  laid = saved_work(tab).floor
  laid.room.cells.map(cell => place_of(laid, cell)).filter(((row, place)) => {
    point_at(tab, middle_of(tab, row, place))
    read_out(tab).contains(word)
  })
}

test "the first job goes as README.md shows" {
  tab = open_tab("/")
  expect tab.name_of(css(".slot:first-child")).starts_with("Tile 0-0-1")
  for (name, spacers) in [("0-0-1", 3), ("0-2-2", 1), ("0-1-2", 1)] {
    hold(tab, name, spacers: spacers)
    tab.click("Lay it")
  }

  flood_floor(tab)
  expect report(tab) == "Every drop found the drain. A pass without help earns a star."
}

test "a new cloakroom crate's dip has two tiles striped and one dotted" {
  set_time_limit(2m)
  tab = open_tab("/#cloakroom-5-0-102101120021012022012210231132-4096875300")
  expect tab.texts(css(".brief p"))
    == ["A new crate for the same room, with just enough for one floor that drains."]
  flood_floor(tab)
  advice = "Lift the striped tiles. The dotted dry tile needs to come up too."
  expect report(tab) == "1 puddle: a dip to 0, held by a lip at 1. {advice}"
  expect tab.is_visible("Lift 3 tiles")
  expect read_out_as(tab, "striped") == [(1, 4), (1, 5)] and read_out_as(tab, "dotted") == [(2, 5)]
}

test "three puddles at the corner drain take ten tiles up, and ten hints lay them again" {
  set_time_limit(2m)
  tab = open_tab("/#corner-7-0-011210201130131133031023310341343314213-996099853")
  flood_floor(tab)
  advice = "Lift the striped tiles. The dotted dry tiles need to come up too."
  expect report(tab) == "3 puddles: their lips are marked in orange. {advice}"
  tab.click("Lift 10 tiles")
  expect stock(tab)[0] == "10 tiles left"
  lay_by_hints(tab)
  flood_floor(tab)
  expect report(tab) == passed
}

test "a hint floods a good floor, for a tick, and Next job goes round past a job that has passed" {
  set_time_limit(2m)
  tab = open_tab("/")
  lay_the_last_three(tab)
  flood_floor(tab)
  tab.visit(
    "/#locker_room-0-0-313213211312321423432434443324123102101110211221322332433453224212012011110131231243342344543132133131123321342443454454-2907212071"
  )
  tab.click("Hint")
  expect report(tab) == "Flooding the floor…"
  wait(8s)
  expect report(tab) == passed and tab.is_visible(role(:tab, "The locker room, passed"))
  tab.click("Next job")
  expect title_of(tab) == "The cloakroom"
}

test "a stack goes no higher than six, and the report counts it down by the wheel and by keys" {
  tab = open_job(cloakroom)
  hold(tab, "0-1-1")
  expect tab.is_disabled("Lower")
  for _ in 0..7 { tab.press("w") }
  point_at(tab, middle_of(tab, 1, 5))
  expect tab.is_disabled("Raise") and report(tab) == "That takes 6 spacers, and you have 4."
  tab.scroll_by(floor(), 0.0, 100.0)
  expect report(tab) == "That takes 5 spacers, and you have 4."
  tab.press("s")
  expect report(tab) == "It fits here without a step."
}

test "hints build a locker room round one tile, with no tape to go by" {
  set_time_limit(5m)
  tab = open_tab("/#locker_room-0-0-{"000".repeat(39)}443-3932508024")
  tab.click("Hint")
  expect read_out(tab).starts_with("Row 3, place 10: a gap.")
  lay_by_hints(tab)
  expect saved_work(tab).floor
    == sketch.read("  3 2 3 4 5\n 3 1 1 2 3 4\n4 2 0 1 2 3 5\n 2 1 1 3 3 4\n  3 3 2 4 4")
  flood_floor(tab)
  expect report(tab) == passed and stock(tab) == ["0 tiles left", "2 left"]
}

test "the callback's hints come in order, working out from what's settled" {
  set_time_limit(2m)
  tab = open_job(callback)
  for button in ["Hint", "Lift 6 tiles"] { tab.click(button) }
  for _ in 0..6 {
    for button in ["Hint", "Lay it"] { tab.click(button) }
  }

  laid = saved_work(tab).floor
  hinted = laid.tiles.keys()[laid.tiles.size - 6..].list()
  expect hinted.map(cell => place_of(laid, cell))
    == [(2, 5), (2, 6), (3, 5), (2, 7), (3, 6), (3, 7)]
  expect laid.tiles[hinted[0]].heights() == [2, 4, 3]
  expect laid.tiles[hinted[5]].heights() == [5, 3, 4]
}

// Browsers have text like this saved, so what it means can't change.
test "a save brings back its floor, its ticks and stars, and its help" {
  tab = open_stored(
    `{"open_job":"cloakroom","passed":["last_three","ring"],"floors":{"cloakroom":{"crate_number":5,"tiles":[{"column":2,"row":0,"heights":"AQAC"}]}},"starred":["last_three"],"helped":[{"job_id":"cloakroom","number":5}]}`
  )
  point_at(tab, middle_of(tab, 1, 1))
  expect read_out(tab) == "Row 1, place 1: a tile. Its corners are 1, 0, 2."
  expect title_of(tab) == "The cloakroom" and stock(tab) == ["9 tiles left", "6 left"]
  expect tab.is_visible("This crate can't earn a star")
  expect tab.is_visible(role(:tab, "The last three, passed without help"))
  expect tab.is_visible(role(:tab, "The ring, passed"))
  tab.click("Copy link")
  expect (tab.copied() else never).cut('#').1
    == "cloakroom-5-1-102000000000000000000000000000-1867893150"
  for button in ["First crate", "Swap"] { tab.click(button) }
  expect tab.is_visible("This crate can still earn a star")
}

test "the keys undo a move, and redo it" {
  tab = open_tab("/")
  lay_at(tab, 4, 2, [3, 3, 4])
  tab.press("ctrl+z")
  expect stock(tab)[0] == "3 tiles left"
  tab.press("ctrl+shift+z")
  expect stock(tab)[0] == "2 tiles left"
}
