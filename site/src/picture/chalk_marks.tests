import test_tabs { BrowserTab, css, open_tab }
import ../player {
  cell_in_row, click_at, color_at, crosses, hold, lay_at, middle_of, open_job, place_of, point_at,
  read_out, report, saved_work, slot, tap_at,
}
import ../rules/examples { any_job, cloakroom }
import ../rules/fitting
import ../rules/jobs
import ../rules/puzzle { Puzzle }
import ../rules/samples { bungle }
import ../rules/saved_floor { SavedFloor }
import ../rules/tile { Pose, Tile }
import ../saves { open_floor }
import ./camera { top_face }

with test_tabs

test "the last three's other gaps are crossed after a wrong tile, until it's undone" {
  tab = open_tab("/")
  expect crosses(tab) == []
  lay_at(tab, 4, 3, [1, 2, 3])
  expect crosses(tab) == [(4, 2), (4, 4)]
  expect report(tab).starts_with("Nothing in the crate fits any gap.")
  tab.click("Undo")
  expect crosses(tab) == [] and report(tab).starts_with("Pick a tile")
}

test "gaps are crossed for want of spacers too, and holding the last one changes nothing" {
  tab = open_job(cloakroom)
  lay_at(tab, 1, 5, [4, 4, 3])
  expect report(tab) == "4 gaps can't be filled."
  expect crosses(tab) == [(1, 3), (1, 4), (2, 3), (2, 5)]
  point_at(tab, middle_of(tab, 2, 5))
  expect read_out(tab).ends_with("It's crossed, since no tile can go here.")
  point_at(tab, middle_of(tab, 2, 4))
  expect read_out(tab).starts_with("Row 2, place 4") and not read_out(tab).contains("crossed")
  hold(tab, "0-1-1", spacers: 1)
  point_at(tab, middle_of(tab, 2, 1))
  expect crosses(tab) == [(1, 3), (1, 4), (2, 3), (2, 5)]
}

test "in any room each cross shows, and pointing at it reads out its gap" {
  set_time_limit(3m)
  seed = each(0..jobs.all.size)
  puzzle = Puzzle(any_job(seed), crate_number: 1)
  work = bungle(puzzle, u32(seed))
  tab = open_floor(puzzle.job, SavedFloor(work.floor, 1))
  crossed = fitting.crossed_gaps(work).map(gap => place_of(work.floor, gap))
  expect crosses(tab) == crossed
  for (row, place) in crossed {
    point_at(tab, middle_of(tab, row, place))
    expect read_out(tab).starts_with("Row {row}, place {place}: a gap.")
    expect read_out(tab).contains("It's crossed")
  }
}

fn dimmed(tab: BrowserTab) -> List<Text> {
  saved_work(tab).crate.shapes().map(tile => tile.name()).filter(name => {
    tab.attribute(slot(name), "class") is some(classes) and classes.contains("dimmed")
  })
}

fn is_outlined(tab: BrowserTab, face: [Point]) -> Bool {
  inset = tiles.shrunk(face, 0.68)
  [0, 1, 2].all(side => color_at(tab, inset[side].mix(inset[(side + 1) % 3], 0.5)) == chalk)
}

// The row and place of each gap that has an outline in its mouth.
fn outlines(tab: BrowserTab) -> List<(Int, Int)> {
  laid = saved_work(tab).floor
  laid.gaps().filter(gap => is_outlined(tab, mouth(laid, gap))).map(gap => place_of(laid, gap))
}

test "a gap dims the tiles that can't go there, by mouse, finger or keys, and they can be picked" {
  set_time_limit(3m)
  tab = open_tab("/")
  expect dimmed(tab) == []
  match each("mouse", "finger", "keys") {
    "mouse" => point_at(tab, middle_of(tab, 4, 3))
    "finger" => tap_at(tab, middle_of(tab, 4, 3))
    else => for key in "n right escape".words() { tab.press(key) }
  }

  expect dimmed(tab) == ["0-0-1"] and outlines(tab) == []
  expect read_out(tab)
    == "Row 4, place 3: a gap. Its corners are 1, open, 3. Tiles that can go here: 0-1-2, 0-2-2."
  tab.click(slot("0-0-1"))
  point_at(tab, middle_of(tab, 4, 3))
  expect dimmed(tab) == [] and outlines(tab) == [(4, 2), (4, 4)]
  tab.press("escape")
  expect outlines(tab) == []
}

test "nothing stays dimmed once the hand has left the gap, or has taken the jug" {
  set_time_limit(3m)
  tab = open_tab("/")
  (gap, way_out) = (middle_of(tab, 4, 3), each("point away", "tap away", "jug"))
  if way_out == "tap away" { tap_at(tab, gap) } else { point_at(tab, gap) }
  expect dimmed(tab) == ["0-0-1"]
  match way_out {
    "point away" => tab.hover(css("h2"))
    "tap away" => tap_at(tab, vec3(0.0, 3.3, 0.0))
    else => for key in "d left right down".words() { tab.press(key) }
  }

  expect dimmed(tab) == []
}

test "a crossed gap dims every tile that's left, and none that's used up" {
  tab = open_tab("/")
  lay_at(tab, 4, 3, [1, 2, 3])
  point_at(tab, middle_of(tab, 4, 2))
  expect dimmed(tab) == ["0-0-1", "0-2-2"]
}

test "a held tile shows the outline of the gap that it covers, if it can go there" {
  tab = open_tab("/")
  hold(tab, "0-0-1")
  pose = Pose { tile: Tile { second: 0, third: 1 } }
  expect is_outlined(tab, top_face(Cell { column: 3, row: 3 }, pose))
  point_at(tab, middle_of(tab, 4, 3))
  expect not is_outlined(tab, top_face(Cell { column: 4, row: 3 }, pose))
}

test "a tile is laid in the gap whose outline is pressed, by mouse or finger" {
  set_time_limit(3m)
  (row, other_row) = each((3, 2), (2, 3))
  is_finger = each(false, true)
  tab = open_tab("/#corner-0-0-000000000000000000000000000000000564000-1093209747")
  if is_finger { tab.resize(390, 800) }
  hold(tab, "0-2-1", spacers: 4)
  middle = middle_of(tab, row, 5)
  if is_finger { tap_at(tab, middle) } else { click_at(tab, middle) }
  laid = saved_work(tab).floor
  expect laid.tiles.get(cell_in_row(laid, row, 5))?.heights() == [4, 6, 5]
  expect laid.is_gap(cell_in_row(laid, other_row, 5))
  tab.click("Check my work")
  expect (report(tab) == "This can still be finished.") == (row == 3)
}

test "a cross that's drawn over another gap's floor reads out its own gap" {
  tab = open_tab("/#ring-0-0-000556000000655424000000000000000000000000000000000442-2636021798")
  point_at(tab, middle_of(tab, 2, 2))
  expect read_out(tab)
    == "Row 2, place 2: a gap. Its corners are 5, 2, 4. It's crossed, since no tile can go here."
  expect dimmed(tab).size == tab.count(css(".slot"))
  point_at(tab, middle_of(tab, 1, 1))
  expect read_out(tab)
    == "Row 1, place 1: a gap. Its corners are 6, 5, 4. Tiles that can go here: 0-2-1."
}
