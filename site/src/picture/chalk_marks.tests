import test_tabs { BrowserTab, open_tab, role }
import ../player {
  color_at, hold, lay_at, middle_of, open_floor, place_of, point_at, read_out, report, saved_work,
}
import ../rules/fitting
import ../rules/jobs
import ../rules/puzzle { Puzzle }
import ../rules/samples { bungle }
import ../state/progress { SavedFloor }

with test_tabs

// The row and place of each gap that has a cross drawn on it.
fn crosses(tab: BrowserTab) -> List<(Int, Int)> {
  laid = saved_work(tab).floor
  laid.gaps()
    .filter(gap => color_at(tab, tiles.middle(mouth(laid, gap))) == chalk)
    .map(gap => place_of(laid, gap))
}

test "the last three's other gaps are crossed after a wrong tile, until it's undone" {
  tab = open_tab("/")
  expect crosses(tab) == []
  lay_at(tab, 4, 3, [1, 2, 3])
  expect crosses(tab) == [(4, 2), (4, 4)]
  expect report(tab).starts_with("Nothing in the crate fits any gap.")
  tab.click("Undo")
  expect crosses(tab) == [] and report(tab).starts_with("Pick a tile")
}

test "gaps are crossed for want of spacers too, and holding the last one changes nothing" {
  tab = open_tab("/")
  tab.click(role(:tab, "The cloakroom"))
  lay_at(tab, 1, 5, [4, 4, 3])
  expect report(tab) == "4 gaps can't be filled."
  expect crosses(tab) == [(1, 3), (1, 4), (2, 3), (2, 5)]
  point_at(tab, middle_of(tab, 2, 5))
  expect read_out(tab).ends_with("It's crossed, since no tile can go here.")
  point_at(tab, middle_of(tab, 2, 4))
  expect read_out(tab).starts_with("Row 2, place 4") and not read_out(tab).contains("crossed")
  hold(tab, "0-1-1", spacers: 1)
  expect crosses(tab) == [(1, 3), (1, 4), (2, 3), (2, 5)]
}

test "in any room each cross shows, and pointing at it reads out its gap" {
  set_time_limit(3m)
  seed = each(0..8)
  puzzle = Puzzle(jobs.all[seed], crate_number: 1)
  work = bungle(puzzle, u32(seed))
  tab = open_floor(puzzle.job.id, SavedFloor(work.floor, 1))
  crossed = fitting.crossed_gaps(work).map(gap => place_of(work.floor, gap))
  expect crosses(tab) == crossed
  for (row, place) in crossed {
    point_at(tab, middle_of(tab, row, place))
    expect read_out(tab).starts_with("Row {row}, place {place}: a gap.")
    expect read_out(tab).contains("It's crossed")
  }
}
