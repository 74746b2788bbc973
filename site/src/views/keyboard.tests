import test_tabs { BrowserTab, open_tab, wait }
import ../player { floor, open_job, over, point_at, read_out, report, stock }
import ../rules/examples { cloakroom, ring }

with test_tabs

const can_go = "Tiles that can go here:"

test "the first job can be passed with the keyboard alone" {
  tab = open_tab("/")
  tab.set_frame_rate(4)
  for key in "n w w w w s r r r enter n n w enter n w enter f".words() { tab.press(key) }
  wait(8s)
  expect report(tab).starts_with("Every drop found the drain.")
  tab.press("ctrl+z")
  expect stock(tab)[0] == "1 tile left"
}

test "the arrow keys read out each cell, jump over a hole and stop at a wall" {
  tab = open_job(ring)
  tab.focus(floor())
  for key in "down down".words() { tab.press(key) }
  expect read_out(tab)
    == "Row 2, place 2: a gap. Its corners are open, 2, 4. {can_go} 0-0-2, 0-2-1, 0-2-2."
  tab.press("right")
  expect read_out(tab)
    == "Row 2, place 3: a gap. Its corners are 5, open, 5. {can_go} 0-0-1, 0-1-1, 0-0-2, 0-2-2."
  for key in "right right right".words() { tab.press(key) }
  expect read_out(tab)
    == "Row 2, place 4: a gap. Its corners are 5, open, open. {can_go} 0-0-1, 0-1-1, 0-0-2, 0-1-2, 0-2-1, 0-2-2."
}

test "Enter pours dye on the tile at the cursor" {
  tab = open_tab("/")
  tab.set_frame_rate(4)
  for key in "d right enter".words() { tab.press(key) }
  wait(3s)
  expect report(tab).starts_with("That dye found the drain.")
}

test "D and Enter pour dye, with no arrow key between them" {
  tab = open_tab("/")
  tab.set_frame_rate(4)
  for key in "d enter".words() { tab.press(key) }
  wait(3s)
  expect report(tab).starts_with("That dye found the drain.")
}

test "an arrow moves the held tile from where it is, and not from where the mouse rests" {
  tab = open_tab("/")
  point_at(tab, over(3, 0, z: 2.3))
  for key in "n right".words() { tab.press(key) }
  expect read_out(tab) == "Row 4, place 3: a gap. Its corners are 1, open, 3."
}

fn row_read_out(tab: BrowserTab) -> Int? {
  (row, _) = (try read_out(tab).strip_prefix("Row ")).cut(',')
  row.to_int()
}

test "after any key that works on the floor, a cell is read out, and the arrows go on from it" {
  set_time_limit(5m)
  tab = open_tab("/")
  if each(false, true) { point_at(tab, over(3, 1, z: 1.0)) }
  tab.focus(floor())
  for key in each("n", "h", "d", "enter", "h enter").words() { tab.press(key) }
  row = row_read_out(tab)
  expect row is not none
  tab.press("up")
  expect row_read_out(tab) == row.map(before => max(before - 1, 1))
}

test "D doesn't take the jug on a bare floor" {
  tab = open_job(cloakroom)
  tab.press("d")
  expect tab.attribute("Pour dye", "aria-pressed") == "false"
}

test "a key does nothing while its button is disabled" {
  tab = open_job(cloakroom)
  before = tab.screen()
  for (button, key) in [
    ("Turn", "r"), ("Raise", "w"), ("Lower", "s"), ("Undo", "ctrl+z"), ("Redo", "ctrl+shift+z"),
    ("Flood the floor", "f"), ("Pour dye", "d"),
  ] {
    expect tab.is_disabled(button)
    tab.press(key)
    expect tab.screen() == before
  }
}

test "shortcuts do nothing while How to play is open" {
  tab = open_tab("/")
  for key in "? n".words() { tab.press(key) }
  tab.click("Back to work")
  expect tab.is_disabled("Turn")
}
