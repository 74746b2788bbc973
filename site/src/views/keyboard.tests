import test_tabs { css, open_tab, role, wait }
import ../player { floor, report, stock }

with test_tabs

test "the first job can be passed with the keyboard alone" {
  tab = open_tab("/")
  tab.set_frame_rate(4)
  for key in "n w w w w s r r r enter n n w enter n w enter f".words() { tab.press(key) }
  wait(8s)
  expect report(tab).starts_with("Every drop found the drain.")
  tab.press("ctrl+z")
  expect stock(tab)[0] == "1 tile left"
}

test "the arrow keys read out each cell, jump over a hole and stop at a wall" {
  tab = open_tab("/")
  tab.click(role(:tab, "The ring"))
  tab.focus(floor())
  for key in "down down".words() { tab.press(key) }
  expect tab.texts(css("#cursor")) == ["Row 2, place 2: a gap. Its corners are open, 2, 4."]
  tab.press("right")
  expect tab.texts(css("#cursor")) == ["Row 2, place 3: a gap. Its corners are 5, open, 5."]
  for key in "right right right".words() { tab.press(key) }
  expect tab.texts(css("#cursor")) == ["Row 2, place 4: a gap. Its corners are 5, open, open."]
}

test "Enter pours dye on the tile at the cursor" {
  tab = open_tab("/")
  tab.set_frame_rate(4)
  for key in "d right enter".words() { tab.press(key) }
  wait(3s)
  expect report(tab).starts_with("That dye found the drain.")
}

test "shortcuts do nothing while the help is open" {
  tab = open_tab("/")
  for key in "? n".words() { tab.press(key) }
  tab.click("Back to work")
  expect tab.is_disabled("Turn")
}
