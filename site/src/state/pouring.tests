import test_tabs { open_tab, wait }
import ../player {
  click_at, flood_floor, hold, is_dyed, lay_the_last_three, over, point_at, report, stock,
}
import ../rules/grid { Corner }

with test_tabs

test "a finished floor passes the flood, until a tile is lifted" {
  tab = open_tab("/")
  lay_the_last_three(tab)
  flood_floor(tab)
  expect report(tab).starts_with("Every drop found the drain.")
  click_at(tab, over(5, 0, z: 3.3))
  tab.click("Lay it")
  expect report(tab).starts_with("Not a step anywhere.")
}

test "a floor with gaps doesn't pass, though it has no puddles" {
  tab = open_tab("/")
  flood_floor(tab)
  expect report(tab) == "No puddles so far, but dye falls through the gaps. 3 tiles to go."
}

test "moving a tile in the middle of a flood calls it off" {
  tab = open_tab("/")
  lay_the_last_three(tab)
  tab.click("Flood the floor")
  tab.click("Undo")
  tab.click("Redo")
  wait(10s)
  expect report(tab).starts_with("Not a step anywhere.")
}

test "dye from the jug runs downhill from where it's poured, and lifts no tile" {
  tab = open_tab("/")
  tab.set_frame_rate(5)
  tab.click("Pour dye")

  // This tile has 3s along its back edge, and slopes straight toward the 1 at its front.
  (start, low_corner) = (over(3, 0, z: 7.0 / 3.0), Corner { x: 3, y: 1 }.at_height(1))
  expect not is_dyed(tab, start.mix(low_corner, 0.5))
  point_at(tab, start)
  tab.pointer_down()
  wait(1s)
  tab.pointer_up()
  wait(2s)
  expect is_dyed(tab, start.mix(low_corner, 0.5)) and not is_dyed(tab, start.mix(low_corner, -0.35))
  expect report(tab).starts_with("That dye found the drain.") and stock(tab)[0] == "3 tiles left"

  // This splash divides between the drain and a gap.
  click_at(tab, over(6, 3, z: 1.7))
  wait(2s)
  expect report(tab).starts_with("Dye ran off into a gap.")
}

test "picking a tile puts the jug down" {
  tab = open_tab("/")
  tab.click("Pour dye")
  expect tab.attribute("Pour dye", "aria-pressed") == "true"
  hold(tab, "0-0-1", spacers: 3)
  click_at(tab, over(3, 3))
  expect stock(tab)[0] == "2 tiles left"
}
