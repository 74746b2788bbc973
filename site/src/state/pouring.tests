import test_tabs { css, open_tab, wait }
import ../player {
  click_at, color_at, flood_floor, hold, is_dyed, lay_the_last_three, open_job, over, point_at,
  report, stock,
}
import ../rules/examples { callback }
import ../rules/grid { Corner }

with test_tabs

test "a finished floor passes the flood, until a tile is lifted" {
  tab = open_tab("/")
  lay_the_last_three(tab)
  flood_floor(tab)
  expect report(tab).starts_with("Every drop found the drain.")
  click_at(tab, over(5, 0, z: 3.3))
  tab.click("Lay it")
  expect report(tab).starts_with("Not a step anywhere.")
}

test "a floor with gaps doesn't pass, though it has no puddles" {
  tab = open_tab("/")
  flood_floor(tab)
  expect report(tab) == "No puddles so far, but dye falls through the gaps. 3 tiles to go."
}

test "moving a tile in the middle of a flood calls it off" {
  tab = open_tab("/")
  lay_the_last_three(tab)
  tab.click("Flood the floor")
  tab.click("Undo")
  tab.click("Redo")
  wait(10s)
  expect report(tab).starts_with("Not a step anywhere.")
}

test "dye from the jug runs downhill from where it's poured, and lifts no tile" {
  tab = open_tab("/")
  tab.set_frame_rate(5)
  tab.click("Pour dye")

  // This tile has 3s along its back edge, and slopes straight toward the 1 at its front.
  (start, low_corner) = (over(3, 0, z: 7.0 / 3.0), Corner { x: 3, y: 1 }.at_height(1))
  expect not is_dyed(tab, start.mix(low_corner, 0.5))
  point_at(tab, start)
  tab.pointer_down()
  wait(1s)
  tab.pointer_up()
  wait(2s)
  expect is_dyed(tab, start.mix(low_corner, 0.5)) and not is_dyed(tab, start.mix(low_corner, -0.35))
  expect report(tab).starts_with("That dye found the drain.") and stock(tab)[0] == "3 tiles left"

  // This splash divides between the drain and a gap.
  click_at(tab, over(6, 3, z: 1.7))
  wait(2s)
  expect report(tab).starts_with("Dye ran off into a gap.")
}

test "a pour that partly runs into a gap never says that it found the drain, with reduced motion" {
  tab = open_tab("/")
  tab.set_reduced_motion(true)
  tab.click("Pour dye")
  point_at(tab, over(6, 3, z: 1.7))
  tab.pointer_down()
  for _ in 0..8 {
    wait(40ms)
    expect report(tab) == "Dye ran off into a gap."
  }
}

test "a pour that finds the drain says so, though the one before is still running into a gap" {
  tab = open_tab("/")
  tab.set_frame_rate(10)
  tab.click("Pour dye")
  click_at(tab, over(6, 3, z: 1.7))
  click_at(tab, over(3, 0, z: 2.3))
  wait(3s)
  expect report(tab).starts_with("That dye found the drain.")
}

test "picking a tile puts the jug down" {
  tab = open_tab("/")
  tab.click("Pour dye")
  expect tab.attribute("Pour dye", "aria-pressed") == "true"
  hold(tab, "0-0-1", spacers: 3)
  click_at(tab, over(3, 3))
  expect stock(tab)[0] == "2 tiles left"
}

test "the callback's puddle is drawn up to its lip, and its tiles can be lifted in one go" {
  tab = open_job(callback)
  flood_floor(tab)
  expect report(tab).starts_with("1 puddle: a dip to 1, held by a lip at 2.")
  expect tab.count(css(".job.passed")) == 0

  // On the way from the dip at 1 to the 3 on its left, the shore is halfway.
  (dip, hill) = (Corner { x: 6, y: 2 }.at_height(1), Corner { x: 4, y: 2 }.at_height(3))
  (lip, dead_end) = (Corner { x: 5, y: 3 }.at_height(2), Corner { x: 8, y: 2 }.at_height(2))
  expect is_dyed(tab, dip.mix(lip, 0.5))
  expect color_at(tab, dip.mix(hill, 0.5)) == "#e4ffd0"
  expect color_at(tab, lip.mix(hill, 0.35)) == "#ff7a45"
  expect color_at(tab, dead_end.mix(Corner { x: 7, y: 3 }.at_height(3), 0.35)) != "#ff7a45"

  tab.click("Lift 6 wet tiles")
  expect stock(tab) == ["6 tiles left", "14 left"] and not is_dyed(tab, dip.mix(lip, 0.5))
}
