import test_tabs { open_tab }
import vectors { vec3 }
import ../player { brightness_at, click_at, color_at, flood_floor, hold, open_job, over }
import ../rules/examples { callback, ring }
import ../rules/grid { Corner }

with test_tabs

test "a tile's glaze gets lighter at each whole height" {
  tab = open_tab("/")

  // The tile at the back right rises from a 2 to the middle of an edge that joins a 3 and a 5.
  low = Corner { x: 5, y: 1 }.at_height(2)
  high = Corner { x: 5, y: 0 }.at_height(4)
  [a, b, c, d] =
    [0.25, 0.44, 0.55, 0.9].map(share => brightness_at(tab, low.mix(high, share))) else never
  expect a == b < c == d
}

test "a tile is drawn on as many spacers as it was given" {
  tab = open_tab("/")
  hold(tab, "0-0-1", spacers: 3)
  tab.click("Lay it")

  // These go up the middle of its front edge. The spacers are set back, so they show a bit higher.
  front = Corner { x: 3, y: 4 }.at_height(0)
  colors = [0.1, 1.1, 2.0, 3.0].map(z => color_at(tab, front + vec3(0.0, 0.0, z)))
  expect colors == ["#f1ae27", "#f1ae27", "#f1ae27", "#d3c2b1"]
}

test "a held tile's corners show which match, which don't, and which are free" {
  tab = open_tab("/")
  hold(tab, "0-0-1", turns: 2, spacers: 3)
  corners = [
    Corner { x: 3, y: 3 }.at_height(3),
    Corner { x: 4, y: 4 }.at_height(4),
    Corner { x: 2, y: 4 }.at_height(3),
  ]
  above_the_digit = vec3(0.0, 0.0, 0.85)
  colors = tiles.shrunk(corners, 0.52).map(tag => color_at(tab, tag + above_the_digit))
  expect colors == ["#b9f7a1", chalk, "#c92a2a"]
}

test "a flood stripes the tiles under the puddle, and not those beside them" {
  tab = open_job(callback)
  flood_floor(tab)

  // The stripes are level, and the last one runs along the foot of a tile that points up.
  hill = Corner { x: 4, y: 2 }.at_height(3)
  wet = tiles.shrunk(
    [Corner { x: 5, y: 1 }.at_height(2), Corner { x: 6, y: 2 }.at_height(1), hill],
    0.86,
  )
  dry = tiles.shrunk(
    [Corner { x: 3, y: 1 }.at_height(1), Corner { x: 2, y: 2 }.at_height(0), hill],
    0.86,
  )
  expect color_at(tab, wet[2].mix(wet[1], 0.06)) == "#f2703f"
  expect color_at(tab, dry[2].mix(dry[1], 0.06)) != "#f2703f"
}

test "a taped tile loses its tape if it's put back another way" {
  tab = open_job(ring)
  center = over(6, 0, z: 16.0 / 3.0)
  on_the_tape = center + vec3(0.1, 0.0, 0.0)
  expect color_at(tab, on_the_tape) == "#f3dc9c"
  click_at(tab, center)
  tab.click("Turn")
  tab.click("Lay it")
  expect color_at(tab, on_the_tape) != "#f3dc9c"
}
