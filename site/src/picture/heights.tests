// Reads back the heights that the page writes on its canvases.
import browser
import test_tabs { BrowserTab, css, open_tab, role }
import vectors { vec2 }
import ../player { camera_of, color_at, flood_floor, floor, hold, open_job, pixel_of }
import ../rules/examples { callback, corner_drain, failed_corner_drain, hotel }
import ../rules/grid { Corner }
import ../rules/plain_puddles
import ../rules/samples { botch }
import ../rules/saved_floor { SavedFloor }
import ../saves { open_floor, open_sketch }
import ./brush { Lettering }
import ./camera { Pixel, Point }
import ./tiles

type NoLettering {}

NoLettering is Lettering {
  fn write(self, _pen: CanvasRenderingContext2D, _text: Str, _x: F64, _y: F64) {}
}

fn written_since(first: Int) -> List<(Pixel, Text)> {
  Lettering.write.calls[first..].map(call => (vec2(call.args.x, call.args.y), call.args.text))
}

// Resizes the window, so that the floor is painted again, and expects it to have just these tags.
fn expect_tags(tab: BrowserTab, expected: [(Point, Text)], width: Int = 1280) {
  tab.resize(width, 800)
  first = Lettering.write.calls.size
  tab.resize(width - 4, 800)
  written = written_since(first)
  viewer = camera_of(tab)
  for (point, text) in expected {
    tag = viewer.project(point)
    expect written.filter(((at, _)) => (at - tag).length() < 6.0).map(found => found.1) == [text]
  }

  expect written.size == expected.size
}

// A tag for each digit in a sketch whose first mark is in an even column.
fn tags_in(sketch: Str, lips: [Corner] = []) -> List<(Point, Text)> {
  var tags = List<(Point, Text)>()
  for y, line in sketch.lines() {
    for x, mark in line.bytes {
      height = mark.to_digit(10) else continue
      prefix = if lips.has(Corner { x, y }) { "lip " } else { "" }
      tags.push((Corner { x, y }.at_height(height), "{prefix}{Char(mark)}"))
    }
  }

  tags
}

const opening = "  3 3 5\n 2 1 2 3\n2 1 0 1 2\n 2 3 1 2\n  4 . 2"

test "each corner shows its height once a tile has settled it"
    with test_tabs, Lettering = NoLettering {} {
  tab = open_tab("/")
  expect_tags(tab, tags_in(opening))
  hold(tab, "0-0-1", spacers: 3)
  tab.click("Lay it")
  expect_tags(tab, tags_in(opening.replace(".", "3")))
  tab.click(role(:tab, "The corner drain"))
  expect_tags(tab, tags_in("  0"))
}

test "a held tile shows its own heights, as it's turned and raised"
    with test_tabs, Lettering = NoLettering {} {
  (width, texts) = each((1280, ["3✓", "4", "3✗"]), (360, ["3", "4", "3"]))
  tab = open_tab("/")
  hold(tab, "0-0-1", turns: 2, spacers: 3)
  face = [(3, 3, 3), (4, 4, 4), (2, 4, 3)].map(((x, y, z)) => Corner { x, y }.at_height(z))
  held = List.filled_by(3, i => (tiles.shrunk(face, 0.52)[i], "{texts[i]}"))
  expect_tags(tab, tags_in(opening) + held, width: width)
}

test "a lip shows its height, and a corner that's just as low doesn't say lip"
    with test_tabs, Lettering = NoLettering {} {
  tab = open_job(callback)
  flood_floor(tab)
  lips = [Corner { x: 5, y: 1 }, Corner { x: 5, y: 3 }]
  expect_tags(tab, tags_in("  2 3 4\n 2 1 2 3\n3 0 3 1 2\n 2 1 2 3", lips: lips))
}

test "a gutter that reaches the drain doesn't make a lip of it"
    with test_tabs, Lettering = NoLettering {} {
  tab = open_sketch(corner_drain, failed_corner_drain)
  flood_floor(tab)
  expect_tags(tab, tags_in(failed_corner_drain, lips: [
    Corner { x: 1, y: 1 },
    Corner { x: 4, y: 2 },
  ]))
  (drain, hill) = (Corner { x: 2, y: 0 }.at_height(0), Corner { x: 3, y: 1 }.at_height(3))
  expect color_at(tab, drain.mix(hill, 0.4)) != "#ff7a45"

  // The gutter is still outlined, a little way up the tile beside it.
  expect color_at(tab, Corner { x: 3, y: 0 }.at_height(0).mix(hill, 0.1)) == "#e4ffd0"
}

test "in any room, the drain shows its 0 and has no bar, and every other lip is labeled"
    with test_tabs, Lettering = NoLettering {} {
  set_time_limit(3m)

  // These have a gutter at the drain in the ring, the corner drain, the cloakroom and the long run.
  (puzzle, work) = botch(u32(each(1, 20, 32, 40, 62)), false)
  (room, lips) =
    (work.floor.room, plain_puddles.find(work.floor).flat_map(puddle => puddle.lip.keys()))
  expect lips.has(room.drain)
  tab = open_floor(puzzle.job, SavedFloor(work.floor, puzzle.crate_number))
  flood_floor(tab)
  tags = room.distances().keys().map(corner => {
    height = work.floor.height_at(corner) else never
    prefix = if lips.has(corner) and corner != room.drain { "lip " } else { "" }
    (corner.at_height(height), "{prefix}{height}")
  })

  expect_tags(tab, tags)
  for corner in room.neighbors(room.drain) {
    far_end = corner.at_height(work.floor.height_at(corner) else never)
    expect color_at(tab, room.drain.at_height(0).mix(far_end, 0.33)) != "#ff7a45"
  }
}

test "each tile in the crate shows its heights clockwise from the top"
    with test_tabs, Lettering = NoLettering {} {
  tab = open_sketch(hotel, "0")

  // The crate's canvases are small, and nothing is written so near the top left of the floor's.
  side = tab.bounding_boxes(css(".slot canvas"))[0].width
  in_crate = written_since(0).filter(((at, _)) => at.x < side and at.y < side)
  var names = List<Text>()
  for tags in in_crate.chunks(3) {
    [left, top, right] = tags.sorted_by(((at, _)) => at.x) else never
    expect top.0.y < min(left.0.y, right.0.y)
    names.push("Tile {top.1}-{right.1}-{left.1}")
  }

  expect names.size == 10
  for i, name in names {
    expect tab.name_of(css(".slot:nth-child({i + 1})")).starts_with(name)
  }
}

test "the real lettering puts chalk on a tag" with test_tabs {
  tab = open_tab("/")
  tag = pixel_of(tab, Corner { x: 6, y: 0 }.at_height(5))
  reds = List.filled_by(17, i => tab.color_at(floor(), tag.x, tag.y + F64(i - 8)).r)
  expect reds[0] == 0x10 and reds[16] == 0x10 and reds.any(red => red > 200)
}
