// Which tiles the dye marks, and what the report and its button do with them.
import json
import test_tabs { BrowserTab, css, open_tab, wait }
import ../picture/camera { top_face }
import ../picture/tiles
import ../player {
  click_at, color_at, flood_floor, floor, lay_by_hints, open_job, over, point_at, read_out, report,
  stock,
}
import ../rules/examples {
  callback, corner_drain, failed_corner_drain, failed_hotel, failed_locker_room, failed_long_run,
  hotel, locker_room, long_run,
}
import ../rules/grid { Cell }
import ../rules/jobs { Job }
import ../rules/puzzle { Puzzle }
import ../rules/saved_floor { SavedFloor }
import ../rules/sketch
import ../saves { open_sketch, stored_progress }

with test_tabs

// The tiles in the sketch that are read out as wet and as dry. Just the dry ones must show dots.
// The mouse reads nothing out while it holds the jug.
fn marks(tab: BrowserTab, laid: Str) -> (List<Cell>, List<Cell>) {
  var wet = List<Cell>(), dry = List<Cell>()
  for cell, pose in sketch.read(laid).tiles {
    face = top_face(cell, pose)
    point_at(tab, tiles.middle(face))
    said = read_out(tab)
    if said.contains("a wet tile") { wet.push(cell) }
    if said.contains("a dry tile") { dry.push(cell) }

    // A streak of dye may cover some of the dots.
    dots = tiles.shrunk(face, 0.58) + tiles.shrunk(face, 0.0)[..1]
    expect dots.any(dot => color_at(tab, dot) == "#6b2fb3") == dry.has(cell)
  }

  (wet, dry)
}

fn cells(row: Int, columns: [Int]) -> List<Cell> { columns.map(column => Cell { column, row }) }

// The row, column and heights of each tile, just as they're saved.
fn saved_tiles(tab: BrowserTab, job: Job) -> List<(Int, Int, [u8; 3])> {
  in_order(stored_progress(tab).floors[job.id])
}

fn sketched_tiles(laid: Str) -> List<(Int, Int, [u8; 3])> {
  in_order(SavedFloor(sketch.read(laid), 0))
}

fn in_order(saved: SavedFloor) -> List<(Int, Int, [u8; 3])> {
  saved.tiles.map(tile => (tile.row, tile.column, tile.heights)).sorted_by(tile => (tile.0, tile.1))
}

test "the long run's two dry tiles are marked with its wet ones, and one Undo puts all four back" {
  set_time_limit(3m)
  tab = open_sketch(long_run, failed_long_run)
  flood_floor(tab)
  advice = "Lift the striped tiles. The dotted dry tiles need to come up too."
  expect report(tab) == "1 puddle: a dip to 4, held by a lip at 5. {advice}"
  expect marks(tab, failed_long_run) == (cells(1, [2, 3]), cells(1, [9, 10]))
  tab.click("Lift 4 tiles")
  expect stock(tab)[0] == "4 tiles left"
  tab.click("Undo")
  expect saved_tiles(tab, long_run) == sketched_tiles(failed_long_run) and tab.is_disabled("Undo")
  expect marks(tab, failed_long_run) == ([], [])
}

test "hints mend the long run once its marked tiles are up, even after a reload" {
  set_time_limit(3m)
  tab = open_sketch(long_run, failed_long_run)
  flood_floor(tab)
  tab.click("Lift 4 tiles")
  if each(false, true) { tab.reload() }
  lay_by_hints(tab)
  expect saved_tiles(tab, long_run) == sketched_tiles(" 6 4 4 3 1\n6 5 3 2 1 0\n 6 5 4 2 2")
  flood_floor(tab)
  expect report(tab).starts_with("Every drop found the drain.")
}

test "the callback's wet tiles are enough, so no dry one is marked" {
  set_time_limit(3m)
  tab = open_job(callback)
  flood_floor(tab)
  (wet, dry) = marks(tab, callback.opening else never)
  expect wet.size == 6
    and dry == []
    and report(tab).ends_with("Give the striped tiles another try.")
  tab.click("Lift 6 wet tiles")
  lay_by_hints(tab)
  flood_floor(tab)
  expect report(tab).starts_with("Every drop found the drain.")
}

test "the hotel suite has a dry tile marked at each end of its back row" {
  set_time_limit(3m)
  tab = open_sketch(hotel, failed_hotel)
  flood_floor(tab)
  (wet, dry) = marks(tab, failed_hotel)
  expect report(tab).starts_with("2 puddles") and wet.size == 5 and dry == cells(0, [2, 6])
  expect tab.is_visible("Lift 7 tiles")
}

test "none of the locker room's taped tiles is marked or lifted" {
  set_time_limit(3m)
  tab = open_sketch(locker_room, failed_locker_room)
  flood_floor(tab)
  (wet, dry) = marks(tab, failed_locker_room)
  taped = Puzzle(locker_room).still_taped(sketch.read(failed_locker_room))
  expect (wet.size, dry.size, taped.size) == (4, 4, 5)
  expect not taped.any(cell => wet.has(cell) or dry.has(cell))
  tab.click("Lift 8 tiles")
  left = saved_tiles(tab, locker_room).map(((row, column, _)) => Cell { column, row })
  expect left.size == 32 and not left.any(cell => wet.has(cell) or dry.has(cell))
}

test "a puddle from the jug marks no dry tile" {
  set_time_limit(3m)
  tab = open_sketch(long_run, failed_long_run)
  tab.set_frame_rate(4)
  tab.click("Pour dye")
  click_at(tab, over(3, 1, z: 4.7))
  wait(4s)
  expect report(tab).ends_with("held by a lip at 5. At least one striped tile has to change.")
  tab.press("escape")
  expect marks(tab, failed_long_run) == (cells(1, [2, 3]), [])
  tab.click("Lift 2 wet tiles")
  expect stock(tab)[0] == "2 tiles left"
}

test "a flood marks no dry tile on an unfinished floor" {
  set_time_limit(3m)
  laid = " 6 4 4 3 .\n6 5 3 2 1 0\n 4 5 4 2 1"
  tab = open_sketch(long_run, laid)
  flood_floor(tab)
  expect report(tab).ends_with("held by a lip at 5. At least one striped tile has to change.")
  expect marks(tab, laid) == (cells(1, [2, 3]), []) and tab.is_visible("Lift 2 wet tiles")
}

test "the dots stay for as long as the stripes do, and no longer" {
  set_time_limit(3m)
  tab = open_sketch(long_run, failed_long_run)
  flood_floor(tab)
  tab.click("Pour dye")
  click_at(tab, over(3, 1, z: 4.7))
  wait(3s)
  tab.press("escape")
  expect marks(tab, failed_long_run) == (cells(1, [2, 3]), cells(1, [9, 10]))
  tab.click(each("Flood the floor", "Hint"))
  expect marks(tab, failed_long_run) == ([], [])
}

test "the arrow keys read out which kind a marked tile is" {
  tab = open_sketch(long_run, failed_long_run)
  flood_floor(tab)
  tab.focus(floor())
  for key in "down down".words() { tab.press(key) }
  expect read_out(tab) == "Row 2, place 1: a wet tile, striped. Its corners are 5, 4, 6."
  for _ in 0..8 { tab.press("right") }
  expect read_out(tab)
    == "Row 2, place 9: a dry tile, dotted, which needs to come up too. Its corners are 0, 1, 1."
}

test "How to play explains the dots" {
  tab = open_tab("/")
  tab.click("How to play")
  expect tab.has_text(css(".how-to-play"), "puts dots on dry tiles that need to come up")
}

test "a gutter that reaches the drain fails the floor, and its tiles are striped" {
  set_time_limit(3m)
  tab = open_sketch(corner_drain, failed_corner_drain)
  flood_floor(tab)
  expect report(tab).starts_with("2 puddles: a level gutter at 0; a dip to 1, held by a lip at 2.")
  expect marks(tab, failed_corner_drain).0.size == 8
}
