// Steps and questions that the page tests share.
import test_tabs { BoundingBox, BrowserTab, TestColor, css, open_tab, role, wait }
import vectors { vec3 }
import ./picture/brush { chalk }
import ./picture/camera { Camera, Pixel, Point }
import ./picture/chalk_marks
import ./picture/tiles
import ./rules/floor { Floor }
import ./rules/grid { Cell }
import ./rules/jobs { Job }
import ./rules/puzzle { Puzzle }
import ./rules/sketch
import ./rules/tile { Pose }
import ./rules/work { Work }
import ./saves { stored_progress }

pub fn floor() -> Text { css("#floor") }
pub fn slot(name: Str) -> Text { css("[aria-label^='Tile {name}']") }
pub fn report(tab: BrowserTab) -> Text { tab.texts(css(".report p")).join(" ") }
pub fn stock(tab: BrowserTab) -> List<Text> { tab.texts(css("#tiles-left, #spacers-left")) }

// The point over the middle of a cell, at the height `z`.
pub fn over(column: Int, row: Int, z: F64 = 0.0) -> Point {
  Cell { column, row }.center() + vec3(0.0, 0.0, z)
}

// Opens the page, and chooses a job that hasn't been passed.
pub fn open_job(job: Job, browser: Str = "tab") -> BrowserTab {
  tab = open_tab("/", browser: browser)
  tab.click(role(:tab, job.title))
  tab
}

pub fn title_of(tab: BrowserTab) -> Text { tab.texts(css(".brief h2"))[0] }

fn job_of(tab: BrowserTab) -> Job {
  title = title_of(tab)
  jobs.all.first_where(job => job.title == title) else never
}

pub fn camera_of(tab: BrowserTab) -> Camera {
  box = tab.bounding_box(floor())
  Camera.fitting(sketch.read(job_of(tab).plan).room, box.width, box.height)
}

// The open job's floor, as it was last saved.
pub fn saved_work(tab: BrowserTab) -> Work {
  job = job_of(tab)
  laid = stored_progress(tab).floors.get(job.id) else return Puzzle(job).start
  Work.resume(Puzzle(job, crate_number: laid.crate_number).start.crate, laid.poses())
}

// Rows and places are counted from 1, as the read-out gives them.
pub fn cell_in_row(laid: Floor, row: Int, place: Int) -> Cell {
  laid.room.cells.filter(cell => cell.row == row - 1)[place - 1]
}

pub fn place_of(laid: Floor, cell: Cell) -> (Int, Int) {
  (
    cell.row + 1,
    laid.room.cells.filter(other => other.row == cell.row).find(cell).map(i => i + 1) else never,
  )
}

// The middle of a tile's top, or of a gap's mouth.
pub fn middle_of(tab: BrowserTab, row: Int, place: Int) -> Point {
  laid = saved_work(tab).floor
  tiles.middle(chalk_marks.mouth(laid, cell_in_row(laid, row, place)))
}

pub fn are_apart(boxes: [BoundingBox]) -> Bool {
  boxes.all(box => boxes.count(other => other.overlaps(box)) == 1)
}

pub fn read_out(tab: BrowserTab) -> Text { tab.texts(css("#cursor")).join("") }

// Lays the tile that has these corners. The hand has to be empty, and to count its own spacers.
pub fn lay_at(tab: BrowserTab, row: Int, place: Int, corners: [Int; 3]) {
  pose = Pose.reaching(corners) else never
  click_at(tab, middle_of(tab, row, place))
  hold(tab, pose.tile.name(), turns: pose.turns, spacers: pose.spacers)
  expect read_out(tab).starts_with("Row {row}, place {place}: a gap.")
  tab.click("Lay it")
}

pub fn pixel_of(tab: BrowserTab, point: Point) -> Pixel { camera_of(tab).project(point) }

pub fn point_at(tab: BrowserTab, point: Point) {
  pixel = pixel_of(tab, point)
  tab.point_at(floor(), pixel.x, pixel.y)
}

pub fn click_at(tab: BrowserTab, point: Point) {
  point_at(tab, point)
  tab.pointer_down()
  tab.pointer_up()
}

pub fn tap_at(tab: BrowserTab, point: Point) {
  pixel = pixel_of(tab, point)
  tab.finger_down(floor(), pixel.x, pixel.y)
  tab.finger_up()
}

fn paint_at(tab: BrowserTab, point: Point) -> TestColor {
  pixel = pixel_of(tab, point)
  tab.color_at(floor(), pixel.x, pixel.y)
}

// The canvas's color at a point, as in "#1c4591".
pub fn color_at(tab: BrowserTab, point: Point) -> Text {
  color = paint_at(tab, point)
  "#{color.r.hex(2)}{color.g.hex(2)}{color.b.hex(2)}"
}

// The row and place of each gap that has a cross drawn on it.
pub fn crosses(tab: BrowserTab) -> List<(Int, Int)> {
  laid = saved_work(tab).floor
  laid.gaps()
    .filter(gap => color_at(tab, tiles.middle(chalk_marks.mouth(laid, gap))) == chalk)
    .map(gap => place_of(laid, gap))
}

pub fn hold(tab: BrowserTab, name: Str, turns: Int = 0, spacers: Int = 0) {
  tab.click(slot(name))
  for _ in 0..turns { tab.click("Turn") }
  for _ in 0..spacers { tab.click("Raise") }
}

pub fn lay_the_last_three(tab: BrowserTab) {
  hold(tab, "0-0-1", spacers: 3)
  click_at(tab, over(3, 3))
  hold(tab, "0-2-2", spacers: 1)
  click_at(tab, over(4, 3))
  hold(tab, "0-1-2", spacers: 1)
  click_at(tab, over(5, 3))
}

pub fn brightness_at(tab: BrowserTab, point: Point) -> Int {
  color = paint_at(tab, point)
  color.r + color.g + color.b
}

pub fn is_dyed(tab: BrowserTab, point: Point) -> Bool {
  color = paint_at(tab, point)
  color.g > color.b + 30 and color.g > color.r + 30
}

pub fn flood_floor(tab: BrowserTab) {
  tab.set_frame_rate(4)
  tab.click("Flood the floor")
  wait(8s)
}

// Takes hints until the crate is empty, and expects each of them to lay a tile.
pub fn lay_by_hints(tab: BrowserTab) {
  while stock(tab)[0] != "0 tiles left" {
    tab.click("Hint")
    expect report(tab) == "It fits here without a step."
    tab.click("Lay it")
  }
}
