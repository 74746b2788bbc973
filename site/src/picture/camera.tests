import ../rules/examples { last_three }
import ../rules/jobs
import ../rules/sketch

fn middle(face: [Point]) -> Point { (face[0] + face[1] + face[2]) / 3.0 }

test "every room fits on the screen, however high its tiles are raised" {
  room = sketch.read(each(jobs.all).plan).room
  (width, height) = each((900.0, 500.0), (360.0, 400.0))
  camera = Camera.fitting(room, width, height)
  for point in room.cells.flat_map(cell => level_face(cell, 9.0) + level_face(cell, -1.0)) {
    pixel = camera.project(point)
    expect 0.0 < pixel.x < width and 0.0 < pixel.y < height
  }
}

test "pointing at a tile finds it, and then finds the gap that it leaves" {
  plan = sketch.read(each(jobs.all).plan)
  camera = Camera.fitting(plan.room, 900.0, 500.0)
  for cell, pose in plan.tiles {
    pixel = camera.project(middle(top_face(cell, pose)))
    expect camera.cell_in_sight(plan, pixel) == cell
    var floor = copy plan
    _ = floor.lift(cell)
    expect camera.cell_in_sight(floor, pixel) == cell and camera.place_at(floor, pixel) is none
  }
}

test "on a bare floor, pointing finds the cell that's chalked there" {
  floor = Floor(sketch.read(last_three.plan).room)
  camera = Camera.fitting(floor.room, 900.0, 500.0)
  expect camera.cell_in_sight(floor, vec2(1.0, 1.0)) is none
  for cell in floor.room.cells {
    expect camera.cell_in_sight(floor, camera.project(middle(level_face(cell, subfloor_height))))
      == cell
  }
}
