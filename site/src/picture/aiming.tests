import random
import vectors { vec2 }
import ../rules/fitting
import ../rules/jobs
import ../rules/puzzle { Puzzle }
import ../rules/samples { bungle_on }
import ../rules/tile { Pose, greatest_height, tallest_stack }
import ./camera { level_face, subfloor_height }

// A part-laid floor in any job. Three in four have a tile held over a gap, at any turn and height.
fn any_scene(seed: u32) -> Scene {
  var rng = random.new(seed)
  puzzle = Puzzle(rng.choice(jobs.all) else never, crate_number: u32(rng.below(1000)))
  var work = bungle_on(puzzle.start, edit rng)
  for cell in rng.sample(work.floor.room.cells, 1 + rng.below(work.floor.room.cells.size)) {
    _ = work.lift(cell)
  }

  tile = rng.choice(work.crate.shapes().filter(tile => work.tiles_left(tile) > 0)) else never
  pose = Pose { tile, turns: rng.below(3), spacers: rng.below(tallest_stack + 1) }
  is_holding = rng.below(4) > 0
  Scene {
    floor: work.floor,
    taped: [],
    striped: [],
    dotted: [],
    crossed: fitting.crossed_gaps(work),
    outlined: if is_holding { fitting.gaps_for(work, tile) } else { [] },
    offer: if is_holding { (rng.choice(work.floor.gaps()) else never, pose) } else { none },
    aim: none,
  }
}

// The picture is as small as it ever gets, so each pixel matters most.
fn small_camera(scene: Scene) -> Camera { Camera.fitting(scene.floor.room, 260.0, 160.0) }

// A finger chooses a cell as it lands, which moves the held tile there, and again as it lifts.
fn pressed(scene: Scene, camera: Camera, pixel: Pixel) -> Cell? {
  cell = try chosen_cell(scene, camera, pixel)
  (_, pose) = scene.offer else return cell
  if not scene.floor.is_gap(cell) { return cell }
  lifted_on = chosen_cell(Scene { ..scene, offer: (cell, pose) }, camera, pixel)
  if lifted_on == cell { cell } else { none }
}

test "pressing the middle of any chalk mark, to the nearest pixel, chooses its gap" (seed: u32) {
  scene = any_scene(seed)
  camera = small_camera(scene)
  marks = (scene.crossed + scene.outlined).map(gap => {
    (gap, camera.project(tiles.middle(scene.face_to_chalk(gap))))
  })

  for (gap, middle) in marks {
    expect pressed(scene, camera, middle) == gap

    // A held tile can put its own mark so near another that they share a pixel.
    if marks.count(((_, other)) => (other - middle).length() < 1.5) == 1 {
      expect pressed(scene, camera, vec2(middle.x.round(), middle.y.round())) == gap
    }
  }
}

test "pressing anywhere on an outline chooses its gap, if it's clear of the held tile" (seed: u32) {
  scene = any_scene(seed)
  (held_over, pose) = scene.offer else return
  camera = small_camera(scene)
  held = top_face(held_over, pose)
  for gap in scene.outlined.filter(gap => gap != held_over) {
    corners = tiles.shrunk(scene.face_to_chalk(gap), chalk_marks.outline_share)
    for i, corner in corners {
      for pixel in [corner, corner.mix(corners[(i + 1) % 3], 0.5)].map(at => camera.project(at)) {
        if camera.place_in(held_over, held, pixel) is none {
          expect pressed(scene, camera, pixel) == gap
        }
      }
    }
  }
}

fn can_be_pressed(scene: Scene, camera: Camera, cell: Cell) -> Bool {
  column = level_face(cell, subfloor_height) + level_face(cell, F64(greatest_height))
  ys = column.map(point => camera.project(point).y.to_int() else never)
  x = camera.project(cell.center()).x.round()
  for aside in [0.0, -0.2, 0.2].map(share => (share * camera.scale).round()) {
    for y in (ys.min() else never)..=(ys.max() else never) {
      if pressed(scene, camera, vec2(x + aside, F64(y))) == cell { return true }
    }
  }

  false
}

test "every tile and gap can be pressed somewhere, whatever is marked or held" (seed: u32) {
  set_time_limit(3m)
  scene = any_scene(seed)
  camera = small_camera(scene)
  for cell in scene.floor.room.cells { expect can_be_pressed(scene, camera, cell) }
}
