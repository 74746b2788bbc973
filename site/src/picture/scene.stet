// Puts the whole picture together, from the back to the front.
import browser
import vectors { vec2 }
import ../rules/drainage { Spot }
import ../rules/dye { Dye }
import ../rules/floor { Floor }
import ../rules/grid { Cell }
import ../rules/tile { Pose, Tile }
import ./brush { Brush, chalk, ink }
import ./camera { Camera, Point, level_face, subfloor_height, top_face }
import ./chalk_marks
import ./shower
import ./tiles
import ./water

// `offer` is a tile that's being held over a gap, and `aim` is the cell that a press would act on.
pub data Scene {
  floor: Floor,
  taped: List<Cell>,
  striped: List<Cell>,
  dotted: List<Cell>,
  crossed: List<Cell>,
  outlined: List<Cell>,
  offer: (Cell, Pose)?,
  aim: Cell?,
}

pub fn draw(brush: Brush, scene: Scene, dye: Dye?) {
  shower.draw_room(brush, scene.floor.room)
  draw_tiles(brush, scene)
  if dye is some(poured) { draw_dye(brush, scene.floor, poured) }
  for gap in scene.crossed { chalk_marks.draw_cross(brush, scene.face_to_chalk(gap)) }
  for gap in scene.outlined { chalk_marks.draw_outline(brush, scene.face_to_chalk(gap)) }
  shower.draw_drain(brush, scene.floor.room)
  if scene.aim is some(cell) and scene.floor.tiles.get(cell) is some(pose) {
    brush.outline(top_face(cell, pose), chalk, 0.032)
  }

  if scene.offer is some((cell, pose)) { brush.outline(top_face(cell, pose), "#ffd75e", 0.03) }
  lips = (dye?.full_puddles() else []).flat_map(puddle => water.shown_lip(scene.floor, puddle))
  draw_heights(brush, scene.floor, lips)
  if scene.offer is some((cell, pose)) { label_offer(brush, scene.floor, cell, pose) }
}

fn draw_tiles(brush: Brush, scene: Scene) {
  // Within a row, a tile that points up stands in front of its two neighbors.
  for cell in scene.floor.room.cells.sorted_by(cell => (cell.row, cell.points_up())) {
    if scene.floor.tiles.get(cell) is some(pose) {
      tiles.draw_tile(brush, cell, pose)
      if scene.striped.has(cell) { tiles.draw_stripes(brush, cell, pose) }
      if scene.dotted.has(cell) { tiles.draw_dots(brush, cell, pose) }
      if scene.taped.has(cell) { tiles.draw_tape(brush, cell, pose) }
    } else if scene.offer is some((gap, pose)) and gap == cell {
      tiles.draw_tile(brush, cell, pose)
    } else if scene.aim == cell {
      brush.fill(level_face(cell, subfloor_height), "rgb(255 255 255 / 30%)")
    }
  }
}

// A held tile covers its gap, so the gap's mark shows on the tile.
pub fn Scene.face_to_chalk(self, gap: Cell) -> List<Point> {
  if @offer is some((cell, pose)) and cell == gap { return top_face(cell, pose) }
  chalk_marks.mouth(@floor, gap)
}

fn draw_dye(brush: Brush, floor: Floor, dye: Dye) {
  water.draw_flow(brush, dye)
  for pool in dye.pools { water.draw_pool(brush, floor, pool) }
  for puddle in dye.full_puddles() { water.mark_lip(brush, floor, puddle) }
}

fn draw_heights(brush: Brush, floor: Floor, lips: [Spot]) {
  for corner in Set.of(floor.room.cells.flat_map(cell => cell.corners())) {
    height = floor.height_at(corner) else continue
    if lips.has(Spot.at(corner, height)) {
      brush.tag(corner.at_height(height), "lip {height}", water.lip_color)
    } else {
      brush.tag(corner.at_height(height), "{height}", ink, color: chalk)
    }
  }
}

// Each corner of a held tile says whether it matches the floor, by its color and, if there's room,
// by a sign.
fn label_offer(brush: Brush, floor: Floor, cell: Cell, pose: Pose) {
  (tick, cross) = if brush.camera.scale > 95.0 { ("✓", "✗") } else { ("", "") }
  for i, point in tiles.shrunk(top_face(cell, pose), 0.52) {
    height = pose.heights()[i]
    match floor.height_at(cell.corners()[i]) {
      none => brush.tag(point, "{height}", chalk)
      some(needed) if needed == height => brush.tag(point, "{height}{tick}", "#b9f7a1")
      some(_) => brush.tag(point, "{height}{cross}", "#c92a2a", color: chalk)
    }
  }
}

// Draws a tile from straight above, to fill a small canvas of this width.
pub fn draw_loose_tile(pen: CanvasRenderingContext2D, width: F64, tile: Tile) {
  camera = Camera { scale: width - 20.0, origin: vec2(width / 2.0, 10.0), is_overhead: true }

  brush = Brush { pen, camera }
  face = top_face(Cell { column: 0, row: 0 }, Pose { tile })
  tiles.draw_glaze(brush, face)
  for point in face { brush.tag(point, point.z.to_fixed(0), ink, color: chalk) }
}
