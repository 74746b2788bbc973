// Puts the whole picture together, from the back to the front.
import ../rules/floor { Floor }
import ../rules/grid { Cell }
import ./brush { Brush, chalk, ink }
import ./shower
import ./tiles

pub data Scene { floor: Floor, guides: List<Cell> }

pub fn draw(brush: Brush, scene: Scene) {
  shower.draw_room(brush, scene.floor.room)
  draw_tiles(brush, scene)
  shower.draw_drain(brush, scene.floor.room)
  draw_heights(brush, scene.floor)
}

fn draw_tiles(brush: Brush, scene: Scene) {
  // Within a row, a tile that points up stands in front of its two neighbors.
  for cell in scene.floor.room.cells.sorted_by(cell => (cell.row, cell.points_up())) {
    if scene.floor.tiles.get(cell) is some(pose) {
      tiles.draw_tile(brush, cell, pose)
      if scene.guides.has(cell) { tiles.draw_tape(brush, cell, pose) }
    }
  }
}

fn draw_heights(brush: Brush, floor: Floor) {
  for corner in Set.of(floor.room.cells.flat_map(cell => cell.corners())) {
    if floor.height_at(corner) is some(height) {
      brush.tag(corner.at_height(height), "{height}", ink, color: chalk)
    }
  }
}
