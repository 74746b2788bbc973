// Draws the shower itself: its slab, its walls and its drain.
import browser
import math { tau }
import vectors { vec3 }
import ../rules/grid { Room }
import ./brush { Brush, ink }
import ./camera { Point, level_face, subfloor_height, wall_height }

const wall_courses = 6

pub fn draw_room(brush: Brush, room: Room) {
  draw_slab_layer(brush, room, subfloor_height - 2.4, "#0b1220")
  draw_slab_layer(brush, room, subfloor_height - 1.5, "#34363d")
  draw_slab_layer(brush, room, subfloor_height, "#5d5f66")
  for cell in room.cells {
    brush.outline(level_face(cell, subfloor_height), "#8b8e96", 0.008)
  }

  for (from, to) in back_edges(room) { draw_wall(brush, from, to) }
}

// The wide outline makes the slab a little larger than the floor, and rounds its corners.
fn draw_slab_layer(brush: Brush, room: Room, z: F64, color: Str) {
  for cell in room.cells {
    brush.fill(level_face(cell, z), color)
    brush.outline(level_face(cell, z), color, 0.2)
  }
}

// A wall stands only where it can't hide any of the floor.
fn back_edges(room: Room) -> List<(Point, Point)> {
  var edges = List<(Point, Point)>()
  for cell in room.cells {
    face = level_face(cell, subfloor_height)
    for side in 0..3 {
      (from, to) = (face[side], face[(side + 1) % 3])
      beyond = cell.across(side)
      hides_floor =
        room.cells.any(other => other.column == beyond.column and other.row <= beyond.row)
      if from.x < to.x and not hides_floor { edges.push((from, to)) }
    }
  }

  edges
}

// Courses of glazed bricks, which fade away toward the top.
fn draw_wall(brush: Brush, from: Point, to: Point) {
  rise = vec3(0.0, 0.0, (wall_height - subfloor_height) / F64(wall_courses))
  light = 33.0 + 8.0 * (to.y - from.y)
  for course in 0..wall_courses {
    brush.pen.global_alpha = min(1.0, 1.3 - F64(course) * 0.24)
    for brick in 0..3 {
      start = F64(2 * brick - course % 2) / 4.0
      if start >= 1.0 { continue }
      left = from.mix(to, max(start, 0.0)) + rise * F64(course)
      right = from.mix(to, min(start + 0.5, 1.0)) + rise * F64(course)
      face = [left, right, right + rise, left + rise]
      brush.fill(face, "hsl(208 30% {light + F64((course * 2 + brick) % 3) * 1.5}%)")
      brush.outline(face, "#1b2a40", 0.012)
    }
  }

  brush.pen.global_alpha = 1
}

pub fn draw_drain(brush: Brush, room: Room) {
  center = room.drain.at_height(0)

  // On a small screen it has to be larger, or the tag with its height would hide it.
  radius = max(0.185, 16.0 / brush.camera.scale)
  brush.disc(center, radius, ink)
  brush.disc(center, radius * 0.92, "#f0d9a0")
  brush.disc(center, radius * 0.78, "#b98f42")
  for hole in 0..12 {
    angle = F64(hole) * tau / 12.0
    brush.disc(center + vec3(angle.cos(), angle.sin(), 0.0) * (radius * 0.63), radius * 0.09, ink)
  }
}
