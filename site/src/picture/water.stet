// Draws the dye, and marks the puddles that it finds.
import browser
import vectors { vec3 }
import ../rules/drainage { Spot }
import ../rules/dye { Dye, Pool, seconds_to_fall }
import ../rules/floor { Floor }
import ../rules/puddles { Puddle }
import ./brush { Brush, ink }
import ./camera { Point, top_face }
import ./slicing

pub const lip_color = "#ff7a45"

// A gutter has no depth, so it's drawn with this much.
const film_depth = 0.3

pub fn draw_flow(brush: Brush, dye: Dye) {
  stains = dye.stains.map(trail => trail.points) + dye.drops.map(drop => drop.stain())
  draw_lines(brush, stains, "rgb(110 255 70 / 34%)", 0.013)
  streaks = dye.drops.map(drop => drop.streak())
  draw_lines(brush, streaks, "rgb(90 255 40 / 26%)", 0.075)
  draw_lines(brush, streaks, "rgb(140 255 80 / 85%)", 0.026)
  draw_falling_drops(brush, dye)
}

// Each line is a stroke of its own, so the color builds up where many of them run together.
fn draw_lines(brush: Brush, lines: [List<Point>], color: Str, width: F64) {
  for line in lines {
    if line.size > 1 { brush.line(line, color, width) }
  }
}

fn draw_falling_drops(brush: Brush, dye: Dye) {
  for drop in dye.drops {
    (landing, progress) = (drop.trail.points[0], drop.age / seconds_to_fall)
    if -1.0 < progress < 0.0 {
      tip = landing + vec3(0.0, 0.0, -11.0 * progress)
      brush.line([tip, tip + vec3(0.0, 0.0, 2.0)], "rgb(170 255 120 / {1.0 + progress})", 0.018)
    } else if 0.0 <= progress < 1.0 {
      brush.begin_circle(landing, 0.1 * progress)
      brush.stroke_path("rgb(200 255 170 / {1.0 - progress})", 0.01)
    }
  }
}

pub fn draw_pool(brush: Brush, floor: Floor, pool: Pool) {
  puddle = pool.puddle
  depth = max(F64(puddle.level - puddle.bottom()), film_depth)
  z = F64(puddle.bottom()) + depth * pool.fullness().sqrt()
  for cell in puddle.cells {
    face = top_face(cell, floor.tiles[cell])
    brush.fill(surface_over(face, z), "rgb(30 220 10 / 70%)")
    brush.line(slicing.contour(face, z), "#e4ffd0", 0.024)
    for side in 0..3 {
      if puddle.cells.has(cell.across(side)) { continue }
      brush.line(surface_over([face[side], face[(side + 1) % 3]], z), "#e4ffd0", 0.024)
    }
  }
}

fn surface_over(face: [Point], z: F64) -> List<Point> {
  slicing.below(face, z).map(point => Point { ..point, z })
}

// A level gutter can spill at the drain, which holds nothing back and so isn't shown as a lip.
pub fn shown_lip(floor: Floor, puddle: Puddle) -> List<Spot> {
  puddle.lip.filter(spot => spot != Spot.at(floor.room.drain, 0))
}

// A bar runs through each corner of the lip, halfway along the rim on either side.
pub fn mark_lip(brush: Brush, floor: Floor, puddle: Puddle) {
  lip = shown_lip(floor, puddle)
  brush.pen.begin_path()
  for cell in puddle.cells {
    pose = floor.tiles[cell]
    (face, around) = (top_face(cell, pose), drainage.spots(cell, pose))
    for side in 0..3 {
      ends = [side, (side + 1) % 3]
      is_wet =
        puddle.bed.has(around[2 * side + 1]) or ends.any(end => puddle.bed.has(around[2 * end]))
      for end in ends.filter(end => not is_wet and lip.has(around[2 * end])) {
        brush.add_line([face[end], face[ends[0]].mix(face[ends[1]], 0.5)])
      }
    }
  }

  brush.stroke_path(ink, 0.075)
  brush.stroke_path(lip_color, 0.05)
}
