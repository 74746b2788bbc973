// The grid of equilateral triangles that a floor is laid on.
import vectors { Vec3, vec3 }

// The distance from one row to the next, where a tile's side is 1.
pub const row_depth = 0.75.sqrt()

// A point where cells meet. `x` counts half sides to the right, and `y` counts rows down.
pub data Corner { x: Int, y: Int }

pub fn Corner.at_height(self, height: Int) -> Vec3<F64> {
  vec3(F64(@x) / 2.0, F64(@y) * row_depth, F64(height))
}

// Whether so many edges could lead from here to there, on a grid with no walls.
pub fn Corner.is_within(self, edges: Int, other: Corner) -> Bool {
  (across, down) = ((@x - other.x).abs(), (@y - other.y).abs())
  down <= edges and across + down <= 2 * edges
}

// The place for one tile. Along a row, cells point up and down by turns.
pub data Cell { column: Int, row: Int }

pub fn Cell.points_up(self) -> Bool { (@column + @row) % 2 == 0 }

// The corners go clockwise in both kinds of cell, so moving a tile never flips it over.
pub fn Cell.corners(self) -> [Corner; 3] {
  claim every i in 0..3 { are_one_side_apart(result[i], result[(i + 1) % 3]) }
  claim go_clockwise(result[0], result[1], result[2])

  (x, y) = (@column, @row)
  if @points_up() {
    [Corner { x, y }, Corner { x: x + 1, y: y + 1 }, Corner { x: x - 1, y: y + 1 }]
  } else {
    [Corner { x: x + 1, y }, Corner { x, y: y + 1 }, Corner { x: x - 1, y }]
  }
}

spec fn are_one_side_apart(a: Corner, b: Corner) -> Bool {
  (b.x - a.x) * (b.x - a.x) + 3 * (b.y - a.y) * (b.y - a.y) == 4
}

spec fn go_clockwise(a: Corner, b: Corner, c: Corner) -> Bool {
  (b.x - a.x) * (c.y - a.y) > (b.y - a.y) * (c.x - a.x)
}

pub fn Cell.center(self) -> Vec3<F64> {
  [a, b, c] = @corners()
  (a.at_height(0) + b.at_height(0) + c.at_height(0)) / 3.0
}

// The cell on the other side of the edge that runs from corner `side` to the next one.
pub fn Cell.across(self, side: Int) -> Cell {
  steps = if @points_up() { [(1, 0), (0, 1), (-1, 0)] } else { [(1, 0), (-1, 0), (0, -1)] }
  Cell { column: @column + steps[side].0, row: @row + steps[side].1 }
}

// The six cells that meet here.
pub fn Corner.cells(self) -> List<Cell> {
  List.filled_by(6, i => Cell { column: @x - 1 + i % 3, row: @y - 1 + i / 3 })
}

// The cells that have to be tiled, and the corner that they have to drain to.
pub data Room { cells: List<Cell>, drain: Corner }

pub fn Room.neighbors(self, corner: Corner) -> List<Corner> {
  var found = List<Corner>()
  for cell in corner.cells().filter(cell => @cells.has(cell)) {
    for other in cell.corners() {
      if other != corner and not found.has(other) { found.push(other) }
    }
  }

  found
}

// How many edges lie between each corner and the drain, with the nearest corners first.
pub fn Room.distances(self) -> Map<Corner, Int> {
  var distances = Map<Corner, Int>(), waiting = Deque<(Corner, Int)>()
  waiting.push_back((@drain, 0))
  while waiting.pop_front() is some((corner, distance)) {
    if distances.has(corner) { continue }
    distances[corner] = distance
    for next in @neighbors(corner) { waiting.push_back((next, distance + 1)) }
  }

  distances
}
