// Follows one drop of dye down the steepest slope, until it leaves the floor or comes to rest.
import vectors { Vec3, vec3 }
import ./drainage { Spot, spots }
import ./floor { Floor }
import ./grid { Cell, Corner }

// A smaller weight than this is only a rounding error.
const smallest_weight = 1e-9

// A point in a cell. The weights add up to 1, and say how close it is to each of the corners.
pub data Place { cell: Cell, weights: [F64; 3] = [1.0 / 3.0; 3] }

pub type Ending = drain | gap | rest(Spot)
pub data Trail { points: List<Vec3<F64>>, ending: Ending }

// A straight run across one tile. `change` is how the weights change along it.
type Run { from: Place, change: [F64; 3], steepness: F64 }

// The drop has to start on a tile.
pub fn follow(floor: Floor, start: Place) -> Trail {
  var place = start, points = List<Vec3<F64>>()
  loop {
    points.push(position(floor, place))
    if place.nearest_corners() == [floor.room.drain] { return Trail { points, ending: :drain } }
    touching = place.in_every_cell()
    if touching.any(other => floor.is_gap(other.cell)) { return Trail { points, ending: :gap } }
    run = touching.flat_map(other => runs_from(floor, other)).max_by(run => run.steepness)
      else return Trail { points, ending: :rest(resting_spot(floor, place)) }
    place = run.end()
  }
}

fn position(floor: Floor, place: Place) -> Vec3<F64> {
  var sum = vec3(0.0, 0.0, 0.0)
  for i, height in floor.tiles[place.cell].heights() {
    sum += place.cell.corners()[i].at_height(height) * place.weights[i]
  }

  sum
}

// There's one for a place at a corner, two along an edge, and three inside a cell.
fn Place.nearest_corners(self) -> List<Corner> {
  [0, 1, 2].filter(i => @weights[i] > 0.0).map(i => @cell.corners()[i])
}

fn Place.weight_of(self, corner: Corner) -> F64 {
  if @cell.corners().find(corner) is some(i) { @weights[i] } else { 0.0 }
}

// The same point, as each of the cells that touch it would describe it.
fn Place.in_every_cell(self) -> List<Place> {
  nearest = @nearest_corners()
  nearest[0].cells().filter(cell => nearest.all(corner => cell.corners().has(corner))).map(cell => {
    [a, b, c] = cell.corners()
    Place { cell, weights: [@weight_of(a), @weight_of(b), @weight_of(c)] }
  })
}

// A drop can run straight down a tile's slope, or along an edge where a valley or a wall holds it.
fn runs_from(floor: Floor, from: Place) -> List<Run> {
  pose = floor.tiles.get(from.cell) else return []
  [a, b, c] = pose.heights()
  directions = [
    [b + c - 2 * a, a + c - 2 * b, a + b - 2 * c],
    [b - a, a - b, 0],
    [0, c - b, b - c],
    [c - a, 0, a - c],
  ]

  var runs = List<Run>()
  for [x, y, z] in directions {
    change = [F64(x), F64(y), F64(z)]
    fall = -(a * x + b * y + c * z)
    leaves_tile = [0, 1, 2].any(i => change[i] < 0.0 and from.weights[i] == 0.0)
    if fall == 0 or leaves_tile { continue }
    runs.push(Run { from, change, steepness: F64(fall) / F64(x * x + y * y + z * z).sqrt() })
  }

  runs
}

// A run ends at the edge of its tile, which is where the first of the weights reaches 0.
fn Run.end(self) -> Place {
  falling = [0, 1, 2].filter(i => @change[i] < 0.0)
  length = falling.map(i => @from.weights[i] / -@change[i]).min() else never
  var end = @from
  for i in 0..3 {
    weight = end.weights[i] + @change[i] * length
    end.weights[i] = if weight < smallest_weight { 0.0 } else { weight }
  }

  end
}

// A drop rests at a corner, or anywhere along a level edge, for which the middle stands.
fn resting_spot(floor: Floor, place: Place) -> Spot {
  nearest = place.nearest_corners()
  (a, b) = (nearest[0], nearest[nearest.size - 1])
  spots(place.cell, floor.tiles[place.cell])
      .first_where(spot => spot.x == a.x + b.x and spot.y == a.y + b.y)
    else never
}
