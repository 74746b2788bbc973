// A slow model of the ways to lay a crate. It tries every height at every corner, knows nothing of
// dye, and shares no code with the real searches.
import ./crate { Crate }
import ./floor { Floor }
import ./grid { Cell, Corner }
import ./tile { Pose, greatest_height }

pub type Heights = Map<Corner, Int>

// The corners that can move while the `kept` tiles stay as they are.
pub fn loose_corners(floor: Floor, kept: [Cell]) -> List<Corner> {
  corners = floor.room.distances().keys()
  corners[1..].filter(corner => not kept.any(cell => cell.corners().has(corner)))
}

// Every complete floor from the crate that differs from this one only at the `loose` corners.
pub fn find(crate: Crate, floor: Floor, loose: [Corner]) -> List<Heights> {
  settled = floor.room.distances().keys().filter(corner => not loose.has(corner))
  finish(crate, Map.of(settled, corner => (corner, floor.height_at(corner) else never)), loose)
}

fn finish(crate: Crate, heights: Heights, loose: [Corner]) -> List<Heights> {
  if not can_supply(crate, heights) { return [] }
  next = loose.max_by(corner => {
    crate.plan.room.neighbors(corner).count(other => heights.has(other))
  }) else return [heights]

  var floors = List<Heights>(), tried = heights
  for height in 0..=greatest_height {
    tried[next] = height
    floors.append(finish(crate, tried, loose.filter(corner => corner != next)))
  }

  floors
}

fn can_supply(crate: Crate, heights: Heights) -> Bool {
  var poses = List<Pose>()
  for cell in crate.plan.room.cells {
    [a, b, c] = cell.corners().filter_map(corner => heights.get(corner)) else continue
    poses.push(Pose.reaching([a, b, c]) else return false)
  }

  poses.sum(pose => Int(pose.spacers)) <= crate.spacers()
    and poses.all(
      pose => poses.count(other => other.tile == pose.tile) <= crate.count_of(pose.tile)
    )
}
