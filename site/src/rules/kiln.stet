// Makes new crates for a room.
import random
import ./crate { Crate }
import ./relief { Relief }

const nudges_per_corner = 25

// Nudges the corners of a crate's floor up and down, and keeps each change that leaves it draining.
// The new crate has no tile that's steeper than the old one's steepest.
pub fn vary(original: Crate, seed: Int) -> Crate {
  plan = original.plan
  steepest = original.shapes().map(tile => tile.rise()).max() else never
  var rng = random.new(seed), relief = Relief(plan.room, plan.room.distances().keys())
  relief.heights = relief.corners.map(corner => plan.height_at(corner) else never)
  for _ in 0..nudges_per_corner * relief.corners.size {
    // Corner 0 is the drain. `below` is promised to give the same numbers in every release of Stet.
    corner = 1 + rng.below(relief.corners.size - 1)
    nudge = rng.below(5) - 2
    relief.heights[corner] += nudge
    can_be_tiled = relief.triangles_at[corner].all(triangle => {
      relief.pose_of(triangle) is some(pose) and pose.tile.rise() <= steepest
    })

    if not can_be_tiled or relief.traps_dye_near(corner) { relief.heights[corner] -= nudge }
  }

  floor = relief.to_floor() else panic("the kiln's floor can't be tiled")
  Crate.pack(floor) else panic("the kiln's floor doesn't drain")
}
