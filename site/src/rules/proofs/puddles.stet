// The lemmas for puddles.stet.
part of puddles

// Dye stands equally high at any two spots that share a tile, and so all over a bed.
proof fn bed_is_level(floor: Floor, bed: [Spot], level: Int, at: Int) {
  require 0 <= at < bed.size
  require every i, spot in bed {
    fills_to(floor, spot, level)
      or (holds_dye(floor, spot)
        and any earlier in 0..i { share_a_tile(floor, bed[earlier], spot) })
  }

  claim fills_to(floor, bed[at], level)
  decreases at

  prove every earlier in 0..at {
    if share_a_tile(floor, bed[earlier], bed[at]) { fills_to(floor, bed[at], level) }
  } by {
    bed_is_level(floor, bed, level, earlier)
    dye_finds_its_level(floor, bed[at], bed[earlier], level)

    // If it spilled any sooner here, it would at the earlier spot too.
    dye_finds_its_level(floor, bed[earlier], bed[at], level - 1)
  }
}
