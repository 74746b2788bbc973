// A running count of a crate's tiles and spacers. A Crate counts its plan each time that it's
// asked, which is too slow for the searches.
import ./crate { Crate, Tally, tally_index, tally_size }
import ./tile { Pose, Tile }

// A count goes below 0 if more is taken than there was.
pub type Stock { tally: Tally, pub readonly spacers: Int }
  claim @tally.size == tally_size

pub fn Stock.new(crate: Crate) -> Stock {
  claim every tile: Tile { result.count_of(tile) == crate.count_of(tile) }
  claim result.spacers == crate.spacers()

  Stock { tally: crate.tally(), spacers: crate.spacers() }
}

pub fn Stock.count_of(self, tile: Tile) -> Int { @tally[tally_index(tile)] }

pub fn Stock.take_out(edit self, pose: Pose) {
  @tally[tally_index(pose.tile)] -= 1
  @spacers -= pose.spacers
}

pub fn Stock.put_back(edit self, pose: Pose) {
  @tally[tally_index(pose.tile)] += 1
  @spacers += pose.spacers
}

// Whether taking this pose out has overdrawn its shape, or the spacers.
pub fn Stock.is_overdrawn_by(self, pose: Pose) -> Bool { @spacers < 0 or @count_of(pose.tile) < 0 }
