// A crate is packed by taking a passing floor apart, so there's always a way to lay it.
import ./drainage { passes }
import ./floor { Floor }
import ./tile { Tile, steepest_rise }

pub type Crate { pub readonly plan: Floor }
  claim passes(@plan)

pub fn Crate.pack(take plan: Floor) -> Crate? {
  claim (result is not none) == passes(plan)
  claim if result is some(crate) { identical(crate.plan, plan) }

  if passes(plan) { Crate { plan } } else { none }
}

pub fn Crate.count_of(self, tile: Tile) -> Int { @plan.count_of(tile) }
pub fn Crate.spacers(self) -> Int { @plan.spacers() }

// How many there are of each shape that a tile can have, always in the same order.
pub type Tally = List<Int>
pub const tally_size = (steepest_rise + 1) * steepest_rise

pub fn Crate.tally(self) -> Tally {
  List.filled_by(tally_size, i => {
    @count_of(Tile { second: i / steepest_rise, third: 1 + i % steepest_rise })
  })
}

pub fn tally_index(tile: Tile) -> Int { tile.second * steepest_rise + tile.third - 1 }

// Two crates have the same tally exactly when they hold the same tiles, whatever their spacers.
pub proof fn tally_tells_tiles(a: Crate, b: Crate) {
  claim (a.tally() == b.tally()) == every tile: Tile { a.count_of(tile) == b.count_of(tile) }
}

// The different shapes in the crate, with the gentlest first.
pub fn Crate.shapes(self) -> List<Tile> {
  claim every tile: Tile { result.has(tile) == (@count_of(tile) > 0) }

  Set.of(@plan.tiles.map((_, pose) => pose.tile))
    .keys()
    .sorted_by(tile => (tile.rise(), tile.second + tile.third, tile.second))
}
