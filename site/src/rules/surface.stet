// Works out where dye that's standing on a floor can spill to.
import ./drainage { Spot, has_downhill_route, is_between, is_lowest, passes, share_a_tile, spots }
import ./floor { Floor }
import ./grid { Cell }
import ./tile { Pose, greatest_height }

part proofs/spilling, proofs/searching, proofs/whole_levels, proofs/routes

// No spot is higher than this. Every level here is doubled, as a spot's height is.
pub const brim = 2 * greatest_height

// The room isn't so far from the origin that its coordinates overflow.
pub spec fn is_in_range(floor: Floor) -> Bool {
  Spot.at(floor.room.drain, 0) returns _
    and every cell, pose in floor.tiles { spots(cell, pose) returns _ }
}

pub spec fn is_on(floor: Floor, spot: Spot) -> Bool { share_a_tile(floor, spot, spot) }

// Dye leaves the floor at the drain. On an unfinished floor it also falls in at the edge of a gap.
pub spec fn is_exit(floor: Floor, spot: Spot) -> Bool {
  is_on(floor, spot) and (is_drain(floor, spot) or is_by_a_gap(floor, spot))
}

spec fn is_drain(floor: Floor, spot: Spot) -> Bool {
  is_between(spot, floor.room.drain, floor.room.drain) and spot.height == 0
}

spec fn is_by_a_gap(floor: Floor, spot: Spot) -> Bool {
  any cell in floor.room.cells {
    not floor.tiles.has(cell) and is_on_rim(cell, spot.x, spot.y)
  }
}

// Whether a tile in this cell would have a spot here, as `rim_has_the_spots` proves.
spec fn is_on_rim(cell: Cell, x: Int, y: Int) -> Bool {
  from_tip = if (cell.column + cell.row) % 2 == 0 { y - 2 * cell.row } else { 2 * cell.row + 2 - y }
  aside = x - 2 * cell.column
  (0 <= from_tip <= 2 and (aside == from_tip or aside == -from_tip))
    or (from_tip == 2 and aside == 0)
}

pub spec fn is_beside(floor: Floor, bed: [Spot], spot: Spot) -> Bool {
  any wet in bed { share_a_tile(floor, wet, spot) }
}

// Whether dye can get from here to an exit, in straight runs that each cross one tile, without
// going above `level` or coming to a tile under `bed`.
pub spec fn spills(floor: Floor, from: Spot, level: Int, bed: [Spot]) -> Bool {
  any runs: Runs { spills_within(floor, from, level, bed, runs.count) }
}

// Unlike an Int, this has no limit.
spec data Runs { count: Int }

spec fn spills_within(floor: Floor, from: Spot, level: Int, bed: [Spot], runs: Int) -> Bool {
  decreases max(runs, 0)

  if from.height > level { return false }
  is_exit(floor, from)
    or runs > 0 and any next: Spot {
      share_a_tile(floor, from, next)
        and not is_beside(floor, bed, next)
        and spills_within(floor, next, level, bed, runs - 1)
    }
}

// Dye stands where it has to rise before it can spill, or where nothing around it is lower.
// This leaves out a part of a room that's cut off from every exit, which no crate's room has.
pub spec fn holds_dye(floor: Floor, spot: Spot) -> Bool {
  spills(floor, spot, brim, [])
    and (not spills(floor, spot, spot.height, [])
      or (is_lowest(floor, spot) and not is_exit(floor, spot)))
}

// For each spot, `links` has those that share a tile with it.
pub type Surface {
  pub readonly floor: ProofOnly<Floor>,
  links: Map<Spot, List<Spot>>,
  pub readonly exits: List<Spot>,
}
  claim every from: Spot {
    every to: Spot {
      is_linked(@links, from, to) == share_a_tile(@floor, from, to)
    }
  }
  claim every spot: Spot { @exits.has(spot) == is_exit(@floor, spot) }

pub fn Surface.new(floor: Floor) -> Surface {
  claim identical(result.floor, floor)

  (links, gaps) = (find_links(floor), floor.gaps())
  exits = links.keys().filter(spot => {
    spot == Spot.at(floor.room.drain, 0) or gaps.any(gap => touches(spot, gap))
  })

  prove every spot: Spot { links.has(spot) == is_linked(links, spot, spot) }
  Surface { floor: proof_only(floor), links, exits }
}

fn find_links(floor: Floor) -> Map<Spot, List<Spot>> {
  claim every from: Spot {
    every to: Spot { is_linked(result, from, to) == share_a_tile(floor, from, to) }
  }

  claim every spot, linked in result { linked.has(spot) }

  var links = Map<Spot, List<Spot>>()
  for cell, pose in floor.tiles {
    invariant every from: Spot {
      every to: Spot {
        if is_linked(links, from, to) { share_a_tile(floor, from, to) }
      }
    }

    invariant every done, laid in floor.tiles {
      _rest.has(done) or every from in spots(done, laid) {
        every to in spots(done, laid) { is_linked(links, from, to) }
      }
    }

    link_together(edit links, spots(cell, pose))
  }

  links
}

fn link_together(edit links: Map<Spot, List<Spot>>, around: [Spot]) {
  claim every from: Spot {
    every to: Spot {
      is_linked(links, from, to)
        == (is_linked(old links, from, to) or (around.has(from) and around.has(to)))
    }
  }

  claim every spot: Spot {
    links.has(spot) == ((old links).has(spot) or around.has(spot))
  }

  for at, spot in around {
    invariant every from: Spot {
      links.has(from) == ((old links).has(from) or around[..at].has(from))
    }

    invariant every from: Spot {
      every to: Spot {
        is_linked(links, from, to)
          == (is_linked(old links, from, to) or (around[..at].has(from) and around.has(to)))
      }
    }

    links.get_or_insert(spot, []).extend(around)
  }
}

spec fn is_linked(links: Map<Spot, List<Spot>>, from: Spot, to: Spot) -> Bool {
  links.get(from) is some(linked) and linked.has(to)
}

// Whether the spot is at one of the cell's corners, or halfway between two.
fn touches(spot: Spot, cell: Cell) -> Bool {
  claim result == is_on_rim(cell, spot.x, spot.y)

  [a, b, c] = cell.corners()
  [(a, a), (a, b), (b, b), (b, c), (c, c), (c, a)].any(
    ((from, to)) => spot.x == from.x + to.x and spot.y == from.y + to.y
  )
}

// All the spots that a walk from `starts` can get to.
pub fn Surface.reach(self, starts: [Spot], may_step: fn(Spot, Spot) -> Bool) -> List<Spot> {
  claim every spot in starts { result.has(spot) }
  claim every spot in result { is_explored(@floor, result, spot, may_step) }
  claim grew_from(@floor, result, starts, may_step)

  var reached = Set.of(starts), explored = 0
  while explored < reached.size {
    invariant 0 <= explored <= reached.size and every spot in starts { reached.has(spot) }
    invariant grew_from(@floor, reached.keys(), starts, may_step)
    invariant every at in 0..explored {
      is_explored(@floor, reached.keys(), reached.keys()[at], may_step)
    }

    from = copy reached.key_at(explored)
    spec before = reached.keys()
    for tried, to in @links[from] {
      invariant before.size <= reached.size
        and every at in 0..before.size { reached.keys()[at] == before[at] }
      invariant every spot in before { reached.has(spot) }
      invariant every at in before.size..reached.size {
        share_a_tile(@floor, from, reached.keys()[at]) and may_step(from, reached.keys()[at])
      }

      invariant every next in @links[from][..tried] {
        if may_step(from, next) { reached.has(next) }
      }

      if not reached.has(to) and may_step(from, to) { reached.add(to) }
    }

    prove reached.keys()[explored] == from
    prove every spot in before { reached.keys().has(spot) }
    prove every to: Spot {
      if share_a_tile(@floor, from, to) { is_linked(@links, from, to) and @links[from].has(to) }
    }

    prove every to in @links[from] {
      if may_step(from, to) { reached.keys().has(to) }
    }

    prove is_explored(@floor, reached.keys(), from, may_step)
    explored += 1
  }

  reached.keys()
}

// Floods the floor backward from the exits, up to this level. The flood stops at the bed's shore.
fn Surface.flood(self, level: Int, bed: [Spot]) -> List<Spot> {
  claim every spot: Spot { result.has(spot) == spills(@floor, spot, level, bed) }

  shore = @shore_of(bed)
  open_exits = @exits.filter(exit => exit.height <= level)
  found = @reach(open_exits, (from, to) => to.height <= level and not shore.has(from))
  proof search_is_exact(@floor, found, level, bed)
  found
}

fn Surface.shore_of(self, bed: [Spot]) -> Set<Spot> {
  claim every spot: Spot { result.has(spot) == is_beside(@floor, bed, spot) }

  Set.of(bed.flat_map(spot => @links[spot]))
}

pub spec fn spills_by(levels: Map<Spot, Int>, spot: Spot, level: Int) -> Bool {
  levels.get(spot) is some(lowest) and lowest <= level
}

// How high dye has to rise at each spot before it can get to an exit. This floods the floor a
// little deeper each time.
pub fn Surface.spill_levels(self) -> Map<Spot, Int> {
  claim every spot: Spot {
    every level in -1..=brim {
      spills(@floor, spot, level, []) == spills_by(result, spot, level)
    }
  }

  claim every _, level in result { 0 <= level <= brim }

  var levels = Map<Spot, Int>()
  heights = Set.of(@links.map((spot, _) => spot.height))
  for level in 0..brim + 1 {
    invariant every _, lower in levels { 0 <= lower < level }
    invariant every spot: Spot {
      every lower in -1..level {
        spills(@floor, spot, lower, []) == spills_by(levels, spot, lower)
      }
    }

    proof deeper_dye_spills(@floor, level - 1, level)
    if not heights.has(level) {
      prove every spot: Spot {
        if is_on(@floor, spot) { is_linked(@links, spot, spot) and spot.height != level }
      }

      proof deeper_dye_spills(@floor, level, level - 1)
      continue
    }

    spec before = levels
    found = @flood(level, [])
    for at, spot in found {
      invariant every other: Spot {
        levels.get(other)
          == if not before.has(other) and found[..at].has(other) {
            some(level)
          } else {
            before.get(other)
          }
      }

      if not levels.has(spot) { levels[spot] = level }
    }
  }

  levels
}

// The lip is where a walk from the exits first meets the shore, without going above the dye's
// level. Other parts of the shore may be just as low, but nothing spills there.
pub fn Surface.lip_of(self, bed: [Spot], level: Int) -> List<Spot> {
  claim every spot: Spot {
    result.has(spot) == (is_beside(@floor, bed, spot) and spills(@floor, spot, level, bed))
  }

  shore = @shore_of(bed)
  @flood(level, bed).filter(spot => shore.has(spot))
}
