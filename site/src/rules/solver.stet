// Searches for a way to finish a floor that keeps as much as it can of what the player has laid.
import ./draft { Draft }
import ./drainage { passes }
import ./floor { Floor }
import ./grid { Cell, Corner }
import ./relief { unsettled }
import ./tile { greatest_height }
import ./work { Work }

// These keep a search short enough to wait for, so it can miss a floor that exists.
const most_changes = 4
const most_tries = 20_000

// `laid` has the heights that the player gave the draft's corners.
type Search { draft: Draft, laid: List<Int>, is_fixed: List<Bool>, tries_left: Int = 0 }

// The floor that's found has the `kept` tiles just as they lie now.
pub fn finish(work: Work, kept: [Cell]) -> Floor? {
  claim if result is some(floor) { passes(floor) }

  var search = Search(work, kept.flat_map(cell => cell.corners()))
  for changes in 0..=most_changes {
    search.tries_left = most_tries
    if search.settle_from(0, changes) {
      floor = search.draft.relief.to_floor() else panic("the solver's floor can't be tiled")
      if not passes(floor) { panic("the solver's floor doesn't drain") }
      return floor
    }
  }

  none
}

fn Search.new(work: Work, fixed: [Corner]) -> Search {
  drain = work.floor.room.drain
  draft = Draft(work.crate, work.floor.tiles.keys().flat_map(cell => cell.corners()) + [drain])
  corners = draft.relief.corners
  Search {
    laid: corners.map(corner => work.floor.height_at(corner) else unsettled),
    is_fixed: corners.map(corner => corner == drain or fixed.has(corner)),
    draft,
  }
}

// Settles this corner and all later ones, and moves up to `changes` that the player had settled.
// If that can't be done, it leaves them unsettled.
fn Search.settle_from(edit self, corner: Int, changes: Int) -> Bool {
  if corner == @laid.size { return true }
  if @tries_left == 0 { return false }
  @tries_left -= 1
  for height in 0..=greatest_height {
    is_change = @laid[corner] != unsettled and @laid[corner] != height
    if is_change and (changes == 0 or @is_fixed[corner]) { continue }
    if not @draft.settle(corner, height) { continue }
    if @settle_from(corner + 1, if is_change { changes - 1 } else { changes }) { return true }
    @draft.unsettle(corner)
  }

  false
}
