// The search for Hint. It looks for a floor that passes, and that moves as few as it can of the
// corners that the player has settled.
import ./draft { Draft }
import ./drainage { passes }
import ./floor { Floor }
import ./grid { Cell }
import ./relief { unsettled }
import ./tile { greatest_height }
import ./work { Work }

// These keep a search short enough to wait for, so it can miss a floor that exists.
const most_changes = 4
const most_tries = 20_000

// The floor that's found has the `kept` tiles just as they lie now.
pub fn find(work: Work, kept: [Cell]) -> Floor? {
  claim if result is some(floor) { passes(floor) }

  var draft = Draft(work, kept, work.floor.tiles.keys())
  for changes in 0..=most_changes {
    draft.allow_tries(most_tries)
    if settle_from(edit draft, 0, changes) {
      floor = draft.relief.to_floor() else panic("the hints' floor can't be tiled")
      if not passes(floor) { panic("the hints' floor doesn't drain") }
      return floor
    }
  }

  none
}

// Settles this corner and all later ones, and moves up to `changes` that the player had settled.
// If that can't be done, it leaves them unsettled.
fn settle_from(edit draft: Draft, corner: Int, changes: Int) -> Bool {
  if corner == draft.laid.size { return true }
  if not draft.spend_try() { return false }
  for height in 0..=greatest_height {
    is_change = draft.laid[corner] != unsettled and draft.laid[corner] != height
    if is_change and (changes == 0 or draft.is_fixed[corner]) { continue }
    if not draft.settle(corner, height) { continue }
    if settle_from(edit draft, corner + 1, changes - Int(is_change)) { return true }
    draft.unsettle(corner)
  }

  false
}
