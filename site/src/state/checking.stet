// Check my work, and what it has said about the floor as it is now.
import ../rules/check_search { check }
import ./game
import ./hand
import ./hints
import ./pouring
import ./saving

const longest_freeze = 50ms

pub type Finding = finishable | lost(WayBack) | too_early
pub type WayBack = looking | no_way | moves(Int)

pub var finding: Finding? = none

// A complete floor is for the flood to judge.
pub live can_ask = not game.floor.is_covered()

pub action ask() {
  restart if running

  if not @can_ask { return }
  saving.save_help(game.puzzle)
  hand.put_back()
  hints.dismiss()
  pouring.mop_up()
  @finding = match check(game.puzzle, game.work) {
    :finishable(_) => :finishable
    :lost => :lost(:looking)
    :too_early => :too_early
  }

  // On a phone, the button is a long way below the report.
  Window.scroll_into_view("report")
  if @finding == :lost(:looking) { @finding = :lost(await look_back()) }
}

fn look_back() -> WayBack {
  var history = copy game.history, earlier = copy game.work, moves = 0
  var busy_since = Clock.monotonic()
  while history.undo(edit earlier) {
    moves += 1
    answer = check(game.puzzle, earlier)
    if answer is :finishable(_) { return :moves(moves) }

    // A long search, or a run of short ones, mustn't keep the answer off the screen.
    if answer == :too_early or Clock.monotonic() - busy_since > longest_freeze {
      _ = await Window.next_frame()
      busy_since = Clock.monotonic()
    }
  }

  :no_way
}

pub fn dismiss() {
  ask.stop()
  @finding = none
}
