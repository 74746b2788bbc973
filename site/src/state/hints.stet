// Asks the foreman, and shows the answer.
import ../rules/floor { Floor }
import ../rules/foreman { Foreman }
import ../rules/grid { Cell }
import ./game
import ./hand
import ./pouring
import ./saving

var foreman = Foreman()

// The tiles that the latest hint says to lift.
pub var doubted: List<Cell> = []

pub fn ask() {
  saving.save_help(game.puzzle)
  match @foreman.hint(game.puzzle, game.work) {
    :lift(cells) => {
      pouring.mop_up()
      hand.put_back()
      @doubted = cells
    }
    :lay(cell, pose) => {
      pouring.mop_up()
      hand.hold_over(cell, pose)
    }
    :flood => pouring.start_flood()
  }
}

pub fn aim_for(goal: Floor) { @foreman.aim_for(goal) }
pub fn dismiss() { @doubted = [] }
pub fn forget_crate() { @foreman = Foreman() }
