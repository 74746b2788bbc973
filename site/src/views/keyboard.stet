// The shortcuts, and the keys that move around the floor.
import widgets/shortcuts { Command }
import ../rules/trickle { Place }
import ../state/checking
import ../state/game
import ../state/hand
import ../state/hints
import ../state/pouring
import ./how_to_play

pub type Shortcut =
  | next_tile
  | turn
  | raise
  | lower
  | put_down
  | jug
  | flood
  | hint
  | check
  | undo
  | redo
  | how_to_play

// As a constant, this would hold up the proofs in app.stet, which can't check its keys.
pub live commands: List<Command<Shortcut>> = [
  Command { id: :next_tile, label: "Next tile in the crate", keys: "n" },
  Command { id: :turn, label: "Turn", keys: "r" },
  Command { id: :raise, label: "Raise", keys: "w" },
  Command { id: :lower, label: "Lower", keys: "s" },
  Command { id: :put_down, label: "Put it away", keys: "escape" },
  Command { id: :jug, label: "Pour dye", keys: "d" },
  Command { id: :flood, label: "Flood the floor", keys: "f" },
  Command { id: :hint, label: "Hint", keys: "h" },
  Command { id: :check, label: "Check my work", keys: "c" },
  Command { id: :undo, label: "Undo", keys: "mod+z" },
  Command { id: :redo, label: "Redo", keys: "mod+shift+z" },
  Command { id: :how_to_play, label: "How to play", keys: "?" },
]

var listener = shortcuts.Listener()

pub fn press(event: KeyEvent) {
  shortcut = @listener.press(event, @commands) else return
  match shortcut {
    :next_tile => {
      hand.pick_next()
      Window.focus("floor")
    }
    :turn => hand.turn()
    :raise => hand.add_spacers(1)
    :lower => hand.add_spacers(-1)
    :put_down => {
      hand.put_back()
      pouring.put_jug_down()
    }
    :jug => {
      pouring.toggle_jug()
      if pouring.holds_jug { hand.aim_jug() }
      Window.focus("floor")
    }
    :flood => pouring.start_flood()
    :hint => {
      hints.ask()
      Window.focus("floor")
    }
    // From the floor, Tab goes straight to the report's button.
    :check => if checking.can_ask {
      Window.focus("floor")
      checking.ask()
    }
    :undo => game.undo()
    :redo => game.redo()
    :how_to_play => how_to_play.open()
  }
}

pub fn press_on_floor(event: KeyEvent) {
  if event.alt or event.ctrl or event.meta { return }
  match event.key {
    "ArrowLeft" => hand.step(-1, 0)
    "ArrowRight" => hand.step(1, 0)
    "ArrowUp" => hand.step(0, -1)
    "ArrowDown" => hand.step(0, 1)
    "Enter" | " " => act(event.repeat)
    else => return
  }

  event.prevent_default()
}

fn act(is_repeat: Bool) {
  // If no cell is marked, this press only marks one.
  is_aimed = hand.target is not none
  cell = hand.show_cursor()
  if not is_aimed { return }
  if not pouring.holds_jug {
    if not is_repeat { hand.use_on(cell) }
  } else if game.floor.tiles.has(cell) {
    if not is_repeat { pouring.start_pour() }
    pouring.pour_at(Place { cell })
    pouring.pour_at(none)
  }
}
