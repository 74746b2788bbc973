// What the floor's picture shows, which the stage paints and the pointer aims at.
import ../picture/scene { Scene }
import ../state/game
import ../state/hand
import ../state/hints
import ../state/pouring

pub live floor_scene = Scene {
  floor: game.floor,
  taped: game.taped,
  striped: pouring.wet_cells + hints.doubted,
  dotted: pouring.dry_cells,
  crossed: game.crossed,
  outlined: hand.openings,
  offer: hand.offer,
  aim: hand.aim,
}
