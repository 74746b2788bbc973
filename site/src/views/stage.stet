// The canvas that shows the floor.
import browser
import ../picture/brush { Brush, fresh_pen, keep_painted }
import ../picture/camera { Camera }
import ../picture/scene { draw }
import ../rules/floor { Floor }
import ../rules/grid { Cell }
import ../state/game
import ../state/hand
import ../state/hints
import ../state/pouring
import ./keyboard
import ./pointer
import ./shown

var repaints = 0

task paint {
  restart on shown.floor_scene, pouring.dye, @repaints

  await next_draw()
  canvas = document.element("canvas#floor")
  pen = fresh_pen(canvas) else return
  box = canvas.get_bounding_client_rect()
  draw(
    Brush { pen, camera: Camera.fitting(shown.floor_scene.floor.room, box.width, box.height) },
    shown.floor_scene,
    pouring.dye,
  )
}

pub view Stage() {
  floor = game.floor

  <canvas
    id="floor"
    role="application"
    tabindex="0"
    aria-label="The shower floor, with {floor.tiles.size} of {floor.room.cells.size} tiles laid"
    on.mount={keep_painted(element, () => @repaints += 1)}
    class.pouring={pouring.holds_jug}
    on.pointerdown={pointer.press(event)}
    on.pointermove={pointer.move(event)}
    on.contextmenu={pointer.right_click(event)}
    on.wheel={pointer.turn_wheel(event)}
    on.pointerleave={hand.hover(none)}
    on.keydown={keyboard.press_on_floor(event)}
  ></canvas>
  <p id="cursor" class="sr-only" aria-live="polite">
    if hand.target is some(cell) { "{describe(floor, cell)}{describe_chalk(cell)}" }
  </p>
}

fn describe(floor: Floor, cell: Cell) -> Text {
  place = floor.room.cells.count(other => other.row == cell.row and other.column <= cell.column)
  heights =
    cell.corners().map(corner => floor.height_at(corner).map(height => "{height}") else "open")
  "Row {cell.row + 1}, place {place}: {kind_of(floor, cell)}. Its corners are {heights.join(", ")}."
}

fn kind_of(floor: Floor, cell: Cell) -> Str {
  if floor.is_gap(cell) { return "a gap" }
  if pouring.wet_cells.has(cell) { return "a wet tile, striped" }
  if pouring.dry_cells.has(cell) { return "a dry tile, dotted, which needs to come up too" }
  "a tile"
}

fn describe_chalk(cell: Cell) -> Text {
  if game.crossed.has(cell) { return " It's crossed, since no tile can go here." }
  choices = hand.choices else return ""
  " Tiles that can go here: {choices.map(tile => tile.name()).join(", ")}."
}
