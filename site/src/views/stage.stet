// The canvas that shows the floor.
import browser
import vectors { vec2 }
import ../picture/brush { Brush, fresh_pen }
import ../picture/camera { Camera }
import ../picture/scene { Scene, draw }
import ../rules/grid { Cell }
import ../state/game
import ../state/hand

var resizes = 0

live shown = Scene {
  floor: game.work.floor,
  guides: game.puzzle.guides_on(game.work.floor),
  offer: hand.offer,
  aim: hand.aim,
}

task paint {
  restart on @shown, @resizes

  await next_draw()
  canvas = document.element("canvas#floor")
  pen = fresh_pen(canvas) else return
  box = canvas.get_bounding_client_rect()
  draw(Brush { pen, camera: Camera.fitting(@shown.floor.room, box.width, box.height) }, @shown)
}

fn cell_under(event: PointerEvent) -> Cell? {
  camera = Camera.fitting(game.work.floor.room, event.width, event.height)
  camera.cell_at(game.work.floor, vec2(event.x, event.y))
}

pub view Stage() {
  floor = game.work.floor

  <canvas
    id="floor"
    role="img"
    aria-label="The shower floor, with {floor.tiles.size} of {floor.room.cells.size} tiles laid"
    on.mount={ResizeObserver(_ => @resizes += 1).observe(element)}
    on.pointermove={hand.hover(cell_under(event))}
    on.pointerleave={hand.hover(none)}
    on.click={if cell_under(event) is some(cell) { hand.use_on(cell) }}
  ></canvas>
}
