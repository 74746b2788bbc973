// The canvas that shows the floor.
import browser
import ../picture/brush { Brush, fresh_pen }
import ../picture/camera { Camera }
import ../picture/scene { Scene, draw }
import ../state/game

var resizes = 0

live shown = Scene { floor: game.work.floor, guides: game.puzzle.guides_on(game.work.floor) }

task paint {
  restart on @shown, @resizes

  await next_draw()
  canvas = document.element("canvas#floor")
  pen = fresh_pen(canvas) else return
  box = canvas.get_bounding_client_rect()
  draw(Brush { pen, camera: Camera.fitting(@shown.floor.room, box.width, box.height) }, @shown)
}

pub view Stage() {
  floor = game.work.floor

  <canvas
    id="floor"
    role="img"
    aria-label="The shower floor, with {floor.tiles.size} of {floor.room.cells.size} tiles laid"
    on.mount={ResizeObserver(_ => @resizes += 1).observe(element)}
  ></canvas>
}
