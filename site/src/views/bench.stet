// The crate, the spacers, and the controls for the tile in hand.
import browser
import icons { Icon }
import ../picture/brush { fresh_pen, keep_painted }
import ../picture/scene
import ../rules/tile { Tile, tallest_stack }
import ../state/checking
import ../state/game
import ../state/hand
import ../state/hints
import ../state/pouring
import ./pointer

pub view CrateOfTiles() {
  <section class="crate" aria-label="Crate">
    <h3>
      "Crate"
      <span id="tiles-left">"{game.floor.gaps().size.with_noun("tile", "tiles")} left"</span>
    </h3>
    <div class="slots">
      for tile in game.work.crate.shapes() key tile.name() { <Slot tile={tile}/> }
    </div>
    <Spacers/>
  </section>
}

view Slot(tile: Tile) {
  left = game.work.tiles_left(tile)

  <button
    class="plain slot"
    class.dimmed={left > 0 and hand.choices is some(choices) and not choices.has(tile)}
    aria-label="Tile {tile.name()}, {left} left"
    aria-pressed={hand.held?.tile == tile}
    disabled={left == 0}
    on.pointerdown={pointer.press_in_crate(event, tile)}
    on.pointermove={pointer.move(event)}
    // A pointer has picked the tile already, so this is for a keyboard or a screen reader.
    on.click={
      if event.click_count == 0 {
        hand.pick(tile)
        Window.focus("floor")
      }
    }
  >
    <canvas
      aria-hidden="true"
      on.mount={keep_painted(element, () => paint(element, tile))}
    ></canvas>
    <span class="count">"×{left}"</span>
  </button>
}

fn paint(canvas: HTMLCanvasElement, tile: Tile) {
  if fresh_pen(canvas) is some(pen) { scene.draw_loose_tile(pen, F64(canvas.client_width), tile) }
}

view Spacers() {
  left = game.work.spacers_left()
  wanted = hand.held?.spacers else 0

  <h3>"Spacers" <span id="spacers-left">"{left} left"</span></h3>
  <div class="spacers" aria-hidden="true">
    for i in 0..left { <i class.wanted={i >= left - wanted}></i> }
  </div>
}

pub view HandControls() {
  spacers = hand.held?.spacers

  <section class="handling" aria-label="The tile in your hand">
    <button disabled={spacers is none} on.click={hand.turn()}>
      <Icon name={icons.rotate_cw}/>"Turn"<kbd aria-hidden="true">"R"</kbd>
    </button>
    <button disabled={spacers is none or spacers == tallest_stack} on.click={hand.add_spacers(1)}>
      <Icon name={icons.arrow_up_from_line}/>"Raise"<kbd aria-hidden="true">"W"</kbd>
    </button>
    <button disabled={spacers is none or spacers == 0} on.click={hand.add_spacers(-1)}>
      <Icon name={icons.arrow_down_to_line}/>"Lower"<kbd aria-hidden="true">"S"</kbd>
    </button>
    <label>
      <input
        type="checkbox"
        role="switch"
        checked={hand.matches_spacers}
        on.change={hand.set_matches_spacers(checked)}
      />
      "Count the spacers for me"
    </label>
  </section>
}

pub view DyeControls() {
  <section class="testing" aria-label="Dye">
    <button
      aria-pressed={pouring.holds_jug}
      disabled={not pouring.can_pour}
      on.click={pouring.toggle_jug()}
    >
      <Icon name={icons.droplet}/>"Pour dye"
    </button>
    <button
      class.primary={game.floor.is_covered() and pouring.flood == :untried}
      disabled={not pouring.can_pour}
      on.click={pouring.start_flood()}
    >
      <Icon name={icons.shower_head}/>"Flood the floor"
    </button>
  </section>
}

pub view HelpControls() {
  <div class="asking">
    <button class="ghost" on.click={hints.ask()}><Icon name={icons.lightbulb}/>"Hint"</button>
    <button class="ghost" disabled={not checking.can_ask} on.click={checking.ask()}>
      <Icon name={icons.search_check}/>"Check my work"
    </button>
    if game.is_helped {
      <p id="star">"This crate can't earn a star"<Icon name={icons.star_off}/></p>
    } else {
      <p id="star" class="starred">"This crate can still earn a star"<Icon name={icons.star}/></p>
    }
  </div>
}

pub view HistoryControls() {
  <div class="history">
    <button class="ghost" disabled={not game.history.can_undo()} on.click={game.undo()}>
      <Icon name={icons.undo_2}/>"Undo"
    </button>
    <button class="ghost" disabled={not game.history.can_redo()} on.click={game.redo()}>
      <Icon name={icons.redo_2}/>"Redo"
    </button>
    <button class="ghost" disabled={game.work == game.puzzle.start} on.click={game.start_over()}>
      "Start over"
    </button>
  </div>
}
