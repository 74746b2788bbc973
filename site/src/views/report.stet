// The line under the floor, which says what's happening and what to do next.
import ../rules/fitting { Advice, advise }
import ../rules/grid { Cell }
import ../rules/puddles { Puddle }
import ../rules/tile { Pose }
import ../state/game
import ../state/hand
import ../state/hints
import ../state/pouring
import ../state/progress

pub view Report() {
  live ending = pouring.dye?.latest_ending

  <div class="report" role="status" tabindex="-1">
    if hand.offer is some((cell, pose)) {
      <Fit cell={cell} pose={pose}/>
    } else if not hints.doubted.is_empty() {
      <p>"Lift the striped tiles, and what's left can be built into a floor that drains."</p>
      <button on.click={game.lift(hints.doubted)}>
        "Lift {hints.doubted.size.with_noun("tile", "tiles")}"
      </button>
    } else if pouring.flood == :running {
      <p>"Flooding the floor…"</p>
    } else if pouring.flood == :passed {
      <p><strong class="passed">"Every drop found the drain."</strong> " This floor passes."</p>
      if progress.next_job(game.job) is some(next) {
        <button class="primary" on.click={game.open(next)}>"Next job"</button>
      }
    } else if not pouring.puddles.is_empty() {
      <Puddles/>
    } else if pouring.flood == :failed {
      gaps = game.work.floor.gaps().size
      <p>
        "No puddles so far, but dye falls through the gaps. {gaps.with_noun("tile", "tiles")} to go."
      </p>
    } else if @ending == :drain {
      <p>"That dye found the drain. Flood the floor to test every tile at once."</p>
    } else if @ending == :gap {
      <p>"Dye ran off into a gap."</p>
    } else if pouring.holds_jug {
      <p>"Press on any tile to pour dye there. Hold and drag to pour more."</p>
    } else if game.work.floor.is_covered() {
      <p>
        <strong>"Not a step anywhere."</strong>
        " But does it drain? Pour some dye, or flood the floor."
      </p>
    } else {
      <p>"Pick a tile from the crate, or lift one off the floor."</p>
    }
  </div>
}

view Puddles() {
  (puddles, wet) = (pouring.puddles, pouring.wet_cells)

  <p>
    <strong class="failed">"{puddles.size.with_noun("puddle", "puddles")}: "</strong>
    "{puddles.map(describe_puddle).join("; ")}. Give the striped tiles another try."
  </p>
  <button on.click={game.lift(wet)}>"Lift {wet.size.with_noun("wet tile", "wet tiles")}"</button>
}

fn describe_puddle(puddle: Puddle) -> Text {
  if puddle.is_gutter() { return "a level gutter at {puddle.level}" }
  "a dip to {puddle.bottom()}, held by a lip at {puddle.level}"
}

view Fit(cell: Cell, pose: Pose) {
  advice = advise(game.work, cell, pose)

  <p>{describe(advice)}</p>
  if advice == :lay {
    <button class="primary" on.click={hand.use_on(cell)}>"Lay it"</button>
  }
}

fn describe(advice: Advice) -> Text {
  match advice {
    :lay => "It fits here without a step."
    :raise(count) => "The slope is right, but it sits too low. Raise it by {count}."
    :lower(count) => "The slope is right, but it sits too high. Lower it by {count}."
    :turn => "It makes a step this way round. Turn it."
    :wrong_shape(step) => "Its {step.offered} meets a {step.needed}, and no turn will fit it here. Try another tile or another gap."
    :too_few_spacers(count) =>
      "That takes {count.with_noun("spacer", "spacers")}, and you have {game.work.spacers_left()}."
  }
}
