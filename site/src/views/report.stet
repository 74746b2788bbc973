// The line under the floor, which says what's happening and what to do next.
import ../rules/fitting { Advice, advise }
import ../rules/grid { Cell }
import ../rules/tile { Pose }
import ../state/game
import ../state/hand

pub view Report() {
  <div class="report" role="status" tabindex="-1">
    if hand.offer is some((cell, pose)) {
      <Fit cell={cell} pose={pose}/>
    } else if game.work.floor.is_covered() {
      <p>
        <strong>"Not a step anywhere."</strong>
        " But does it drain? Pour some dye, or flood the floor."
      </p>
    } else {
      <p>"Pick a tile from the crate, or lift one off the floor."</p>
    }
  </div>
}

view Fit(cell: Cell, pose: Pose) {
  advice = advise(game.work, cell, pose)

  <p>{describe(advice)}</p>
  if advice == :lay {
    <button class="primary" on.click={hand.use_on(cell)}>"Lay it"</button>
  }
}

fn describe(advice: Advice) -> Text {
  match advice {
    :lay => "It fits here without a step."
    :raise(count) => "The slope is right, but it sits too low. Raise it by {count}."
    :lower(count) => "The slope is right, but it sits too high. Lower it by {count}."
    :turn => "It makes a step this way round. Turn it."
    :wrong_shape(step) => "Its {step.offered} meets a {step.needed}, and no turn will fit it here. Try another tile or another gap."
    :too_few_spacers(count) =>
      "That takes {count.with_noun("spacer", "spacers")}, and you have {game.work.spacers_left()}."
  }
}
