// The line under the floor, which says what's happening and what to do next.
import ../rules/fitting { Advice, advise, is_stuck }
import ../rules/grid { Cell }
import ../rules/puddles { Puddle }
import ../rules/tile { Pose }
import ../state/checking { Finding }
import ../state/game
import ../state/hand
import ../state/hints
import ../state/pouring
import ../state/saving

pub view Report() {
  <div id="report" class="report" role="status" tabindex="-1">
    if hand.offer is some((cell, pose)) {
      <Fit cell={cell} pose={pose}/>
    } else if hand.held is not none {
      <p>"Move the tile over a gap."</p>
    } else if not hints.doubted.is_empty() {
      <Doubts/>
    } else if pouring.dye is not none or pouring.holds_jug {
      <Findings/>
    } else if checking.finding is some(finding) {
      <Checked finding={finding}/>
    } else if game.floor.is_covered() {
      <p>
        <strong>"Not a step anywhere."</strong>
        " But does it drain? Pour some dye, or flood the floor."
      </p>
      // On a phone, the usual button is below the crate and out of sight.
      <button class="primary narrow-only" on.click={pouring.start_flood()}>"Flood it"</button>
    } else if is_stuck(game.floor, game.crossed) {
      <p>
        "Nothing in the crate fits any gap. Lift some tiles and try another way, or ask for a hint."
      </p>
    } else if not game.crossed.is_empty() {
      <p>"{game.crossed.size.with_noun("gap", "gaps")} can't be filled."</p>
    } else {
      <p>"Pick a tile from the crate, or lift one off the floor."</p>
    }
  </div>
}

view Doubts() {
  <p>"Lift the striped tiles, and what's left can be built into a floor that drains."</p>
  <button on.click={game.lift(hints.doubted)}>
    "Lift {hints.doubted.size.with_noun("tile", "tiles")}"
  </button>
}

view Checked(finding: Finding) {
  match finding {
    :finishable => <p><strong class="passed">"This can still be finished."</strong></p>
    :too_early => <p><strong>"Too early to tell."</strong></p>
    :lost(way_back) => {
      <p>
        <strong class="failed">"This can't be finished."</strong>
        if way_back == :looking { " Looking for a way back…" }
        if way_back == :no_way { " Lift some tiles, or ask for a hint." }
      </p>
      if way_back is :moves(moves) {
        <button on.click={game.undo(moves: moves)}>
          "Go back {moves.with_noun("move", "moves")}"
        </button>
      }
    }
  }
}

view Findings() {
  ending = pouring.dye?.latest_ending
  to_go = game.floor.gaps().size.with_noun("tile", "tiles")

  if pouring.flood == :running {
    <p>"Flooding the floor…"</p>
  } else if pouring.flood == :passed {
    <Pass/>
  } else if not pouring.puddles.is_empty() {
    <Puddles/>
  } else if pouring.flood == :failed {
    <p>"No puddles so far, but dye falls through the gaps. {to_go} to go."</p>
  } else if ending == :drain {
    <p>"That dye found the drain. Flood the floor to test every tile at once."</p>
  } else if ending == :gap {
    <p>"Dye ran off into a gap."</p>
  } else if pouring.holds_jug {
    <p>"Press on any tile to pour dye there. Hold and drag to pour more."</p>
  } else {
    <p>"The dye is on its way…"</p>
  }
}

view Pass() {
  next_job = saving.next_job(game.job)
  is_starred = saving.has_star(game.job) and not game.is_helped

  <p>
    <strong class="passed">"Every drop found the drain. "</strong>
    if is_starred { "A pass without help earns a star. " }
    if next_job is none {
      "That's every job done! There's always a new crate."
    } else if not is_starred {
      "This floor passes."
    }
  </p>
  if next_job is some(job) {
    <button class="primary" on.click={game.open(job)}>"Next job"</button>
  }
}

view Puddles() {
  (puddles, wet, dry) = (pouring.puddles, pouring.wet_cells, pouring.dry_cells)
  noun = if dry.is_empty() { "wet tile" } else { "tile" }

  <p>
    <strong class="failed">"{puddles.size.with_noun("puddle", "puddles")}: "</strong>
    "{describe_puddles(puddles)}. "
    if pouring.flood != :failed or not game.floor.is_covered() {
      "At least one striped tile has to change."
    } else {
      match dry.size {
        0 => "Give the striped tiles another try."
        1 => "Lift the striped tiles. The dotted dry tile needs to come up too."
        else => "Lift the striped tiles. The dotted dry tiles need to come up too."
      }
    }
  </p>
  <button on.click={game.lift(wet + dry)}>
    "Lift {(wet.size + dry.size).with_noun(noun, "{noun}s")}"
  </button>
}

// There's only room to describe two.
fn describe_puddles(puddles: [Puddle]) -> Text {
  if puddles.size > 2 { return "their lips are marked in orange" }
  puddles.map(describe_puddle).join("; ")
}

fn describe_puddle(puddle: Puddle) -> Text {
  if puddle.is_gutter() { return "a level gutter at {puddle.level}" }
  "a dip to {puddle.bottom()}, held by a lip at {puddle.level}"
}

view Fit(cell: Cell, pose: Pose) {
  advice = advise(game.work, cell, pose)

  <p>{describe(advice)}</p>
  if advice == :lay {
    <button class="primary" on.click={hand.use_on(cell)}>"Lay it"</button>
  }
}

fn describe(advice: Advice) -> Text {
  match advice {
    :lay => "It fits here without a step."
    :raise(count) => "The slope is right, but it sits too low. Raise it by {count}."
    :lower(count) => "The slope is right, but it sits too high. Lower it by {count}."
    :turn => "It can't be laid this way round. Turn it."
    :wrong_shape(step) => "Its {step.offered} meets a {step.needed}, and no turn will fit it here. Try another tile or another gap."
    :too_few_spacers(count) =>
      "That takes {count.with_noun("spacer", "spacers")}, and you have {game.work.spacers_left()}."
  }
}
