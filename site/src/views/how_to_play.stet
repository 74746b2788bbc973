// The dialog that gives the rules and the controls.
import icons { Icon }
import widgets/dialog
import widgets/shortcuts
import ../rules/tile { tallest_stack }
import ./keyboard

var is_open = false

pub fn open() { @is_open = true }

pub view HowToPlay() {
  <button class="ghost icon" aria-label="How to play" data-tip="How to play" on.click={open()}>
    <Icon name={icons.circle_question_mark}/>
  </button>
  if @is_open {
    <dialog.Dialog
      class="how-to-play"
      aria-labelledby="how-to-play-title"
      on.close={@is_open = false}
    >
      <h2 id="how-to-play-title" tabindex="-1" autofocus>"How to lay a floor"</h2>
      <div class="columns">
        <Rules/>
        <shortcuts.Sheet commands={keyboard.commands}/>
      </div>
      <footer><button class="primary" on.click={@is_open = false}>"Back to work"</button></footer>
    </dialog.Dialog>
  }
}

view Rules() {
  <div class="stack wide">
    <p>
      <strong>"No steps. "</strong>
      "The numbers are heights. A tile goes down only if it matches every corner that it shares, and the drain is at 0."
    </p>
    <p>
      <strong>"Spacers. "</strong>
      "Each one raises a whole tile by 1, and they stack up to {tallest_stack} high. A crate has just enough tiles and spacers for one good floor, and any taped tile is part of it."
    </p>
    <p>
      <strong>"Downhill all the way. "</strong>
      "Dye stands in a dip, and in a level gutter too. Flood the floor, and it passes if every drop finds the drain."
    </p>
    <p>
      <strong>"Puddles. "</strong>
      "An orange bar marks the lip that holds a puddle back, and the tiles under the puddle are striped."
    </p>
    <p>
      <strong>"Dots. "</strong>
      "If laying the wet, striped tiles again can't mend a finished floor, the flood also puts dots on dry tiles that need to come up. Lift both kinds, and what's left can be built into a floor that passes."
    </p>
    <p>
      <strong>"Chalk marks. "</strong>
      "A cross marks a gap where no tile can go, with the spacers that are left. With an empty hand, point at a gap, tap it or move to it by keys, and the tiles that can't go there are dimmed. Pick a tile, and each gap where it can go is outlined."
    </p>
    <p>
      <strong>"Check my work. "</strong>
      "It says whether the floor can still be finished without lifting a tile, and gives nothing else away. If it can't be, you can go back to the latest floor that could, if Undo reaches one. On a large floor with its tape lifted, it may be too early to tell."
    </p>
    <p>
      <strong>"Stars. "</strong>
      "Pass without using Hint or Check my work on that crate, and the job gets a star in place of its tick, for good. Help stays with a crate even if you start over, and counts for any crate of that job with the same tiles. New crate looks for tiles that have had no help. Chalk marks, dye, the flood's marks and counted spacers are free."
    </p>
    <p>
      <strong>"Links. "</strong>
      "To carry on in another browser, press Copy link and open the link there. It brings the job, its crate and the tiles as they lie, but no ticks or stars. Using a link isn't help, though a crate that has had help still can't earn a star."
    </p>
    <p class="muted">
      "Click or drag to lay a tile, or to lift one. A right click turns it, and the wheel raises it. "
      "On the floor, the arrow keys move, and Enter lays, lifts or pours."
    </p>
  </div>
}
