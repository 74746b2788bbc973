import icons { Icon }
import widgets/dialog
import widgets/tabs
import widgets/toasts
import widgets/tooltips
import ./picture/brush { CanvasLettering, Lettering }
import ./rules/check_search
import ./rules/drainage { passes }
import ./rules/foreman { Foreman }
import ./state/game
import ./state/hand
import ./state/pouring
import ./state/saving
import ./state/sharing { BrowserCopier, Copier }
import ./state/sound
import ./views/bench { CrateOfTiles, DyeControls, HandControls, HelpControls, HistoryControls }
import ./views/brief { Brief }
import ./views/how_to_play { HowToPlay }
import ./views/job_tabs { JobTabs }
import ./views/keyboard
import ./views/pointer
import ./views/report { Report }
import ./views/stage { Stage }

with Lettering = CanvasLettering {}
with Copier = BrowserCopier {}

// A pass is only saved for the job and the crate that are open, and while their floor passes.
claim before saving.save(news) {
  if news is :passed(crate) {
    crate.job_id == game.job.id and crate.number == game.crate_number and passes(game.floor)
  }
}

// No hint is given, and no floor is checked, until that has been saved as help.
claim before Foreman.hint(_, _, _) { saving.save_help called }
claim before check_search.check(_, _) { saving.save_help called }

// A link only opens once the player has said yes, or it has been found to lose none of their moves.
claim before game.open_link(link) {
  dialog.confirm returned true or sharing.would_lose_moves(link) returned false
}

// A link that had help doesn't open until that has been saved for its crate.
claim before game.open_link(link) { not link.is_helped or saving.save_help(link.puzzle) called }

claim never uses Storage.set except [saving.save, sound.toggle, hand.set_matches_spacers]

view Page() {
  <main
    class="game dark"
    on.keydown={keyboard.press(event)}
    // A drag ends here, since the slot that it began in may have gone.
    on.pointerup={pointer.release(event)}
    on.pointercancel={pointer.interrupt(event)}
    on.contextmenu={pointer.right_click_in_drag(event)}
  >
    <header class="masthead">
      <h1>"Every " <em>"Drop"</em> " Finds the Drain"</h1>
      <JobTabs/>
      <button
        class="ghost icon"
        aria-label="Sound"
        aria-pressed={not sound.is_muted}
        data-tip="Sound"
        on.click={sound.toggle()}
      >
        <Icon name={if sound.is_muted { icons.volume_x } else { icons.volume_2 }}/>
      </button>
      <HowToPlay/>
    </header>
    <tabs.Panel id="jobs" class="site">
      <Brief/>
      <div class="stage">
        <Stage/>
        if pouring.flood == :passed { <div class="stamp" aria-hidden="true">"Passed"</div> }
      </div>
      <Report/>
      <div class="bench">
        <CrateOfTiles/>
        <HandControls/>
        <HelpControls/>
        <HistoryControls/>
        <DyeControls/>
      </div>
    </tabs.Panel>
    <dialog.ConfirmDialog/>
    <toasts.ToastList/>
    <tooltips.Tooltips/>
  </main>
}
