import ./state/game
import ./views/bench { CrateOfTiles, DyeControls, HandControls, HistoryControls }
import ./views/report { Report }
import ./views/stage { Stage }

view Page() {
  <div class="game dark">
    <header class="masthead">
      <h1>"Every " <em>"Drop"</em> " Finds the Drain"</h1>
    </header>
    <main>
      <hgroup class="brief"><h2>{game.job.title}</h2><p>{game.job.brief}</p></hgroup>
      <div class="stage"><Stage/></div>
      <Report/>
      <div class="bench">
        <CrateOfTiles/>
        <HandControls/>
        <HistoryControls/>
        <DyeControls/>
      </div>
    </main>
  </div>
}
