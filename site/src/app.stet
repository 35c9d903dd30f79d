import icons { Icon }
import widgets/tooltips
import ./state/studio
import ./views/chart { Chart }
import ./views/due { DueList }
import ./views/stage { Stage }
import ./views/missed { MissedReviews }
import ./views/pacing { Pacing }
import ./views/parts { IconButton }
import ./views/running_order { RunningOrder }

view Page() {
  <div class="app">
    <TopBar/>
    <main>
      <div class="desk">
        <div class="work">
          <div class="pair"><Stage/><DueList/></div>
          <Chart/>
          <div class="pair"><MissedReviews/><Pacing/></div>
        </div>
        <RunningOrder/>
      </div>
    </main>
    <tooltips.Tooltips/>
  </div>
}

view TopBar() {
  <header class="top-bar">
    <span class="logo"><Icon name={icons.footprints}/></span>
    <hgroup>
      <p>"Listen and Repeat"</p>
      <h1>{studio.current.title}</h1>
    </hgroup>
    <div class="tools">
      <IconButton
        icon={icons.undo_2}
        label="Undo"
        disabled={not studio.can_undo}
        on.click={studio.undo_change()}
      />
      <IconButton
        icon={icons.redo_2}
        label="Redo"
        disabled={not studio.can_redo}
        on.click={studio.redo_change()}
      />
    </div>
  </header>
}
