// The timeline as a picture. The top lane has all that the student hears, and under it each phrase
// has a thread, which hops from its teaching clip to each of its reviews.
import icons
import ../rules/scale { Scale }
import ../rules/times { clock }
import ../state/studio
import ./lane { Lane }
import ./parts { IconButton }
import ./thread { Legend, Thread, ThreadName }

const most_zoom = 16

var zoom = 1

live axis = Scale { end: studio.timeline.end }
live planned_count = studio.timeline.tracks.size * studio.current.pace.rounds
live asked_count = studio.timeline.blocks.count(block => block.kind is :review(_, _))

pub view Chart() {
  <section class="panel chart" aria-label="Timeline">
    <header>
      <h2>"Timeline"</h2>
      <p class="hint totals">
        "{clock(studio.timeline.end)} long · {@asked_count} of {@planned_count.with_noun("review", "reviews")} woven in"
      </p>
      <div class="tools">
        <IconButton
          icon={icons.zoom_out}
          label="Zoom out"
          disabled={@zoom == 1}
          on.click={@zoom /= 2}
        />
        <IconButton
          icon={icons.zoom_in}
          label="Zoom in"
          disabled={@zoom == most_zoom}
          on.click={@zoom *= 2}
        />
      </div>
    </header>
    <div class="frame">
      <div class="names">
        <p class="lane-name">"The student hears"</p>
        for phrase, track in studio.timeline.tracks { <ThreadName id={phrase} track={track}/> }
      </div>
      <div class="scroller">
        <div class="cloth" id="cloth" style.width="{@zoom * 100}%">
          <Ruler/>
          <Lane scale={@axis}/>
          for phrase, track in studio.timeline.tracks {
            <Thread id={phrase} track={track} scale={@axis}/>
          }
        </div>
      </div>
    </div>
    <Legend/>
  </section>
}

view Ruler() {
  <div class="ruler" aria-hidden="true">
    for tick in @axis.ticks(@zoom) {
      <span class="tick" style.left="{@axis.percent(tick)}%">{clock(tick)}</span>
    }
  </div>
}
