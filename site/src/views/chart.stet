// The timeline as a picture. The top lane has all that the student hears, and under it each phrase
// has a thread, which hops from its teaching clip to each of its reviews. Recalls may be many,
// and each is heard once, so they share one row.
import browser
import icons
import ../rules/scale { Scale }
import ../rules/times { clock, second }
import ../rules/wording { totals }
import ../state/player
import ../state/studio
import ./lane { Lane }
import ./parts { IconButton }
import ./thread { Legend, Recalls, RecallsName, Thread, ThreadName }

const most_zoom = 16

// A label on the ruler needs about this much of the width that's in view, or it would be cut off.
const tick_label_percent = 8.0

var zoom = 1
var is_scrubbing = false

live axis = Scale { end: studio.timeline.end }

fn start_scrubbing(event: PointerEvent) {
  @is_scrubbing = event.button == 0
  scrub(event)
}

fn scrub(event: PointerEvent) {
  if @is_scrubbing { player.seek(@axis.time_at(event.x, event.width)) }
}

// This scrolls only the chart, since scroll_into_view would pull the whole page back to it.
fn scroll_to_playhead() {
  box = document.element("div#scroller")
  x = @axis.percent(player.position) / 100.0 * F64(box.scroll_width)
  width = F64(box.client_width)
  if not (box.scroll_left <= x <= box.scroll_left + width) { box.scroll_left = x - width / 4.0 }
}

pub view Chart() {
  task follow_playhead {
    run while @zoom > 1 and not @is_scrubbing
    restart on @zoom, player.position

    await next_draw()
    scroll_to_playhead()
  }

  <section class="panel chart">
    <header>
      <h2>"Timeline"</h2>
      <p class="hint totals">{totals(studio.timeline)}</p>
      <div class="tools">
        <IconButton
          icon={icons.zoom_out}
          label="Zoom out"
          disabled={@zoom == 1}
          on.click={@zoom /= 2}
        />
        <IconButton
          icon={icons.zoom_in}
          label="Zoom in"
          disabled={@zoom == most_zoom}
          on.click={@zoom *= 2}
        />
      </div>
    </header>
    <div class="frame">
      <div class="names">
        <p class="lane-name">"The student hears"</p>
        if not studio.timeline.due_recalls.is_empty() { <RecallsName/> }
        for phrase, track in studio.timeline.tracks { <ThreadName id={phrase} track={track}/> }
      </div>
      <div class="scroller" id="scroller">
        <div
          class="cloth"
          class.zoomed={@zoom > 1}
          id="cloth"
          style.width="{@zoom * 100}%"
          on.pointerdown={start_scrubbing(event)}
          on.pointermove={scrub(event)}
          on.pointerup={@is_scrubbing = false}
          on.pointercancel={@is_scrubbing = false}
        >
          <Ruler/>
          <Lane scale={@axis}/>
          if not studio.timeline.due_recalls.is_empty() { <Recalls scale={@axis}/> }
          for phrase, track in studio.timeline.tracks {
            <Thread id={phrase} track={track} scale={@axis}/>
          }
          <Playhead/>
        </div>
      </div>
    </div>
    <Legend/>
  </section>
}

view Ruler() {
  <div class="ruler" aria-hidden="true">
    for tick in @axis.ticks(@zoom) {
      left = @axis.percent(tick)
      has_room = (100.0 - left) * F64(@zoom) > tick_label_percent
      <span class="tick" style.left="{left}%">
        if has_room { {clock(tick)} }
      </span>
    }
  </div>
}

// The slider is for the keyboard and for screen readers. It counts whole seconds.
view Playhead() {
  <input
    type="range"
    class="sr-only"
    aria-label="Playhead"
    aria-valuetext={clock(player.position)}
    min="0"
    max={studio.timeline.end.ceil_div(second)}
    value={player.position / second}
    on.input={player.seek(value * second)}
  />
  <div class="playhead" style.left="{@axis.percent(player.position)}%"></div>
}
