// The chart's top lane, which has every clip, review and recall in the order that they're heard.
// The clips can be dragged along it. The list of clips does the same jobs for the keyboard.
import page
import extra/sortable/dragging
import ../rules/blocks { Block }
import ../rules/clips { ClipId }
import ../rules/dropping { landing_at }
import ../rules/hues { hue }
import ../rules/scale { Scale }
import ../rules/times { Tenths, clock }
import ../rules/wording { block_title, kind_of }
import ../state/player
import ../state/studio
import ./parts { ClipIcon, clip_hue }

pub view Lane(scale: Scale) {
  var held: ClipId? = none
  var pointer_time: Tenths = 0
  live drag = dragging.drag<ClipId>(
    on.lift: lift(value),
    on.follow: follow(),
    on.drop: put_down(),
    on.cancel: @held = none,
  )

  fn lift(id: ClipId) {
    @held = id
    follow()
  }

  fn follow() {
    box = page.rect("#lane") else return
    @pointer_time = scale.time_at(@drag.pointer.x - box.x, box.width)
  }

  fn put_down() {
    id = @held.take() else return
    landing = landing_at(studio.timeline, id, @pointer_time)
    studio.change(lesson => lesson.move_clip(id, landing.position))
  }

  task cancel_on_escape {
    run while @held is not none

    await Window.wait_for_key("Escape")
    @drag.stop()
    @held = none
  }

  <div class="lane" id="lane" on.touchmove={if @drag.is_lifted { event.prevent_default() }}>
    for at, block in studio.timeline.blocks key at {
      width = scale.width(block.span)
      match block.kind {
        :clip(clip) => <div
          class="clip tinted is-{kind_of(clip.content).name}"
          role="presentation"
          class.held={@held == clip.id}
          style.--hue={clip_hue(clip.content)}
          style.left="{scale.percent(if @held == clip.id { @pointer_time } else { block.span.start })}%"
          style.width="{width}%"
          data-tip={tip(block)}
          on.pointerdown={
            // The chart would take this press for the start of a scrub.
            event.stop_propagation()
            @drag.begin(clip.id, event.handle)
          }
          on.click={player.seek(block.span.start)}
        >
          <ClipIcon content={clip.content}/>
        </div>
        :review(phrase, _) | :recall(phrase) => <div
          class="tinted {if block.kind is :recall(_) { "recall" } else { "review" }}"
          style.--hue={hue(phrase)}
          style.left="{scale.percent(block.span.start)}%"
          style.width="{width}%"
          data-tip={tip(block)}
        ></div>
        :quiet => {}
      }
    }
    if @held is some(id) {
      <div
        class="landing"
        style.left="{scale.percent(landing_at(studio.timeline, id, @pointer_time).time)}%"
      ></div>
    }
  </div>
}

fn tip(block: Block) -> Text {
  "{block_title(studio.timeline.played, block.kind)} at {clock(block.span.start)}"
}
