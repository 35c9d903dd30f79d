// The chart's top lane, which has every clip and review in the order that they're heard.
import ../rules/blocks { Block }
import ../rules/scale { Scale }
import ../rules/times { clock }
import ../rules/wording { block_title, kind_of }
import ../state/studio
import ./parts { ClipIcon, clip_hue, hue }

pub view Lane(scale: Scale) {
  <div class="lane">
    for at, block in studio.timeline.blocks key at {
      left = scale.percent(block.span.start)
      width = scale.width(block.span)
      match block.kind {
        :clip(clip) => <div
          class="clip tinted is-{kind_of(clip.content).name}"
          style.--hue={clip_hue(clip.content)}
          style.left="{left}%"
          style.width="{width}%"
          data-tip={tip(block)}
        >
          <ClipIcon content={clip.content}/>
        </div>
        :review(phrase, _) => <div
          class="review tinted"
          style.--hue={hue(phrase)}
          style.left="{left}%"
          style.width="{width}%"
          data-tip={tip(block)}
        ></div>
        :quiet => {}
      }
    }
  </div>
}

fn tip(block: Block) -> Text {
  "{block_title(studio.current, block.kind)} at {clock(block.span.start)}"
}
