// One phrase's row of the chart, and the row that all the recalls share.
import ../rules/hues { hue }
import ../rules/phrases { PhraseId }
import ../rules/scale { Scale }
import ../rules/times { Span, clock, in_words }
import ../rules/tracks { Review, Track }
import ../rules/wording { window_of }
import ../state/studio
import ./parts { Arabic }

pub view ThreadName(id: PhraseId, track: Track) {
  phrase = studio.current.phrases.get(id) else return
  asked = track.asked_count()

  <p class="thread-name tinted" style.--hue={hue(id)} data-tip="{phrase.name()}: {phrase.meaning}">
    <Arabic text={phrase.arabic}/>
    <small class.short={asked < track.reviews.size}>"{asked}/{track.reviews.size}"</small>
  </p>
}

pub view Thread(id: PhraseId, track: Track, scale: Scale) {
  phrase = studio.current.phrases.get(id) else return

  <div
    class="thread tinted"
    style.--hue={hue(id)}
    role="img"
    aria-label="{phrase.name()}: {summary(track)}"
  >
    <svg viewBox="0 0 100 30" preserveAspectRatio="none">
      for round, review in track.reviews key round {
        asked = review.asked else continue
        (from, to) = (scale.percent(review.since), scale.percent(asked.start))

        // Each hop is higher than the one before, as well as longer.
        peak = 12 - 30 * (round + 1) / track.reviews.size
        <path d="M {from} 21 Q {(from + to) / 2.0} {peak} {to} 21"/>
      }
    </svg>
    <Mark
      span={track.taught}
      scale={scale}
      class="taught"
      data-tip="Taught at {clock(track.taught.start)}"
    />
    for round, review in track.reviews key round {
      <ReviewMarks round={round} review={review} scale={scale}/>
    }
  </div>
}

view ReviewMarks(round: Int, review: Review, scale: Scale) {
  window = Span { start: review.opens(), end: review.closes() }

  if review.asked is some(asked) {
    gap = in_words(asked.start - review.since)
    <Mark span={window} scale={scale} class="window"/>
    <Mark
      span={asked}
      scale={scale}
      class="asked"
      data-tip="Review {round + 1} at {clock(asked.start)}, after {gap}"
    />
  } else if window.start < scale.end {
    <Mark
      span={window}
      scale={scale}
      class="missed"
      data-tip="Review {round + 1} didn’t fit {window_of(review)}"
    />
  }
}

pub view RecallsName() {
  (heard, due) = (studio.timeline.recalled.size, studio.timeline.due_recalls.size)

  <p class="thread-name recalls-name">
    "Recalls" <small class.short={heard < due}>"{heard}/{due}"</small>
  </p>
}

pub view Recalls(scale: Scale) {
  <div class="thread recalls" role="img" aria-label="Recalls: {recalls_summary()}">
    for id, span in studio.timeline.recalled {
      phrase = studio.current.phrases.get(id) else continue
      <Mark
        span={span}
        scale={scale}
        class="recalled tinted"
        style.--hue={hue(id)}
        data-tip="Recall of {phrase.name()} at {clock(span.start)}"
      />
    }
  </div>
}

fn recalls_summary() -> Text {
  heard = studio.timeline.recalled.map(
    (id, span) => "{studio.current.phrase(id).name()} at {clock(span.start)}"
  )
  if heard.is_empty() { "none fits" } else { heard.join(", ") }
}

view Mark(span: Span, scale: Scale, ...span) {
  <span style.left="{scale.percent(span.start)}%" style.width="{scale.width(span)}%" ...></span>
}

fn summary(track: Track) -> Text {
  starts = track.reviews.filter_map(review => review.asked.map(asked => clock(asked.start)))
  reviews = if starts.is_empty() { "never reviewed" } else { "reviewed at {starts.join(", ")}" }
  "taught at {clock(track.taught.start)}, {reviews}"
}

pub view Legend() {
  <ul class="legend tinted">
    <li><span class="taught"></span>"Taught"</li>
    <li><span class="asked"></span>"Prompt, silence and answer"</li>
    <li><span class="window"></span>"Window for the prompt"</li>
    if not studio.timeline.due_recalls.is_empty() {
      <li><span class="recalled"></span>"Recall from an earlier lesson"</li>
    }
    <li><span class="missed"></span>"Didn’t fit"</li>
  </ul>
}
