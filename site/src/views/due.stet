// What's due for review at the playhead, and what will be next.
import ../rules/hues { hue }
import ../rules/phrases { PhraseId }
import ../rules/playhead { Upcoming, recalls_from, upcoming_at }
import ../rules/times { Span, clock }
import ../state/player
import ../state/studio

pub view DueList() {
  live upcoming = upcoming_at(studio.timeline, player.position)
  live recalls = recalls_from(studio.timeline, player.position)
  live has_taught = not studio.timeline.played.taught_earlier.is_empty()
    or studio.timeline.tracks.any((_, track) => track.taught.end <= player.position)

  <section class="panel due" aria-label="Due for review">
    <header><h2>"Due for review"</h2></header>
    if not @upcoming.is_empty() or not @recalls.is_empty() {
      <ul>
        for id, span in @recalls {
          if span.has(player.position) { <RecallRow id={id} span={span}/> }
        }
        for next in @upcoming { <DueRow next={next}/> }
        for id, span in @recalls {
          if player.position < span.start { <RecallRow id={id} span={span}/> }
        }
      </ul>
    } else if @has_taught {
      <p class="hint">"Nothing is waiting for a review."</p>
    } else {
      <p class="hint">
        "Nothing has been taught yet. Press Play, or drag along the timeline, to watch each phrase fall due."
      </p>
    }
  </section>
}

view DueRow(next: Upcoming) {
  phrase = studio.current.phrases.get(next.phrase) else return

  <li class="tinted is-{next.urgency.name}" style.--hue={hue(next.phrase)}>
    <bdi>{phrase.name()}</bdi>
    <small class.lost={next.review.asked is none}>{status(next)}</small>
  </li>
}

view RecallRow(id: PhraseId, span: Span) {
  phrase = studio.current.phrases.get(id) else return
  is_asking = span.has(player.position)

  <li
    class="tinted"
    class.is-asking={is_asking}
    class.is-later={not is_asking}
    style.--hue={hue(id)}
  >
    <bdi>{phrase.name()}</bdi>
    <small>
      if is_asking { "recalling now" } else { "recall at {clock(span.start)}" }
    </small>
  </li>
}

fn status(next: Upcoming) -> Text {
  match (next.urgency, next.review.asked) {
    (:asking, _) => "asking now"
    (:due, some(asked)) => "due now, asked at {clock(asked.start)}"
    (:due, none) => "due now, won’t fit"
    (:later, some(_)) => "due at {clock(next.review.opens())}"
    (:later, none) => "due at {clock(next.review.opens())}, won’t fit"
  }
}
