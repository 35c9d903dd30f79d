// The reviews that didn't fit their windows, listed by phrase, with what got in the way of each.
// The same goes for the recalls that found no room.
import ./clips { Clip }
import ./phrases { PhraseId, needs, words_in }
import ./readiness { is_ready }
import ./recalls { is_recall_due }
import ./timeline { Timeline, has_no_hole, never_overlap }
import ./tracks { Review, Track }

pub type Obstacle =
  // This word hadn't been taught by the time that the window closed.
  | untaught(PhraseId)
  | lesson_ends
  // This clip plays for the whole of the window.
  | covered(Clip)
  // Another review is playing as the window closes.
  | crowded

// The rounds that each phrase missed. A phrase that missed none is left out.
pub fn by_phrase(timeline: Timeline) -> Map<PhraseId, List<Size>> {
  claim every phrase, track in timeline.tracks { lists_just_misses(result, phrase, track) }
  claim every phrase, rounds in result { timeline.tracks.has(phrase) and not rounds.is_empty() }

  // None is listed twice, or made up, so the count that's shown is right.
  claim every phrase, rounds in result {
    timeline.tracks.get(phrase) is some(track) and are_rounds_of(track, rounds)
  }

  var found = Map<PhraseId, List<Size>>()
  for phrase, track in timeline.tracks {
    invariant every done, its_track in timeline.tracks {
      if _rest.has(done) { not found.has(done) } else { lists_just_misses(found, done, its_track) }
    }

    rounds = missed_rounds(track)
    if not rounds.is_empty() { found[phrase] = rounds }
  }

  found
}

// Every missed review is listed under its phrase, and no review that was asked is.
spec fn lists_just_misses(
  listed: Map<PhraseId, List<Size>>,
  phrase: PhraseId,
  track: Track,
) -> Bool {
  every round, review in track.reviews {
    (review.asked is none) == (listed.get(phrase) is some(rounds) and rounds.has(round))
  }
}

spec fn are_rounds_of(track: Track, rounds: [Size]) -> Bool {
  every round in rounds { round < track.reviews.size }
    and every at in 1..rounds.size { rounds[at - 1] < rounds[at] }
}

fn missed_rounds(track: Track) -> List<Size> {
  claim are_rounds_of(track, result)
  claim every round, review in track.reviews { result.has(round) == (review.asked is none) }

  var rounds = List<Size>()
  for round, review in track.reviews {
    if review.asked is none { rounds.push(round) }
  }

  rounds
}

// What each obstacle tells the teacher, in terms of what's heard.
spec fn is_true_of(timeline: Timeline, phrase: PhraseId, review: Review, cause: Obstacle) -> Bool {
  opens = review.since + review.wait
  closes = review.since + 2 * review.wait
  match cause {
    :untaught(word) => needs(timeline.played.phrases, phrase, word)
      and not timeline.played.is_known(word)
      and every block in timeline.blocks { not block.teaches(word) or closes < block.span.end }
    :lesson_ends => timeline.end <= closes
    :covered(clip) => any block in timeline.blocks {
      block.kind == :clip(clip) and block.span.start < opens and closes < block.span.end
    }
    :crowded => any block in timeline.blocks {
      block.kind is :review(_, _) and block.span.start <= closes < block.span.end
    }
  }
}

// Why a missed review of this phrase didn't fit.
pub fn obstacle(timeline: Timeline, phrase: PhraseId, review: Review) -> Obstacle {
  spec is_missed = timeline.tracks.get(phrase) is some(track)
    and track.reviews.has(review)
    and review.asked is none
  claim if is_missed { is_true_of(timeline, phrase, review, result) }

  for word in words_in(timeline.played.phrases, phrase) {
    if timeline.played.is_known(word) { continue }
    track = timeline.tracks.get(word) else return :untaught(word)
    if track.taught.end > review.closes() { return :untaught(word) }
  }

  if review.closes() >= timeline.end { return :lesson_ends }
  for block in timeline.blocks {
    covers = block.span.start < review.opens() and review.closes() < block.span.end
    if covers and block.kind is :clip(clip) { return :covered(clip) }
  }

  spec closes = review.closes()
  prove is_ready(timeline.played, timeline.tracks, phrase, closes)
  prove closes < 0
      or any block in timeline.blocks { block.span.start <= closes < block.span.end } by {
    if closes >= 0 { has_no_hole(timeline, closes) }
  }

  proof never_overlap(timeline)
  prove every block in timeline.blocks {
    if block.span.start <= closes < block.span.end {
      is_ready(timeline.played, timeline.tracks, phrase, block.span.start)
    }
  }

  :crowded
}

// A recall is held up by a word that's still untaught as the lesson ends, or else by lack of room.
pub type RecallObstacle = untaught(PhraseId) | no_room

spec fn is_true_of_recall(timeline: Timeline, phrase: PhraseId, cause: RecallObstacle) -> Bool {
  match cause {
    :untaught(word) => needs(timeline.played.phrases, phrase, word)
      and not timeline.played.is_known(word)
      and every block in timeline.blocks { not block.teaches(word) }
    :no_room => is_ready(timeline.played, timeline.tracks, phrase, timeline.end)
  }
}

pub fn missed_recalls(timeline: Timeline) -> Map<PhraseId, RecallObstacle> {
  // Each recall that's due is either heard or listed, and never both.
  claim every phrase: PhraseId {
    result.has(phrase)
      == (is_recall_due(timeline.played, phrase)
        and every block in timeline.blocks { block.kind != :recall(phrase) })
  }

  claim every phrase, cause in result { is_true_of_recall(timeline, phrase, cause) }

  var found = Map<PhraseId, RecallObstacle>()
  for at, phrase in timeline.due_recalls {
    invariant every other: PhraseId {
      found.has(other)
        == (timeline.due_recalls[..at].has(other) and not timeline.recalled.has(other))
    }

    if timeline.recalled.has(phrase) { continue }
    found[phrase] = if timeline.untaught_word(phrase) is some(word) {
      :untaught(word)
    } else {
      :no_room
    }
  }

  found
}
