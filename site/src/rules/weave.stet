// Weaves recall prompts between a lesson's clips. It works from start to end, and before each clip
// asks whatever is due, most urgent first. It never goes back to try another order.
import ./blocks { Block }
import ./later_words { is_as_played, with_later_words }
import ./lesson { Lesson }
import ./phrases { PhraseId }
import ./played_lesson { PlayedLesson }
import ./readiness { is_ready }
import ./timeline { Timeline }
import ./times { Tenths, second }
import ./tracks { Review }

// The lesson pauses for up to this long, if that saves a review that's just about to fall due.
const patience = 4 * second

// A review that may be asked once its window opens.
data Candidate { phrase: PhraseId, opens: Tenths, closes: Tenths }

pub fn weave(lesson: Lesson) -> Timeline {
  claim is_as_played(result.played, lesson) and result.clips() == lesson.clips

  // Every round of every phrase that's taught is accounted for, as asked or as missed.
  claim every _, track in result.tracks { track.reviews.size == lesson.pace.rounds }
  claim result.is_over

  weave_played(with_later_words(lesson))
}

pub fn weave_played(take played: PlayedLesson) -> Timeline {
  claim identical(result.played, old played) and result.clips() == (old played).clips
  claim every _, track in result.tracks { track.reviews.size == (old played).pace.rounds }
  claim result.is_over

  clips = copy played.clips
  var timeline = Timeline(played)
  for at, clip in clips {
    invariant identical(timeline.played, old played) and timeline.clips() == clips[..at]

    // Any practice has had all its reviews, so the lesson may end here.
    invariant timeline.practice_until == 0 or timeline.has_no_review_due_by(timeline.practice_until)

    is_last_chance = at == clips.size - 1 and clip.content is not :practice(_)
    length = timeline.block_for(clip).span.length()
    ask_due_reviews(edit timeline, next_break: if is_last_chance { none } else { length })
    timeline.add_clip(clip)
    if clip.content is :practice(_) { ask_due_reviews(edit timeline) }
  }

  timeline.finish()
  timeline
}

// Asks reviews until none is due. `next_break` is how long after them the next chance to ask one
// comes, and is none if the lesson ends first.
fn ask_due_reviews(edit timeline: Timeline, next_break: Tenths? = 0) {
  proved require not timeline.is_over
  claim identical(timeline.played, old timeline.played) and timeline.clips() == old timeline.clips()
  claim not timeline.is_over
    and timeline.has_no_review_due_by(max(timeline.end, timeline.practice_until))

  loop {
    timeline.give_up()
    timeline.add_review(choose(timeline, next_break) else return)
  }
}

fn choose(timeline: Timeline, next_break: Tenths?) -> PhraseId? {
  proved require timeline.can_wait_until(timeline.end)
  claim if result is some(phrase) {
    timeline.can_ask(phrase)
      and timeline.tracks.get(phrase)?.pending() is some(due)
      and timeline.can_wait_until(due.since + due.wait)
  }

  claim if result is none {
    timeline.has_no_review_due_by(max(timeline.end, timeline.practice_until))
  }

  // The lesson only waits for a review that falls due during practice, or within four seconds.
  claim if result is some(phrase) and waiting_review(timeline, phrase) is some(next) {
    opening(next) <= max(timeline.practice_until, timeline.end + 40)
  }

  // It's only quiet past one review's opening to save another that's more urgent.
  claim if result is some(phrase) and waiting_review(timeline, phrase) is some(next) {
    every other, _ in timeline.tracks {
      if waiting_review(timeline, other) is some(passed)
          and opening(passed) < opening(next)
          and timeline.end < opening(next) {
        opening(next) <= timeline.end + 40 and closing(next) <= closing(passed)
      }
    }
  }

  // A review that's due only goes ahead of a more urgent one if that isn't due, and is either
  // beyond a pause's reach or still open afterward.
  claim if result is some(phrase)
      and waiting_review(timeline, phrase) is some(next)
      and opening(next) <= timeline.end {
    every other, _ in timeline.tracks {
      if waiting_review(timeline, other) is some(urgent) and closing(urgent) < closing(next) {
        timeline.end < opening(urgent)
          and (timeline.end + 40 < opening(urgent)
            or Block.review(timeline.played, phrase, 0, timeline.end).span.end <= closing(urgent))
      }
    }
  }

  // If a pause could save a review from the next clip, then none that closes later is waited for.
  claim every other, _ in timeline.tracks {
    if waiting_review(timeline, other) is some(urgent)
        and opening(urgent) <= timeline.end + 40
        and not (next_break is some(length) and timeline.end + length <= closing(urgent)) {
      result is some(phrase)
        and waiting_review(timeline, phrase) is some(next)
        and (opening(next) <= timeline.end or closing(next) <= closing(urgent))
    }
  }

  now = timeline.end
  waiting = candidates(timeline)
  due = waiting.filter(it => it.opens <= now).min_by(it => it.closes)

  // A review goes ahead of whatever plays next if it would have no chance after that.
  next_chance: Tenths? = match due {
    some(next) => Block.review(timeline.played, next.phrase, 0, now).span.end
    none => next_break.map(length => now + length)
  }

  at_risk = waiting.filter(
    it => it.opens <= now + patience and not (next_chance is some(time) and time <= it.closes)
  )
  if at_risk.min_by(it => it.closes) is some(urgent) { return urgent.phrase }
  if due is some(next) { return next.phrase }
  waiting.filter(it => it.opens <= timeline.practice_until).min_by(it => it.opens)?.phrase
}

fn candidates(timeline: Timeline) -> List<Candidate> {
  claim every candidate in result {
    timeline.can_ask(candidate.phrase)
      and timeline.tracks.get(candidate.phrase)?.pending() is some(review)
      and is_window_of(candidate, review)
  }

  claim every phrase, track in timeline.tracks {
    if is_ready(timeline.played, timeline.tracks, phrase, timeline.end)
        and track.pending() is some(review)
        and timeline.end <= review.since + 2 * review.wait {
      any candidate in result { is_window_of(candidate, review) }
    }
  }

  claim every phrase, _ in timeline.tracks {
    if waiting_review(timeline, phrase) is some(review) {
      any candidate in result { is_window_of(candidate, review) }
    }
  }

  var found = List<Candidate>()
  for phrase, track in timeline.tracks {
    review = track.pending() else continue
    if timeline.can_ask(phrase) {
      found.push(Candidate { phrase, opens: review.opens(), closes: review.closes() })
    }
  }

  found
}

spec fn is_window_of(candidate: Candidate, review: Review) -> Bool {
  candidate.opens == review.since + review.wait
    and candidate.closes == review.since + 2 * review.wait
    and candidate.opens < candidate.closes
}

// The phrase's next review, if its words have been taught and its window hasn't closed.
spec fn waiting_review(timeline: Timeline, phrase: PhraseId) -> Review? {
  if timeline.can_ask(phrase) { timeline.tracks.get(phrase)?.pending() } else { none }
}

spec fn opening(review: Review) -> Int { review.since + review.wait }
spec fn closing(review: Review) -> Int { review.since + 2 * review.wait }
