// Weaves recall prompts between a lesson's clips. It works from start to end, and before each clip
// asks whatever is due, most urgent first. It never goes back to try another order.
import ./blocks { Block }
import ./lesson { Lesson }
import ./phrases { PhraseId }
import ./timeline { Timeline }
import ./times { Tenths, second }

// The lesson pauses for up to this long, if that saves a review that's just about to fall due.
const patience = 4 * second

// A review that may be asked once its window opens.
data Candidate { phrase: PhraseId, opens: Tenths, closes: Tenths }

pub fn weave(lesson: Lesson) -> Timeline {
  claim identical(result.lesson, lesson) and result.clips() == lesson.clips

  // Every round of every phrase that's taught is accounted for, as asked or as missed.
  claim every _, track in result.tracks { track.reviews.size == lesson.pace.rounds }

  var timeline = Timeline(lesson)
  for at, clip in lesson.clips {
    invariant identical(timeline.lesson, lesson) and timeline.clips() == lesson.clips[..at]

    ask_what_is_due(edit timeline, next_length: Block.clip(lesson, clip, 0).span.length())
    timeline.add_clip(clip)
    if clip.content is :practice(length) {
      ask_what_is_due(edit timeline, practice_until: timeline.end + length)
    }
  }

  give_up(edit timeline, is_over: true)
  timeline
}

// Asks reviews until none is due. `next_length` is the length of the clip that follows them.
fn ask_what_is_due(edit timeline: Timeline, next_length: Tenths = 0, practice_until: Tenths = 0) {
  claim identical(timeline.lesson, old timeline.lesson) and timeline.clips() == old timeline.clips()

  loop {
    give_up(edit timeline)
    timeline.add_review(choose(timeline, next_length, practice_until) else return)
  }
}

fn choose(timeline: Timeline, next_length: Tenths, practice_until: Tenths) -> PhraseId? {
  claim if result is some(phrase) { timeline.can_ask(phrase) }

  now = timeline.end
  waiting = candidates(timeline)
  due = waiting.filter(it => it.opens <= now).min_by(it => it.closes)

  // A window that would close during whatever plays next goes ahead of that.
  next_end = match due {
    some(next) => Block.review(timeline.lesson, next.phrase, 0, now).span.end
    none => now + next_length
  }

  at_risk = waiting.filter(it => it.opens <= now + patience and it.closes < next_end)
  if at_risk.min_by(it => it.closes) is some(urgent) { return urgent.phrase }
  if due is some(next) { return next.phrase }
  waiting.filter(it => it.opens <= practice_until).min_by(it => it.opens)?.phrase
}

fn candidates(timeline: Timeline) -> List<Candidate> {
  claim every candidate in result { timeline.can_ask(candidate.phrase) }

  var found = List<Candidate>()
  for phrase, track in timeline.tracks {
    review = track.pending() else continue
    if timeline.can_ask(phrase) {
      found.push(Candidate { phrase, opens: review.opens(), closes: review.closes() })
    }
  }

  found
}

fn give_up(edit timeline: Timeline, is_over: Bool = false) {
  claim identical(timeline.lesson, old timeline.lesson) and timeline.blocks == old timeline.blocks
  claim if is_over {
    every _, track in timeline.tracks { track.pending() is none }
  }

  for phrase in timeline.tracks.keys() { timeline.give_up(phrase, is_over) }
}
