// Which of the phrases that earlier lessons taught come back in this one, and what it means to
// waste no room for them.
import ./blocks { Block, are_over_by }
import ./phrases { PhraseId }
import ./played_lesson { PlayedLesson }
import ./readiness { go_on, is_ready }
import ./times { Span, Tenths }
import ./tracks { Tracks }

pub type Recalled = Map<PhraseId, Span>

// A phrase is recalled this many lessons after the one that last taught it.
const recall_gaps = [1, 3, 7, 15]

pub spec fn is_recall_due(lesson: PlayedLesson, phrase: PhraseId) -> Bool {
  lesson.taught_earlier.get(phrase) is some(taught)
    and taught.lessons_ago is 1 | 3 | 7 | 15
    and every clip in lesson.clips { clip.content != :teaching(phrase) }
}

// The most recently taught is first.
pub fn due_recalls(lesson: PlayedLesson) -> List<PhraseId> {
  claim every phrase: PhraseId { result.has(phrase) == is_recall_due(lesson, phrase) }

  lesson.taught_earlier.keys().filter(
    phrase => recall_gaps.has(lesson.taught_earlier[phrase].lessons_ago) and lesson.is_known(phrase)
  )
}

pub spec fn recall_length(lesson: PlayedLesson, id: PhraseId) -> Int {
  phrase = lesson.phrases.get(id) else return 0
  10 + phrase.meaning_length + 2 * phrase.arabic_length + 10 * lesson.pace.thinking_seconds
}

// Each recall that's still due, and whose words are taught by `start`, would run past `end`.
pub spec fn has_no_room(
  lesson: PlayedLesson,
  tracks: Tracks,
  recalled: Recalled,
  start: Tenths,
  end: Tenths,
) -> Bool {
  every phrase: PhraseId {
    if is_recall_due(lesson, phrase)
        and not recalled.has(phrase)
        and is_ready(lesson, tracks, phrase, start) {
      end < start + recall_length(lesson, phrase)
    }
  }
}

// That's so of each stretch of quiet.
pub spec fn leaves_no_room(
  lesson: PlayedLesson,
  blocks: [Block],
  tracks: Tracks,
  recalled: Recalled,
) -> Bool {
  every block in blocks {
    if block.kind is :quiet {
      has_no_room(lesson, tracks, recalled, block.span.start, block.span.end)
    }
  }
}

pub proof fn no_room_stays(
  lesson: PlayedLesson,
  blocks: [Block],
  before: Tracks,
  after: Tracks,
  recalled: Recalled,
  now: Tenths,
) {
  require go_on(lesson, before, after, now) and are_over_by(blocks, now)
  require leaves_no_room(lesson, blocks, before, recalled)
  claim leaves_no_room(lesson, blocks, after, recalled)
}
