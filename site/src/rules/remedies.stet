// Changes to a lesson that make room for a missed review.
import ./lesson { Lesson }
import ./phrases { PhraseId }
import ./played_lesson { PlayedLesson }
import ./timeline { Timeline }
import ./times { Length, minute }
import ./weave { weave_played }

// Where a new clip goes. That's the end, unless the lesson already closes with a farewell.
pub fn end_position(lesson: Lesson) -> Size {
  count = lesson.clips.size
  if count > 1 and lesson.clips[count - 1].content is :narration(_) { count - 1 } else { count }
}

// Puts the word's teaching clip just ahead of the phrase's, and makes one if it has none.
pub fn teach_first(edit lesson: Lesson, word: PhraseId, phrase: PhraseId) {
  position = lesson.position_of_teaching(phrase) else return
  match lesson.position_of_teaching(word) {
    some(late) => if late > position { lesson.move_clip(lesson.clips[late].id, position) }
    none => lesson.insert_clip(position, :teaching(word))
  }
}

// Makes the practice at the end of the lesson this long, and adds one if there's none.
pub fn end_with_practice(edit lesson: Lesson, length: Length) {
  position = end_position(lesson)
  if position > 0 and lesson.clips[position - 1].content is :practice(_) {
    lesson.change_clip(lesson.clips[position - 1].id, :practice(length))
  } else {
    lesson.insert_clip(position, :practice(length))
  }
}

// The fewest whole minutes of closing practice that fit as many reviews as any amount would. This
// is none if no amount fits more than the lesson's timeline has now.
pub fn practice_needed(lesson: Lesson, timeline: Timeline) -> Length? {
  most = count_with_practice(lesson, timeline.played, times.longest)
  if most <= timeline.asked_count() { return none }
  lengths = List.filled_by(times.longest / minute, at => (at + 1) * minute)
  lengths[
    lengths.partition_point(
      length => count_with_practice(copy lesson, timeline.played, length) < most
    )
  ]
}

// Practice changes no link, so the search for later words isn't repeated.
fn count_with_practice(take lesson: Lesson, played: PlayedLesson, length: Length) -> Int {
  end_with_practice(edit lesson, length)
  weave_played(PlayedLesson { ..played, clips: lesson.clips }).asked_count()
}
