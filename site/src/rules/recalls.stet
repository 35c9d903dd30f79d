// Which of the phrases that earlier lessons taught come back in this one.
import ./lesson { Lesson }
import ./phrases { PhraseId }

// A phrase is recalled this many lessons after the one that last taught it.
const recall_gaps = [1, 3, 7, 15]

pub spec fn is_due(lesson: Lesson, phrase: PhraseId) -> Bool {
  lesson.taught_earlier.get(phrase) is some(taught)
    and taught.lessons_ago is 1 | 3 | 7 | 15
    and every clip in lesson.clips { clip.content != :teaching(phrase) }
}

// The most recently taught is first.
pub fn due_recalls(lesson: Lesson) -> List<PhraseId> {
  claim every phrase: PhraseId { result.has(phrase) == is_due(lesson, phrase) }

  lesson.taught_earlier.keys().filter(
    phrase => recall_gaps.has(lesson.taught_earlier[phrase].lessons_ago) and lesson.is_known(phrase)
  )
}
