// A word that's entered after the phrases that have it is linked to them. This does that for the
// phrases of later lessons, as drafts.stet does for the lesson's own.
import ./borrowing { without_unused }
import ./drafts { PhraseDraft }
import ./lesson { Lesson, LessonId, Source }
import ./phrases { PhraseId, words_in }
import ./shelf { Shelf }
import ./spelling { has_part }

// The later lessons' phrases that have this Arabic, and didn't have the word as it's saved.
pub fn later_wholes(shelf: Shelf, id: LessonId, word: PhraseId?, arabic: Str) -> List<Source> {
  before: Text = if word is some(saved) {
    shelf.lesson(id).phrases.get(saved)?.arabic else ""
  } else {
    ""
  }

  var found = List<Source>()
  if arabic == before { return found }
  for later in shelf.with_later_ids(id).filter(other => other != id) {
    lesson = shelf.lesson(later)
    for phrase in lesson.own_ids() {
      whole = lesson.phrases[phrase].arabic
      if has_part(whole, arabic) and not has_part(whole, before) {
        found.push(Source { lesson: later, phrase })
      }
    }
  }

  found
}

pub fn save_phrase(edit shelf: Shelf, id: LessonId, draft: PhraseDraft) {
  var lesson = shelf.open(id)
  word = draft.save(edit lesson)
  wholes = if draft.links_wholes {
    later_wholes(shelf, id, word, lesson.phrase(word).arabic)
  } else {
    []
  }

  shelf.put(id, lesson)
  if wholes.is_empty() { return }

  var linked = Map<LessonId, Lesson>()
  for whole in wholes {
    edit later = linked.get_or_insert_by(whole.lesson, () => shelf.open(whole.lesson))
    part =
      later.id_for(Source { lesson: id, phrase: word }) else panic("it has every earlier phrase")
    if later.owns(whole.phrase) and not words_in(later.phrases, whole.phrase).has(part) {
      later.link(whole.phrase, part)
    }
  }

  shelf.put_all(id, Map.of(linked.keys(), later => (later, without_unused(linked[later]))))
}
