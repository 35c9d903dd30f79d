// A word's wholes are the phrases that have it in their Arabic. When a word is entered or
// corrected, those that it's newly found in are linked to it, in its own lesson and in the later
// ones.
import ./borrowing { without_unused }
import ./lesson { LessonId, Source }
import ./phrases { Phrase, PhraseId, Phrases, words_in }
import ./shelf { Lessons, Shelf }
import ./spelling { Spelling, has_part }

// Those of `ids` that have this Arabic, and didn't have the word as it was saved, if it was.
pub fn newly_found_in(
  phrases: Phrases,
  ids: [PhraseId],
  arabic: Str,
  saved: read Phrase?,
) -> List<PhraseId> {
  claim every id in result { ids.has(id) }
  claim every id, whole in phrases {
    result.has(id)
      == (ids.has(id)
        and has_part(whole.arabic, arabic)
        and not (saved is some(was) and has_part(whole.arabic, was.arabic)))
  }

  word = Spelling(arabic)
  ids.filter(id => {
    whole = Spelling(phrases[id].arabic)
    whole.has(word) and not (saved is some(was) and whole.has(Spelling(was.arabic)))
  })
}

// The later lessons' own phrases that a word of this lesson is newly found in. `word` is none if
// it's being added.
pub fn later_wholes(shelf: Shelf, id: LessonId, word: PhraseId?, arabic: Str) -> List<Source> {
  saved: read Phrase? = if word is some(own) { shelf.lesson(id).phrases.get(own) } else { none }

  // A long course isn't searched until she has typed something new.
  if arabic == (saved?.arabic else "") { return [] }
  shelf.later_ids(id).flat_map(later => {
    lesson = shelf.lesson(later)
    newly_found_in(lesson.phrases, lesson.own_ids(), arabic, saved)
      .map(phrase => Source { lesson: later, phrase })
  })
}

// Makes each of these build on the word, unless it waits for that already.
pub fn link_later_wholes(edit shelf: Shelf, word: Source, wholes: [Source]) {
  if wholes.is_empty() { return }

  var linked: Lessons = Map()
  for id in Set.of(wholes.map(whole => whole.lesson)) {
    var later = shelf.open(id)
    part = later.id_for(word) else panic("it has every earlier phrase")
    for whole in wholes.filter(it => it.lesson == id) {
      if later.owns(whole.phrase) and not words_in(later.phrases, whole.phrase).has(part) {
        later.link(whole.phrase, part)
      }
    }

    linked[id] = without_unused(later)
  }

  shelf.put_all(word.lesson, linked)
}
