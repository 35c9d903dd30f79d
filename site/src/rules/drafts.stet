// A phrase while it's being typed. A forgotten link would let a prompt ask for a word too soon, so
// a draft links itself to the phrases that it shares words with, unless the teacher says not to.
import unicode
import ./lesson { Lesson }
import ./phrases { Phrase, PhraseId, words_in }
import ./remedies { end_position }
import ./spelling { has_part }
import ./times { Length, guess_arabic, guess_english }

pub data PhraseDraft {
  // This is none for a new phrase.
  id: PhraseId? = none,
  arabic: Text = "",
  sound: Text = "",
  meaning: Text = "",
  // A length that's left out is guessed from the text.
  arabic_length: Length? = none,
  meaning_length: Length? = none,
  // The words that the teacher has chosen, and those that were found but that she took out.
  picked: List<PhraseId> = [],
  declined: List<PhraseId> = [],
  links_wholes: Bool = true,
  is_taught_now: Bool = true,
}

pub fn PhraseDraft.of(lesson: Lesson, id: PhraseId?) -> PhraseDraft {
  own = id else return PhraseDraft {}
  phrase = lesson.phrases.get(own) else return PhraseDraft {}
  PhraseDraft {
    id,
    arabic: phrase.arabic,
    sound: phrase.sound,
    meaning: phrase.meaning,
    arabic_length: unless_guessed(phrase.arabic_length, guess_arabic(phrase.arabic)),
    meaning_length: unless_guessed(phrase.meaning_length, guess_english(phrase.meaning)),
    picked: phrase.builds_on,
    declined: unlinked_words(lesson, own),
    is_taught_now: false,
  }
}

// The phrases that are in this one's Arabic, but that its prompts don't wait for.
pub fn unlinked_words(lesson: Lesson, id: PhraseId) -> List<PhraseId> {
  linked = words_in(lesson.phrases, id)
  parts_of(lesson, lesson.phrase(id).arabic).filter(word => not linked.has(word))
}

pub fn unless_guessed(length: Length, guess: Length) -> Length? {
  if length == guess { none } else { length }
}

fn parts_of(lesson: Lesson, arabic: Str) -> List<PhraseId> {
  lesson.phrases.keys().filter(id => has_part(arabic, lesson.phrase(id).arabic))
}

// The phrases that this one could build on, which leaves out itself and those that build on it.
pub fn PhraseDraft.possible_words(self, lesson: Lesson) -> List<PhraseId> {
  own = @id else return lesson.phrases.keys()
  lesson.phrases.keys().filter(other => not words_in(lesson.phrases, other).has(own))
}

// The words that were picked, and those that were found and that no other of them already has. A
// word that's found is linked even if it builds on this phrase, as it may after an edit.
pub fn PhraseDraft.builds_on(self, lesson: Lesson) -> List<PhraseId> {
  picked = @picked.filter(word => lesson.phrases.has(word) and word != @id)
  found = parts_of(lesson, @arabic)
    .filter(word => word != @id and not picked.has(word) and not @declined.has(word))

  // They're left out one at a time, so that two that build on each other don't both go.
  var links = picked + found
  for word in found {
    if links.any(other => other != word and words_in(lesson.phrases, other).has(word)) {
      links.retain(other => other != word)
    }
  }

  links
}

pub fn PhraseDraft.choose_words(edit self, lesson: Lesson, words: [PhraseId]) {
  @declined += @builds_on(lesson).filter(word => not words.has(word))
  @picked = words
}

// The other phrases that have this one in them, and didn't before it was typed.
pub fn PhraseDraft.wholes(self, lesson: Lesson) -> List<PhraseId> {
  before = if @id is some(id) { lesson.phrases.get(id)?.arabic else "" } else { "" }
  @possible_words(lesson).filter(other => {
    whole = lesson.phrase(other).arabic
    has_part(whole, @arabic) and not has_part(whole, before)
  })
}

pub fn PhraseDraft.is_complete(self) -> Bool {
  not unicode.trim(@arabic).is_empty() and not unicode.trim(@meaning).is_empty()
}

// If another tab has deleted the phrase meanwhile, it's added again, so that no typing is lost.
pub fn PhraseDraft.save(self, edit lesson: Lesson) {
  wholes = if @links_wholes { @wholes(lesson) } else { [] }
  phrase = @to_phrase(lesson)
  id = if @id is some(own) and lesson.phrases.has(own) { own } else { lesson.add_phrase(phrase) }
  lesson.change_phrase(id, phrase)
  for other in wholes {
    whole = copy lesson.phrase(other)
    lesson.change_phrase(other, Phrase { ..whole, builds_on: whole.builds_on + [id] })
  }

  if @is_taught_now {
    first_use = wholes.filter_map(other => lesson.position_of_teaching(other)).min()
    lesson.insert_clip(first_use else end_position(lesson), :teaching(id))
  }
}

fn PhraseDraft.to_phrase(self, lesson: Lesson) -> Phrase {
  Phrase {
    arabic: unicode.trim(@arabic),
    sound: unicode.trim(@sound),
    meaning: unicode.trim(@meaning),
    arabic_length: @arabic_length else guess_arabic(@arabic),
    meaning_length: @meaning_length else guess_english(@meaning),
    builds_on: @builds_on(lesson),
  }
}
