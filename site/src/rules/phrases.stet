// The phrases of a lesson. A word is just a phrase that builds on nothing.
import json { Json }
import ./times { Length, as_entered, guess_arabic, guess_english }

pub type PhraseId = Int

pub data Phrase {
  arabic: Text,
  // How it sounds, in Latin letters. This may be empty.
  sound: Text = "",
  meaning: Text,
  arabic_length: Length,
  meaning_length: Length,
  builds_on: List<PhraseId> = [],
  // She typed or timed the length, so it isn't guessed again when the text changes.
  is_arabic_timed: Bool = false,
  is_meaning_timed: Bool = false,
}

Phrase is Json

pub type Phrases = Map<PhraseId, Phrase>

// What the page calls the phrase in a label or an English sentence.
pub fn Phrase.name(self) -> Text {
  if @sound.is_empty() { @arabic } else { @sound }
}

pub fn Phrase.entered_arabic_length(self) -> Length? {
  as_entered(@arabic_length, @is_arabic_timed, guess_arabic(@arabic))
}

pub fn Phrase.entered_meaning_length(self) -> Length? {
  as_entered(@meaning_length, @is_meaning_timed, guess_english(@meaning))
}

// Whatever one of these builds on is also one of them.
pub spec fn is_complete(phrases: Phrases, words: [PhraseId]) -> Bool {
  every word in words {
    if phrases.get(word) is some(phrase) {
      every part in phrase.builds_on { words.has(part) }
    }
  }
}

// Whether `word` is the phrase itself, or can be reached from it by following links. That's so just
// if no list that has the phrase is complete without the word.
pub spec fn needs(phrases: Phrases, id: PhraseId, word: PhraseId) -> Bool {
  every words: Words {
    if words.ids.has(id) and is_complete(phrases, words.ids) { words.ids.has(word) }
  }
}

// A list in a spec record may be of any size.
pub spec data Words { ids: List<PhraseId> }

// All that a student has to say to answer a prompt for this phrase: the phrase itself, the words
// that it builds on, the words that those build on, and so on.
pub fn words_in(phrases: Phrases, id: PhraseId) -> List<PhraseId> {
  claim result.has(id) and is_complete(phrases, result)
  claim every word: PhraseId { result.has(word) == needs(phrases, id, word) }

  // It ends even if some phrases build on one another in a circle.
  claim terminates

  var words: List<PhraseId> = [id]
  spec links = phrases.values().flat_map(phrase => phrase.builds_on)
  loop {
    decreases count_outside(links, words)

    part = missing_part(phrases, words) else return words
    words.push(part)
  }
}

spec fn count_outside(links: [PhraseId], words: [PhraseId]) -> Int {
  links.count(link => not words.has(link))
}

fn missing_part(phrases: Phrases, words: [PhraseId]) -> PhraseId? {
  claim if result is none { is_complete(phrases, words) }
  claim if result is some(part) {
    not words.has(part)
      and any word, phrase in phrases { words.has(word) and phrase.builds_on.has(part) }
  }

  for word in words {
    phrase = phrases.get(word) else continue
    for part in phrase.builds_on {
      if not words.has(part) { return part }
    }
  }

  none
}
