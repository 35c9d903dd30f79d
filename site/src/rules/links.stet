// What becomes of the other phrases' links when one phrase is changed or deleted.
import ./phrases { Phrase, PhraseId, Phrases, Words, is_complete, needs }

// Each phrase but the one that was edited still waits for every word that it waited for before,
// unless that word has been deleted.
pub spec fn others_keep_their_words(before: Phrases, after: Phrases, edited: PhraseId) -> Bool {
  every id, _ in before {
    every word, _ in after {
      if id != edited and needs(before, id, word) { needs(after, id, word) }
    }
  }
}

// Their text and their lengths are as they were.
pub spec fn others_say_the_same(before: Phrases, after: Phrases, edited: PhraseId) -> Bool {
  every id, phrase in before {
    id == edited or after.get(id) is some(kept) and says_the_same(phrase, kept)
  }
}

pub spec fn says_the_same(one: Phrase, other: Phrase) -> Bool {
  other == Phrase { ..one, builds_on: other.builds_on }
}

pub spec fn is_linked(phrases: Phrases, id: PhraseId, word: PhraseId) -> Bool {
  phrases.get(id) is some(phrase) and phrase.builds_on.has(word)
}

// Links each phrase that builds on `part` to these words too.
pub fn with_heirs(phrases: Phrases, part: PhraseId, words: [PhraseId]) -> Phrases {
  claim every id: PhraseId { result.has(id) == phrases.has(id) }
  claim every id, phrase in phrases {
    result.get(id) is some(heir)
      and says_the_same(phrase, heir)
      and inherits(id, phrase, heir, part, words)
  }

  var heirs: Phrases = Map()
  for id, phrase in phrases { heirs[id] = heir_to(id, phrase, part, words) }

  heirs
}

spec fn inherits(
  id: PhraseId,
  phrase: Phrase,
  heir: Phrase,
  part: PhraseId,
  words: [PhraseId],
) -> Bool {
  every word: PhraseId {
    heir.builds_on.has(word)
      == (phrase.builds_on.has(word)
        or (phrase.builds_on.has(part) and words.has(word) and word != id))
  }
}

fn heir_to(id: PhraseId, phrase: Phrase, part: PhraseId, words: [PhraseId]) -> Phrase {
  claim says_the_same(phrase, result) and inherits(id, phrase, result, part, words)

  if not phrase.builds_on.has(part) { return phrase }
  added = words.filter(word => word != id and not phrase.builds_on.has(word))
  Phrase { ..phrase, builds_on: phrase.builds_on + added }
}

pub fn without_phrase(phrases: Phrases, gone: PhraseId) -> Phrases {
  claim every id: PhraseId { result.has(id) == (phrases.has(id) and id != gone) }
  claim others_say_the_same(phrases, result, gone)
  claim every id: PhraseId {
    every word: PhraseId {
      is_linked(result, id, word) == (is_linked(phrases, id, word) and id != gone and word != gone)
    }
  }

  var kept: Phrases = Map()
  for id, phrase in phrases {
    if id == gone { continue }
    kept[id] = Phrase { ..phrase, builds_on: phrase.builds_on.filter(word => word != gone) }
  }

  kept
}

// The others keep their own links, and whichever of them had a link to the edited phrase can still
// reach that phrase's words in a step or two.
spec fn is_handed_over(before: Phrases, after: Phrases, edited: PhraseId) -> Bool {
  every id: PhraseId {
    every word: PhraseId {
      if id != edited and word != edited and word != id {
        (not is_linked(before, id, word) or is_linked(after, id, word))
          and if is_linked(before, id, edited) and is_linked(before, edited, word) {
            is_linked(after, id, word)
              or (is_linked(after, id, edited) and is_linked(after, edited, word))
          }
      }
    }
  }
    and every id: PhraseId {
      if id != edited and after.has(edited) and is_linked(before, id, edited) {
        is_linked(after, id, edited)
      }
    }
}

pub proof fn handing_over_keeps_words(before: Phrases, after: Phrases, edited: PhraseId) {
  require is_handed_over(before, after, edited)
  claim others_keep_their_words(before, after, edited)

  prove every words: Words {
    every id in words.ids {
      every word, _ in after {
        if is_complete(after, words.ids) and id != edited and needs(before, id, word) {
          words.ids.has(word)
        }
      }
    }
  } by {
    stays_in(before, after, edited, words.ids, id, word)
  }
}

// A list that's complete afterward was complete before, once the edited phrase is put in or left
// out, according to whether another phrase in the list built on it.
proof fn stays_in(
  before: Phrases,
  after: Phrases,
  edited: PhraseId,
  words: [PhraseId],
  id: PhraseId,
  word: PhraseId,
) {
  require is_handed_over(before, after, edited) and is_complete(after, words)
  require words.has(id) and id != edited and after.has(word) and needs(before, id, word)
  claim words.has(word)

  prove every one in words {
    every part: PhraseId {
      if is_linked(after, one, part) { words.has(part) }
    }
  }

  spec others = words.filter(other => other != edited)
  prove every one: PhraseId { others.has(one) == (words.has(one) and one != edited) }
  if others.first_where(other => is_linked(before, other, edited)) is some(heir) {
    spec all = others + [edited]
    prove words.has(heir) and heir != edited and is_linked(before, heir, edited)
    prove every one in all {
      every part: PhraseId {
        if is_linked(before, one, part) { all.has(part) }
      }
    }

    prove is_complete(before, Words { ids: all }.ids)
  } else {
    prove every one in others {
      every part: PhraseId {
        if is_linked(before, one, part) { others.has(part) }
      }
    }
  }
}

// What holds across two steps of an edit holds across both, if nothing is deleted in the first.
pub proof fn keeping_twice(first: Phrases, second: Phrases, third: Phrases, edited: PhraseId) {
  require others_keep_their_words(first, second, edited)
  require others_keep_their_words(second, third, edited)
  require every id, _ in first { second.has(id) } and every id, _ in third { second.has(id) }
  claim others_keep_their_words(first, third, edited)
}
