// A phrase while it's being typed. A forgotten link would let a prompt ask for a word too soon, so
// a draft links itself to the phrases that it shares words with, unless the teacher says not to.
import unicode
import ./lesson { Lesson, LessonId, Source }
import ./links { keeping_twice, others_keep_their_words, others_say_the_same }
import ./merging { merged }
import ./phrases { Phrase, PhraseId, Phrases, needs, words_in }
import ./remedies { end_position }
import ./shelf { Shelf }
import ./spelling { Spelling, has_part }
import ./times { Length, guess_arabic, guess_english }
import ./wholes { later_wholes, link_later_wholes, newly_found_in }

pub data PhraseDraft {
  // This is none for a new phrase.
  id: PhraseId? = none,
  // The phrase as it was when the form opened. Another tab may have changed it since.
  opened: Phrase? = none,
  arabic: Text = "",
  sound: Text = "",
  meaning: Text = "",
  // A length that's left out is guessed from the text.
  arabic_length: Length? = none,
  meaning_length: Length? = none,
  // The words that the teacher has put in, and those that she has taken out, in this form.
  picked: List<PhraseId> = [],
  declined: List<PhraseId> = [],
  links_wholes: Bool = true,
  is_taught_now: Bool = true,
}

pub fn PhraseDraft.of(lesson: Lesson, id: PhraseId?) -> PhraseDraft {
  // Opening a form neither puts a word in nor takes one out.
  claim result.picked.is_empty() and result.declined.is_empty()

  own = id else return PhraseDraft {}
  phrase = lesson.phrases.get(own) else return PhraseDraft {}
  PhraseDraft {
    id,
    opened: phrase,
    arabic: phrase.arabic,
    sound: phrase.sound,
    meaning: phrase.meaning,
    arabic_length: phrase.entered_arabic_length(),
    meaning_length: phrase.entered_meaning_length(),
    is_taught_now: false,
  }
}

// The phrases that are in this one's Arabic, but that its prompts don't wait for.
pub fn unlinked_words(lesson: Lesson, id: PhraseId) -> List<PhraseId> {
  claim every word in result { lesson.phrases.has(word) }
  claim every word, part in lesson.phrases {
    result.has(word)
      == (has_part(lesson.phrase(id).arabic, part.arabic) and not needs(lesson.phrases, id, word))
  }

  linked = words_in(lesson.phrases, id)
  parts_of(lesson, lesson.phrase(id).arabic).filter(word => not linked.has(word))
}

fn parts_of(lesson: Lesson, arabic: Str) -> List<PhraseId> {
  claim every id in result { lesson.phrases.has(id) }
  claim every id, phrase in lesson.phrases { result.has(id) == has_part(arabic, phrase.arabic) }

  whole = Spelling(arabic)
  lesson.phrases.keys().filter(id => whole.has(Spelling(lesson.phrase(id).arabic)))
}

// The phrases that this one could build on, which leaves out itself and those that build on it.
pub fn PhraseDraft.possible_words(self, lesson: Lesson) -> List<PhraseId> {
  own = @id else return lesson.phrases.keys()
  if not lesson.phrases.has(own) { return lesson.phrases.keys() }
  lesson.phrases.keys().filter(other => not words_in(lesson.phrases, other).has(own))
}

// The phrase as the lesson has it now, or as the form found it if it has been deleted.
fn PhraseDraft.latest(self, phrases: Phrases) -> Phrase? {
  if @id is some(own) and phrases.get(own) is some(phrase) { phrase } else { @opened }
}

fn PhraseDraft.saved_links(self, phrases: Phrases) -> List<PhraseId> {
  @latest(phrases)?.builds_on else []
}

// The saved phrase has this one in its Arabic and doesn't wait for it, so she once turned it down.
spec fn PhraseDraft.was_turned_down(
  self,
  phrases: Phrases,
  word: PhraseId,
  phrase: Phrase,
) -> Bool {
  @id is some(own)
    and phrases.get(own) is some(saved)
    and has_part(saved.arabic, phrase.arabic)
    and not needs(phrases, own, word)
}

// She picked this other phrase. Or it's already linked or is in the Arabic, and she didn't take it
// out.
spec fn PhraseDraft.calls_for(self, phrases: Phrases, word: PhraseId, phrase: Phrase) -> Bool {
  is_linked = @id is some(own) and phrases.get(own) is some(saved) and saved.builds_on.has(word)
  is_found = has_part(@arabic, phrase.arabic) and not @was_turned_down(phrases, word, phrase)
  word != @id and (@picked.has(word) or ((is_linked or is_found) and not @declined.has(word)))
}

// The words that are linked or were picked, and those that were found and that no other of them
// already has. A word that's found is linked even if it builds on this phrase, as it may after an
// edit.
pub fn PhraseDraft.builds_on(self, lesson: Lesson) -> List<PhraseId> {
  claim every link in result { lesson.phrases.has(link) and link != @id }
  claim every word, phrase in lesson.phrases {
    if @calls_for(lesson.phrases, word, phrase) {
      any link in result { needs(lesson.phrases, link, word) }
    }
  }

  kept = @saved_links(lesson.phrases).filter(word => not @declined.has(word))
  chosen = (kept + @picked.filter(word => not kept.has(word))).filter(
    word => lesson.phrases.has(word) and word != @id
  )
  turned_down = if @id is some(own) and lesson.phrases.has(own) {
    unlinked_words(lesson, own)
  } else {
    []
  }

  found = parts_of(lesson, @arabic).filter(
    word => word != @id
      and not chosen.has(word)
      and not @declined.has(word)
      and not turned_down.has(word)
  )

  // They're left out one at a time, so that two that build on each other don't both go.
  var links = chosen + found
  spec both = links
  for word in found {
    invariant every link in links { both.has(link) }
    invariant every wanted in both {
      any link in links { needs(lesson.phrases, link, wanted) }
    }

    if links.any(other => other != word and words_in(lesson.phrases, other).has(word)) {
      links.retain(other => other != word)
    }
  }

  links
}

pub fn PhraseDraft.choose_words(edit self, lesson: Lesson, words: [PhraseId]) {
  // Each of these is called for. A word only counts as taken out if it was shown, and she has left
  // it out.
  claim every word in words {
    @picked.has(word) or (@saved_links(lesson.phrases).has(word) and not @declined.has(word))
  }

  claim if (old self).builds_on(lesson) returns shown {
    every word in @declined {
      (old @declined).has(word) or (shown.has(word) and not words.has(word))
    }
  }

  saved = @saved_links(lesson.phrases)
  @declined = (@declined + @builds_on(lesson)).filter(word => not words.has(word))
  @picked = words.filter(word => not saved.has(word))
}

// The whole has this phrase in it, and didn't before it was typed.
spec fn PhraseDraft.is_new_in(self, phrases: Phrases, whole: Phrase) -> Bool {
  has_part(whole.arabic, @arabic)
    and not (@id is some(own)
      and phrases.get(own) is some(was)
      and has_part(whole.arabic, was.arabic))
}

// The lesson's other phrases that this one is new in, and that don't wait for it yet. An earlier
// lesson's are left as they are.
pub fn PhraseDraft.own_wholes(self, lesson: Lesson) -> List<PhraseId> {
  claim every whole in result { lesson.owns(whole) and whole != @id }
  claim every other, whole in lesson.phrases {
    if lesson.owns(other) and @is_new_in(lesson.phrases, whole) and not result.has(other) {
      @id is some(own) and lesson.phrases.has(own) and needs(lesson.phrases, other, own)
    }
  }

  saved: read Phrase? = if @id is some(id) { lesson.phrases.get(id) } else { none }
  others = @possible_words(lesson).filter(other => lesson.owns(other))
  newly_found_in(lesson.phrases, others, @arabic, saved)
}

// All that the form offers to link to this phrase. `lesson` is the one with this id, as it's open.
pub fn PhraseDraft.wholes(self, shelf: Shelf, id: LessonId, lesson: Lesson) -> List<Source> {
  @own_wholes(lesson).map(phrase => Source { lesson: id, phrase })
    + later_wholes(shelf, id, @id, @arabic)
}

pub fn PhraseDraft.is_complete(self) -> Bool {
  not unicode.trim(@arabic).is_empty() and not unicode.trim(@meaning).is_empty()
}

// Saves a phrase's form to the lesson with this id, and links the later lessons' phrases to it.
pub fn save_phrase(edit shelf: Shelf, id: LessonId, draft: PhraseDraft) {
  var lesson = shelf.open(id)
  word = draft.save(edit lesson)

  // These are looked for while the shelf still has the word as it was.
  later = if draft.links_wholes {
    later_wholes(shelf, id, word, lesson.phrase(word).arabic)
  } else {
    []
  }

  shelf.put(id, lesson)
  link_later_wholes(edit shelf, Source { lesson: id, phrase: word }, later)
}

// The part of save_phrase that's within one lesson.
pub fn PhraseDraft.save(self, edit lesson: Lesson) -> PhraseId {
  // `store` has the full claims. These are the ones that no other tab's typing can affect.
  spec before = (old lesson).phrases
  claim others_keep_their_words(before, lesson.phrases, result)
  claim others_say_the_same(before, lesson.phrases, result)
  claim every word in @picked { not before.has(word) or needs(lesson.phrases, result, word) }
  claim if before.get(result) is some(was) {
    every word in was.builds_on { @declined.has(word) or needs(lesson.phrases, result, word) }
  }

  claim every clip in (old lesson).clips { lesson.clips.has(clip) }

  // If another tab's Undo has given the phrase back to an earlier lesson, her typing is a new one.
  var draft = @caught_up(lesson.phrases)
  if @id is some(id) and lesson.sources.has(id) { draft.id = none }
  draft.store(edit lesson)
}

// The draft, with whatever another tab has saved in the fields that she left alone.
fn PhraseDraft.caught_up(self, phrases: Phrases) -> PhraseDraft {
  // Her choice of words is untouched, and so is each field that she changed.
  claim result.id == @id and result.picked == @picked and result.declined == @declined
  claim result.links_wholes == @links_wholes
  claim @opened?.arabic == @arabic or result.arabic == @arabic
  claim result.arabic_length == @arabic_length
    or @opened is some(was) and was.entered_arabic_length() == @arabic_length
  claim result.meaning_length == @meaning_length
    or @opened is some(was) and was.entered_meaning_length() == @meaning_length

  opened = @opened else return self
  latest = @latest(phrases) else return self
  PhraseDraft {
    ..self,
    arabic: merged(opened.arabic, @arabic, latest.arabic),
    sound: merged(opened.sound, @sound, latest.sound),
    meaning: merged(opened.meaning, @meaning, latest.meaning),
    arabic_length: merged(
      opened.entered_arabic_length(),
      @arabic_length,
      latest.entered_arabic_length(),
    ),
    meaning_length: merged(
      opened.entered_meaning_length(),
      @meaning_length,
      latest.entered_meaning_length(),
    ),
  }
}

// If another tab has deleted the phrase meanwhile, it's added again, so that no typing is lost.
fn PhraseDraft.store(self, edit lesson: Lesson) -> PhraseId {
  spec before = (old lesson).phrases
  claim if @id is some(own) and before.has(own) { result == own } else { not before.has(result) }

  // The lengths that she entered are the ones that are kept.
  claim lesson.phrases.get(result) is some(saved)
    and (@arabic_length is none or @arabic_length == saved.arabic_length)
    and (@meaning_length is none or @meaning_length == saved.meaning_length)

  // The form next opens with each length as she left it, whether entered or to be guessed.
  claim if PhraseDraft.of(lesson, result) returns next {
    next.arabic_length == @arabic_length and next.meaning_length == @meaning_length
  }

  // It waits for each word that it calls for, and the phrases that have it wait for it.
  claim every word, phrase in before {
    if @calls_for(before, word, phrase) { needs(lesson.phrases, result, word) }
  }

  // However long the form has been open, it only loses a link that she took out.
  claim if before.get(result) is some(was) {
    every word in was.builds_on { @declined.has(word) or needs(lesson.phrases, result, word) }
  }

  claim every other, whole in before {
    if @links_wholes
        and (old lesson).owns(other)
        and other != result
        and @is_new_in(before, whole) {
      needs(lesson.phrases, other, result)
    }
  }

  claim others_keep_their_words(before, lesson.phrases, result)
  claim others_say_the_same(before, lesson.phrases, result)
  claim every clip in (old lesson).clips { lesson.clips.has(clip) }

  wholes = if @links_wholes { @own_wholes(lesson) } else { [] }
  phrase = @to_phrase(lesson)
  id = if @id is some(own) and lesson.phrases.has(own) { own } else { lesson.add_phrase(phrase) }
  spec added = lesson.phrases
  lesson.change_phrase(id, phrase)
  proof keeping_twice(before, added, lesson.phrases, id)
  prove every link in phrase.builds_on { needs(lesson.phrases, id, link) }
  prove every word, its in before {
    if @calls_for(before, word, its) { needs(lesson.phrases, id, word) }
  } by {
    if phrase.builds_on.first_where(link => needs(before, link, word)) is some(link) {
      prove needs(lesson.phrases, link, word)
    }
  }

  spec changed = lesson.phrases
  for at, whole in wholes {
    invariant lesson.phrases.get(id) == changed.get(id)
    invariant others_say_the_same(before, lesson.phrases, id)
    invariant every other: PhraseId { lesson.phrases.has(other) == changed.has(other) }
    invariant every done in wholes[..at] { needs(lesson.phrases, done, id) }
    invariant every one: PhraseId {
      every other: PhraseId {
        if needs(changed, one, other) { needs(lesson.phrases, one, other) }
      }
    }

    lesson.link(whole, id)
  }

  proof keeping_twice(before, changed, lesson.phrases, id)
  if @is_taught_now {
    first_use = wholes.filter_map(other => lesson.position_of_teaching(other)).min()
    lesson.insert_clip(first_use else end_position(lesson), :teaching(id))
  }

  id
}

fn PhraseDraft.to_phrase(self, lesson: Lesson) -> Phrase {
  arabic: Text = unicode.trim(@arabic)
  meaning: Text = unicode.trim(@meaning)
  Phrase {
    arabic,
    sound: unicode.trim(@sound),
    meaning,
    arabic_length: @arabic_length else guess_arabic(arabic),
    meaning_length: @meaning_length else guess_english(meaning),
    builds_on: @builds_on(lesson),
    is_arabic_timed: @arabic_length is not none,
    is_meaning_timed: @meaning_length is not none,
  }
}
