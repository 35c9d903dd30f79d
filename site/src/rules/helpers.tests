// Small lessons for the tests, with round lengths that are easy to add up by hand.
import ./clips { Content, Dialogue, Narration, Turn }
import ./lesson { Lesson }
import ./phrases { Phrase, PhraseId }
import ./times { Length }

pub const want = 1
pub const coffee = 2
pub const want_coffee = 3

// Both its Arabic and its English take a second to say.
pub fn phrase(arabic: Str, sound: Str, meaning: Str, builds_on: List<PhraseId> = []) -> Phrase {
  Phrase {
    arabic,
    sound,
    meaning,
    arabic_length: 10,
    meaning_length: 10,
    builds_on,
    is_arabic_timed: true,
    is_meaning_timed: true,
  }
}

// A lesson with the three phrases above. Its clips' ids count from 4.
pub fn lesson_of(contents: [Content]) -> Lesson {
  var made = Lesson("Coffee")
  _ = made.add_phrase(phrase("بدي", "biddi", "I want"))
  _ = made.add_phrase(phrase("قهوة", "gahwe", "coffee"))
  _ = made.add_phrase(phrase("بدي قهوة", "biddi gahwe", "I want coffee", [want, coffee]))
  for content in contents { made.insert_clip(made.clips.size, content) }
  made
}

pub fn talk(length: Length) -> Content { :narration(Narration { text: "A story.", length }) }

// The two speakers take turns.
pub fn chat(lines: [PhraseId]) -> Content {
  turns = List.filled_by(lines.size, at => Turn {
    speaker: if at % 2 == 0 { :a } else { :b },
    phrase: lines[at],
  })

  :dialogue(Dialogue { scene: Narration { text: "In a café.", length: 20 }, turns })
}

pub fn contents(made: Lesson) -> List<Content> { made.clips.map(clip => clip.content) }
