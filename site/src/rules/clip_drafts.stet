// A clip while it's being typed.
import unicode
import ./clips { Narration }
import ./drafts { unless_guessed }
import ./times { Length, guess_english }

// A length that's left out is guessed from the text.
pub data NarrationDraft { text: Text, length: Length? }

pub fn NarrationDraft.of(narration: Narration) -> NarrationDraft {
  length = unless_guessed(narration.length, guess_english(narration.text))
  NarrationDraft { text: narration.text, length }
}

pub fn NarrationDraft.is_complete(self) -> Bool { not unicode.trim(@text).is_empty() }

// A line of the script has to stay on one line, so line breaks become spaces.
pub fn NarrationDraft.finish(self) -> Narration {
  // The length that she entered is kept, and the form next opens with it as she left it.
  claim @length is none or @length == result.length
  claim NarrationDraft.of(result).length == @length

  Narration { text: unicode.words(@text).join(" "), length: @length else guess_english(@text) }
}
