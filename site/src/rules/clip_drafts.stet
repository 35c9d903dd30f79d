// A clip while it's being typed.
import unicode
import ./clips { Narration }
import ./times { Length, guess_english }

// A length that's left out is guessed from the text.
pub data NarrationDraft { text: Text, length: Length? }

pub fn NarrationDraft.of(narration: Narration) -> NarrationDraft {
  NarrationDraft { text: narration.text, length: narration.entered_length() }
}

pub fn NarrationDraft.is_complete(self) -> Bool { not unicode.trim(@text).is_empty() }

// A line of the script has to stay on one line, so line breaks become spaces.
pub fn NarrationDraft.finish(self) -> Narration {
  // The length that she entered is kept, and the form next opens with it as she left it.
  claim @length is none or @length == result.length
  claim NarrationDraft.of(result).length == @length

  text = unicode.words(@text).join(" ")
  Narration { text, length: @length else guess_english(text), is_timed: @length is not none }
}
