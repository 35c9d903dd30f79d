// The things that a teacher arranges on the timeline.
import json { Json }
import ./phrases { PhraseId }
import ./times { Length, as_entered, guess_english }

pub type ClipId = Int

pub type Speaker = a | b

// One line of a dialogue.
pub data Turn { speaker: Speaker, phrase: PhraseId }

// `is_timed` means that she typed or timed the length, so it isn't guessed again.
pub data Narration { text: Text, length: Length, is_timed: Bool = false }

pub fn Narration.of(text: Str) -> Narration { Narration { text, length: guess_english(text) } }

pub fn Narration.entered_length(self) -> Length? {
  as_entered(@length, @is_timed, guess_english(@text))
}

// The narrator sets the scene, and then the speakers take their turns. `student` is the speaker
// that the student plays. A phrase that hasn't been taught yet is only listened to, whoever says
// it.
pub data Dialogue { scene: Narration, turns: List<Turn>, student: Speaker? = none }

pub type Content =
  | teaching(PhraseId)
  | dialogue(Dialogue)
  | narration(Narration)
  // The lesson waits for any review that falls due within this long.
  | practice(Length)

pub data Clip { key id: ClipId, content: Content }

Speaker is Json
Turn is Json
Narration is Json
Dialogue is Json
Content is Json
Clip is Json

// The phrases that are spoken in the clip.
pub fn Content.phrases(self) -> List<PhraseId> {
  match self {
    :teaching(phrase) => [phrase]
    :dialogue(dialogue) => dialogue.turns.map(turn => turn.phrase)
    :narration(_) | :practice(_) => []
  }
}

// The lines of the speaker that the student plays.
pub fn Content.student_turns(self) -> List<Turn> {
  :dialogue(dialogue) = self else return []
  dialogue.turns.filter(turn => turn.speaker == dialogue.student)
}

// What's left of the clip once a phrase has been deleted, if anything is.
pub fn Clip.without(self, phrase: PhraseId) -> Clip? {
  claim if result is some(left) {
    every spoken in left.content.phrases() { spoken != phrase and @content.phrases().has(spoken) }
  }

  if not @content.phrases().has(phrase) { return self }
  :dialogue(dialogue) = @content else return none
  turns = dialogue.turns.filter(turn => turn.phrase != phrase)
  if turns.is_empty() { return none }
  Clip { id: @id, content: :dialogue(Dialogue { ..dialogue, turns }) }
}
