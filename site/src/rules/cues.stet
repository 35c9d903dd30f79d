// The words of each line, and who says them.
import ./blocks { Says }
import ./lesson { Lesson }
import ./phrases { Phrase }

pub table Voice | label: Str {
  narrator      | "Narrator"
  teacher       | "Teacher"
  speaker_a     | "Speaker A"
  speaker_b     | "Speaker B"
  nobody        | "Silence"
}

// `english` is what the narrator says. For other voices it isn't spoken, and is the meaning of
// their Arabic, or what a silence is for.
pub data Cue { voice: Voice, english: Text, arabic: Text = "", sound: Text = "" }

pub fn cue_for(lesson: Lesson, says: Says) -> Cue {
  match says {
    :narration(text) => narrated(text)
    :turn(turn) =>
      spoken(if turn.speaker == :a { :speaker_a } else { :speaker_b }, lesson.phrase(turn.phrase))
    :meaning(id) => narrated("Here’s how to say “{lesson.phrase(id).meaning}”.")
    :example(id) | :answer(id) => spoken(:teacher, lesson.phrase(id))
    :echo(_) => silent("The student repeats it.")
    :prompt(id) => narrated("How do you say “{lesson.phrase(id).meaning}”?")
    :silence(_) => silent("The student answers.")
    :quiet => silent("The student walks on.")
  }
}

fn narrated(english: Str) -> Cue { Cue { voice: :narrator, english } }

fn silent(english: Str) -> Cue { Cue { voice: :nobody, english } }

fn spoken(voice: Voice, phrase: Phrase) -> Cue {
  Cue { voice, english: phrase.meaning, arabic: phrase.arabic, sound: phrase.sound }
}

// One word for the part that a line plays.
pub fn role_of(says: Says) -> Literal {
  match says {
    :narration(_) => "Narration"
    :turn(_) => "Line"
    :meaning(_) => "Meaning"
    :example(_) => "Listen"
    :echo(_) => "Repeat"
    :prompt(_) => "Prompt"
    :silence(_) => "Silence"
    :answer(_) => "Answer"
    :quiet => "Quiet"
  }
}
