// The words of each line, and who says them.
import ./blocks { Says }
import ./clips { Speaker }
import ./phrases { Phrase, Phrases }
import ./played_lesson { PlayedLesson }

pub table Voice | label: Str {
  narrator      | "Narrator"
  teacher       | "Teacher"
  speaker_a     | "Speaker A"
  speaker_b     | "Speaker B"
  nobody        | "Silence"
}

pub fn Voice.of(speaker: Speaker) -> Voice {
  if speaker == :a { :speaker_a } else { :speaker_b }
}

pub fn Voice.speaks_arabic(self) -> Bool { self is :teacher | :speaker_a | :speaker_b }

// `english` is what the narrator says. For other voices it isn't spoken, and is the meaning of
// their Arabic, or what a silence is for.
pub data Cue { voice: Voice, english: Text, arabic: Text = "", sound: Text = "" }

// Each line has its own phrase's words in the right voice. A prompt and its silence have no Arabic,
// which would give the answer away.
pub spec fn has_right_words(phrases: Phrases, says: Says, cue: Cue) -> Bool {
  match says {
    :narration(text) => is_english(cue, text.bytes)
    :meaning(id) => phrases.get(id) is some(phrase)
      and is_english(cue, "Here’s how to say “{phrase.meaning}”.".bytes)
    :prompt(id) => phrases.get(id) is some(phrase)
      and is_english(cue, "How do you say “{phrase.meaning}”?".bytes)
    :turn_prompt(turn) =>
      phrases.get(turn.phrase) is some(phrase) and is_english(cue, "Say “{phrase.meaning}”.".bytes)
    :example(id) | :answer(id) => cue.voice == :teacher and is_arabic(cue, phrases.get(id))
    :turn(turn) | :turn_answer(turn) => cue.voice == (match turn.speaker {
      :a => Voice.speaker_a
      :b => Voice.speaker_b
    }) and is_arabic(cue, phrases.get(turn.phrase))
    :echo(_) | :silence(_) | :turn_silence(_) | :quiet =>
      cue.voice == :nobody and cue.arabic == "" and cue.sound == ""
  }
}

spec fn is_english(cue: Cue, words: [u8]) -> Bool {
  cue.voice == :narrator and cue.english.bytes == words and cue.arabic == "" and cue.sound == ""
}

spec fn is_arabic(cue: Cue, said: Phrase?) -> Bool {
  said is some(phrase)
    and cue.arabic == phrase.arabic
    and cue.sound == phrase.sound
    and cue.english == phrase.meaning
}

pub fn cue_for(lesson: PlayedLesson, says: Says) -> Cue {
  claim has_right_words(lesson.phrases, says, result)

  match says {
    :narration(text) => narrated(text)
    :turn(turn) | :turn_answer(turn) => spoken(Voice.of(turn.speaker), lesson.phrase(turn.phrase))
    :meaning(id) => narrated("Here’s how to say “{lesson.phrase(id).meaning}”.")
    :example(id) | :answer(id) => spoken(:teacher, lesson.phrase(id))
    :echo(_) => silent("The student repeats it.")
    :prompt(id) => narrated("How do you say “{lesson.phrase(id).meaning}”?")
    :turn_prompt(turn) => narrated("Say “{lesson.phrase(turn.phrase).meaning}”.")
    :silence(_) | :turn_silence(_) => silent("The student answers.")
    :quiet => silent("The student walks on.")
  }
}

fn narrated(english: Str) -> Cue { Cue { voice: :narrator, english } }

fn silent(english: Str) -> Cue { Cue { voice: :nobody, english } }

fn spoken(voice: Voice, phrase: Phrase) -> Cue {
  Cue { voice, english: phrase.meaning, arabic: phrase.arabic, sound: phrase.sound }
}

// One word for the part that a line plays.
pub fn role_of(says: Says) -> Literal {
  match says {
    :narration(_) => "Narration"
    :turn(_) => "Line"
    :meaning(_) => "Meaning"
    :example(_) => "Listen"
    :echo(_) => "Repeat"
    :prompt(_) | :turn_prompt(_) => "Prompt"
    :silence(_) | :turn_silence(_) => "Silence"
    :answer(_) | :turn_answer(_) => "Answer"
    :quiet => "Quiet"
  }
}
