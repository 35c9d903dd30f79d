// A lesson as the student hears it, which is what a timeline is woven from. later_words.stet makes
// one from the lesson that's open, and nothing leads back from it to what's edited or saved.
import ./clips { Clip }
import ./lesson { LastTaught }
import ./pace { Pace }
import ./phrases { Phrase, PhraseId, Phrases }

pub data PlayedLesson {
  title: Text,
  pace: Pace,
  // Besides the teacher's links, each earlier phrase has one to each of its later words.
  phrases: Phrases,
  clips: List<Clip>,
  // The most recently taught phrase is first.
  taught_earlier: Map<PhraseId, LastTaught>,
}

pub fn PlayedLesson.phrase(self, id: PhraseId) -> read Phrase {
  @phrases.get(id) else panic("no phrase has this id")
}

pub fn PlayedLesson.teaches(self, phrase: PhraseId) -> Bool {
  @clips.any(clip => clip.content == :teaching(phrase))
}

// The phrase counts as taught from 0:00. If it's taught again here, it's new until that clip ends.
pub fn PlayedLesson.is_known(self, phrase: PhraseId) -> Bool {
  @taught_earlier.has(phrase) and not @teaches(phrase)
}
