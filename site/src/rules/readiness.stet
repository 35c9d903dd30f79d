// When a phrase may be asked for. The brief's first rule rests on this: no prompt asks for a word
// before the clip that teaches it has ended.
import ./phrases { PhraseId, needs }
import ./played_lesson { PlayedLesson }
import ./times { Tenths }
import ./tracks { Tracks }

// The phrase and all its words have been taught by this time.
pub spec fn is_ready(lesson: PlayedLesson, tracks: Tracks, phrase: PhraseId, time: Tenths) -> Bool {
  every word: PhraseId {
    if needs(lesson.phrases, phrase, word) {
      lesson.is_known(word) or tracks.get(word) is some(track) and track.taught.end <= time
    }
  }
}

// The tracks have only gone on from where they were at `now`, so nothing has become ready sooner.
pub spec fn go_on(lesson: PlayedLesson, before: Tracks, after: Tracks, now: Tenths) -> Bool {
  every phrase, track in after {
    if before.get(phrase) is some(earlier) {
      track.follows(earlier)
    } else {
      track.taught.end > now and not lesson.is_known(phrase)
    }
  }
}
