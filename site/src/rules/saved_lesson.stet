// A lesson as it's kept in the browser or in a file. Shelf.open makes a Lesson of it, to be edited.
import json { Json }
import ./clips { Clip }
import ./lesson { Lesson, LessonId, Source, has_all, has_sound_ids, teach_the_same, teaches_once }
import ./pace { Pace }
import ./phrases { PhraseId, Phrases }

// Its claims are checked as it's read.
pub type SavedLesson {
  pub title: Text,
  pub follows: LessonId? = none,
  pub pace: Pace = Pace {},
  // These are its own, and a copy of each earlier phrase that it uses.
  pub readonly phrases: Phrases = Map(),
  // Where each copy came from.
  pub sources: Map<PhraseId, Source> = Map(),
  pub readonly clips: List<Clip> = [],
  pub readonly next_id: Int = 1,
}
  // allow(slow-guard): Clips are arranged by hand, so there are a few hundred at most.
  claim has_sound_ids(@phrases, @clips, @next_id)
  // allow(slow-guard): Clips are arranged by hand, so there are a few hundred at most.
  claim teaches_once(@clips)

pub SavedLesson is Json

pub fn SavedLesson.new(title: Str, follows: LessonId? = none) -> SavedLesson {
  SavedLesson { title, follows }
}

// The lesson with just these of its phrases.
pub fn SavedLesson.of(lesson: Lesson, take phrases: Phrases) -> SavedLesson {
  require phrases.all((id, phrase) => lesson.phrases.has(id) and has_all(phrases, phrase.builds_on))
  require lesson.clips.all(clip => has_all(phrases, clip.content.phrases()))

  sources = lesson.sources.filter((id, _) => phrases.has(id))
  SavedLesson {
    title: lesson.title,
    follows: lesson.follows,
    pace: lesson.pace,
    phrases,
    sources,
    clips: lesson.clips,
    next_id: lesson.next_id,
  }
}

pub fn SavedLesson.own_ids(self) -> List<PhraseId> {
  @phrases.keys().filter(id => not @sources.has(id))
}

pub fn SavedLesson.has_copy_of(self, source: Source) -> Bool {
  @phrases.any((id, _) => @sources.get(id) == source)
}

// Each phrase and clip uses up an id, and nobody will add a billion of them by hand.
pub fn SavedLesson.has_ids_to_spare(self) -> Bool { @next_id <= Int.max_value() - 1_000_000_000 }

// No phrase or clip that's added from now on gets an id that the earlier version had given out.
pub spec fn SavedLesson.has_used_ids_of(self, earlier: SavedLesson) -> Bool {
  @next_id >= earlier.next_id
}

pub fn SavedLesson.skip_ids_of(edit self, earlier: SavedLesson) {
  claim @has_used_ids_of(earlier) and identical(self, SavedLesson { ..old self, next_id: @next_id })

  @next_id = max(@next_id, earlier.next_id)
}

// A saved lesson that may teach a phrase twice, as one that the first page took from a file could.
// Any text with no version is read this way, even a new one that has lost it, so this has every
// field that a SavedLesson has.
pub type UnmendedLesson {
  title: Text,
  follows: LessonId? = none,
  pace: Pace = Pace {},
  phrases: Phrases = Map(),
  sources: Map<PhraseId, Source> = Map(),
  clips: List<Clip> = [],
  next_id: Int = 1,
}
  // allow(slow-guard): Clips are arranged by hand, so there are a few hundred at most.
  claim has_sound_ids(@phrases, @clips, @next_id)

pub UnmendedLesson is Json

// Keeps the first teaching clip of each phrase, which is the one that its reviews counted from.
pub fn UnmendedLesson.mended(self) -> SavedLesson {
  var clips = List<Clip>()
  for at, clip in @clips {
    invariant every kept in clips { @clips[..at].has(kept) }

    if not clips.any(kept => teach_the_same(kept, clip)) { clips.push(clip) }
  }

  SavedLesson {
    title: @title,
    follows: @follows,
    pace: @pace,
    phrases: @phrases,
    sources: @sources,
    clips,
    next_id: @next_id,
  }
}
