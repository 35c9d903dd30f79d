// How a lesson comes by the phrases of its earlier lessons. It's saved with a copy of each one that
// it uses, so that it can keep the phrase whatever becomes of the lesson that it came from. When
// it's opened, those copies are brought up to date, and it's given one of every other earlier
// phrase.
import ./clips { Clip }
import ./hues { hue, hue_count }
import ./lesson { LastTaught, Lesson, LessonId, Source }
import ./phrases { Phrase, PhraseId, Phrases, needs, words_in }
import ./saved_lesson { SavedLesson }

// A phrase's links are ids in its own lesson, so `words` says where each of them was entered.
data Entered { phrase: Phrase, words: List<Source> }

// The phrases that one lesson teaches, in the order of its clips.
data Teachings { lesson: LessonId, phrases: List<Source> }

// What a lesson's earlier lessons have to offer it.
pub type Earlier { phrases: Map<Source, Entered> = Map(), lessons: List<Teachings> = [] }

pub fn Earlier.new() -> Earlier { Earlier {} }

// The lessons are added in the order of the course.
pub fn Earlier.add(edit self, id: LessonId, lesson: SavedLesson) {
  sources = Map.of(lesson.phrases.keys(), phrase => (phrase, @source_of(id, lesson, phrase)))
  for phrase, source in sources {
    if source.lesson != id { continue }
    entered = lesson.phrases[phrase]
    @phrases[source] = Entered {
      phrase: entered,
      words: entered.builds_on.map(word => sources[word]),
    }
  }

  phrases = lesson.clips.filter_map(clip => if clip.content is :teaching(phrase) {
    sources[phrase]
  } else {
    none
  })

  @lessons.push(Teachings { lesson: id, phrases })
}

// A copy whose phrase has gone is the lesson's own.
fn Earlier.source_of(self, id: LessonId, lesson: SavedLesson, phrase: PhraseId) -> Source {
  if lesson.sources.get(phrase) is some(source) and @phrases.has(source) { return source }
  Source { lesson: id, phrase }
}

// The lesson with every earlier phrase as it is now. A phrase that's no longer among them becomes
// its own if it uses it, and is otherwise dropped.
pub fn with_earlier(saved: SavedLesson, earlier: Earlier) -> Lesson {
  // It keeps its clips. Each phrase of its own goes on waiting for every word that's still here.
  claim result.clips == saved.clips
  claim every id, _ in result.phrases {
    not result.owns(id) or has_words(result.phrases, saved.phrases, id)
  }

  if saved.sources.is_empty() and earlier.phrases.is_empty() { return Lesson.alone(saved) }

  ids = ids_for(saved, earlier)
  sources = Map.of(ids.keys(), source => (ids[source], source))
  var phrases = saved.phrases.filter((id, _) => not sources.has(id))
  for source, entered in earlier.phrases {
    phrases[ids[source]] = Phrase {
      ..entered.phrase,
      builds_on: entered.words.map(word => ids[word]),
    }
  }

  used = used_by(saved.own_ids(), saved.clips, phrases)
  phrases.retain((id, _) => sources.has(id) or used.has(id))
  ages = ages_of(earlier.lessons, sources)
  var opened = Lesson.in_course(saved, phrases, sources, ages, last_taught(earlier.lessons, ids))
  keep_words(edit opened, saved.phrases)
  opened
}

spec fn teaches(teachings: Teachings, ids: Map<Source, PhraseId>, id: PhraseId) -> Bool {
  any source in teachings.phrases { ids.get(source) == id }
}

fn last_taught(lessons: [Teachings], ids: Map<Source, PhraseId>) -> Map<PhraseId, LastTaught> {
  // A phrase only counts as taught if that lesson teaches it, and none after it does.
  claim every id, taught in result {
    1 <= taught.lessons_ago <= lessons.size
      and lessons[lessons.size - taught.lessons_ago].lesson == taught.lesson
      and teaches(lessons[lessons.size - taught.lessons_ago], ids, id)
      and every at in lessons.size - taught.lessons_ago + 1..lessons.size {
        not teaches(lessons[at], ids, id)
      }
  }

  claim every teachings in lessons {
    every source in teachings.phrases { ids.get(source) is some(id) and result.has(id) }
  }

  var found = Map<PhraseId, LastTaught>()
  for at, teachings in reverse lessons {
    taught = LastTaught { lesson: teachings.lesson, lessons_ago: lessons.size - at }
    for source in reverse teachings.phrases {
      if not found.has(ids[source]) { found[ids[source]] = taught }
    }
  }

  found
}

fn ages_of(lessons: [Teachings], sources: Map<PhraseId, Source>) -> Map<PhraseId, Int> {
  var by_lesson = Map<LessonId, Int>()
  for at, teachings in lessons { by_lesson[teachings.lesson] = lessons.size - at }
  Map.of(sources.keys(), id => (id, by_lesson[sources[id].lesson]))
}

// The id that each earlier phrase goes by in this lesson.
fn ids_for(saved: SavedLesson, earlier: Earlier) -> Map<Source, PhraseId> {
  var ids = Map<Source, PhraseId>(), taken = Set.of(saved.phrases.keys())
  for id, source in saved.sources {
    if earlier.phrases.has(source) and saved.phrases.has(id) { ids[source] = id }
  }

  for source, _ in earlier.phrases {
    if ids.has(source) { continue }
    var id = usual_id(source)
    while taken.has(id) { id -= hue_count }
    taken.add(id)
    ids[source] = id
  }

  ids
}

// A form may be open while another tab changes an earlier lesson, so this id depends on nothing but
// the source.
fn usual_id(source: Source) -> PhraseId {
  claim result < 0 and hue(result) == hue(source.phrase)

  turns = (source.lesson *% 1_000_003 +% source.phrase).floor_mod(1_000_000_000_039)
  source.phrase.floor_mod(hue_count) - hue_count * (turns + 1)
}

// A lesson's own phrases, those that are spoken in its clips, and all the words of both.
fn used_by(own: [PhraseId], clips: [Clip], phrases: Phrases) -> Set<PhraseId> {
  claim every id in own { result.has(id) }

  var used = Set<PhraseId>()
  direct = own + clips.flat_map(clip => clip.content.phrases())
  for id in direct {
    for word in words_in(phrases, id) { used.add(word) }
  }

  used
}

// As within one lesson, a phrase takes over any link that one of its parts has dropped.
fn keep_words(edit lesson: Lesson, before: Phrases) {
  claim only_gains_links(old lesson, lesson)
  claim every id, _ in lesson.phrases {
    not lesson.owns(id) or has_words(lesson.phrases, before, id)
  }

  own = lesson.own_ids()
  for at, id in own {
    invariant every done in own[..at] { has_words(lesson.phrases, before, done) }

    take_over(edit lesson, id, words_in(before, id))
  }
}

fn take_over(edit lesson: Lesson, id: PhraseId, words: [PhraseId]) {
  proved require lesson.phrases.has(id)
  claim only_gains_links(old lesson, lesson)
  claim every word in words {
    not lesson.phrases.has(word) or needs(lesson.phrases, id, word)
  }

  for word in words {
    if lesson.phrases.has(word) and not words_in(lesson.phrases, id).has(word) {
      lesson.link(id, word)
    }
  }
}

spec fn has_words(phrases: Phrases, before: Phrases, id: PhraseId) -> Bool {
  every word, _ in phrases { not needs(before, id, word) or needs(phrases, id, word) }
}

spec fn only_gains_links(before: Lesson, after: Lesson) -> Bool {
  after.clips == before.clips
    and identical(after.sources, before.sources)
    and every id: PhraseId { after.phrases.has(id) == before.phrases.has(id) }
    and every id: PhraseId {
      every word: PhraseId {
        not needs(before.phrases, id, word) or needs(after.phrases, id, word)
      }
    }
}

// The lesson as it's saved, with only those earlier phrases that it uses.
pub fn without_unused(lesson: Lesson) -> SavedLesson {
  claim result.clips == lesson.clips
  claim every id, phrase in lesson.phrases {
    not lesson.owns(id) or result.phrases.get(id) == phrase
  }

  if lesson.sources.is_empty() { return SavedLesson.of(lesson, lesson.phrases) }

  used = used_by(lesson.own_ids(), lesson.clips, lesson.phrases)
  SavedLesson.of(lesson, lesson.phrases.filter((id, _) => used.has(id)))
}
