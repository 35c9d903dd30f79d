// A lesson while the teacher has it open. It has no reviews, since those are woven in afresh after
// every change, and so no edit can leave one in the wrong place.
//
// A lesson has a type for each of its three states:
// - A SavedLesson is what's stored or downloaded, with only the earlier phrases that it uses.
// - A Lesson has every earlier phrase, and is what's edited. borrowing.stet opens and saves one.
// - A PlayedLesson also has the links to later words, and is what's woven into a timeline.
import json { Json }
import ./clips { Clip, ClipId, Content }
import ./links {
  handing_over_keeps_words, is_linked, others_keep_their_words, others_say_the_same, with_heirs,
  without_phrase,
}
import ./pace { Pace }
import ./phrases { Phrase, PhraseId, Phrases, needs }
import ./saved_lesson { SavedLesson }

pub type LessonId = Int

// Where a phrase was entered, and its id there.
pub data Source { lesson: LessonId, phrase: PhraseId }

Source is Json

// The last earlier lesson to teach a phrase. The one that this lesson follows is 1 lesson ago.
pub data LastTaught { lesson: LessonId, lessons_ago: Int }

pub type Lesson {
  pub title: Text,
  pub follows: LessonId? = none,
  pub pace: Pace = Pace {},
  // These are its own, and a copy of every phrase of its earlier lessons.
  pub readonly phrases: Phrases = Map(),
  // Where each copy came from, and how many lessons ago it was entered or kept.
  pub readonly sources: Map<PhraseId, Source> = Map(),
  pub readonly ages: Map<PhraseId, Int> = Map(),
  // The most recently taught phrase is first.
  pub readonly taught_earlier: Map<PhraseId, LastTaught> = Map(),
  // These are in the order that they play.
  pub readonly clips: List<Clip> = [],
  pub readonly next_id: Int = 1,
}
  claim has_sound_ids(@phrases, @clips, @next_id)
  claim teaches_once(@clips)

// Nothing refers to a phrase that has gone, and no two phrases or clips share an id.
pub spec fn has_sound_ids(phrases: Phrases, clips: [Clip], next_id: Int) -> Bool {
  every _, phrase in phrases { has_all(phrases, phrase.builds_on) }
    and every clip in clips { has_all(phrases, clip.content.phrases()) }
    and every id, _ in phrases { id < next_id }
    and every clip in clips { clip.id < next_id }
    and every later in 0..clips.size {
      every earlier in 0..later { clips[earlier].id != clips[later].id }
    }
}

// A phrase has at most one teaching clip.
pub spec fn teaches_once(clips: [Clip]) -> Bool {
  every later in 0..clips.size {
    every earlier in 0..later { not teach_the_same(clips[earlier], clips[later]) }
  }
}

pub fn has_all(phrases: Phrases, ids: [PhraseId]) -> Bool { ids.all(id => phrases.has(id)) }

pub fn teach_the_same(one: Clip, other: Clip) -> Bool {
  one.content is :teaching(_) and one.content == other.content
}

pub fn Lesson.new(title: Str) -> Lesson { Lesson { title } }

// Opens a lesson that has no earlier phrases.
pub fn Lesson.alone(saved: SavedLesson) -> Lesson {
  Lesson {
    title: saved.title,
    follows: saved.follows,
    pace: saved.pace,
    phrases: saved.phrases,
    clips: saved.clips,
    next_id: saved.next_id,
  }
}

// Opens one that has some. A new copy's id is below 0, so it uses up none of the lesson's own.
pub fn Lesson.in_course(
  saved: SavedLesson,
  take phrases: Phrases,
  take sources: Map<PhraseId, Source>,
  take ages: Map<PhraseId, Int>,
  take taught_earlier: Map<PhraseId, LastTaught>,
) -> Lesson {
  require phrases.all(
    (id, phrase) => (id < 0 or saved.phrases.has(id)) and has_all(phrases, phrase.builds_on)
  )
  require saved.clips.all(clip => has_all(phrases, clip.content.phrases()))

  Lesson {
    title: saved.title,
    follows: saved.follows,
    pace: saved.pace,
    phrases,
    sources,
    ages,
    taught_earlier,
    clips: saved.clips,
    next_id: max(saved.next_id, 0),
  }
}

pub fn Lesson.phrase(self, id: PhraseId) -> read Phrase {
  @phrases.get(id) else panic("no phrase has this id")
}

// Only its own phrases can be edited or deleted here.
pub fn Lesson.owns(self, id: PhraseId) -> Bool { @phrases.has(id) and not @sources.has(id) }

pub fn Lesson.own_ids(self) -> List<PhraseId> { @phrases.keys().filter(id => @owns(id)) }

// This is 0 for its own phrases, 1 for those of the lesson that it follows, and so on.
pub fn Lesson.age_of(self, id: PhraseId) -> Int { @ages.get(id) else 0 }

pub fn Lesson.id_for(self, source: Source) -> PhraseId? {
  @phrases.keys().first_where(id => @sources.get(id) == source)
}

pub fn Lesson.position_of(self, id: ClipId) -> Size? { @clips.find_where(clip => clip.id == id) }

pub fn Lesson.position_of_teaching(self, phrase: PhraseId) -> Size? {
  @clips.find_where(clip => clip.content == :teaching(phrase))
}

// A form may have been open while another tab deleted a phrase, so links to those are dropped.
fn with_known_words(phrases: Phrases, phrase: Phrase) -> Phrase {
  Phrase { ..phrase, builds_on: phrase.builds_on.filter(word => phrases.has(word)) }
}

pub fn Lesson.add_phrase(edit self, phrase: Phrase) -> PhraseId {
  claim not (old @phrases).has(result) and @phrases.has(result)
  claim every id, kept in old @phrases { @phrases.get(id) == kept }
  claim others_keep_their_words(old @phrases, @phrases, result)

  @phrases[@next_id] = with_known_words(@phrases, phrase)
  @next_id += 1
  @next_id - 1
}

// A phrase that builds on this one still has the words that it had, so it takes over any link that
// this one drops.
pub fn Lesson.change_phrase(edit self, id: PhraseId, phrase: Phrase) {
  claim others_keep_their_words(old @phrases, @phrases, id)
  claim others_say_the_same(old @phrases, @phrases, id)
  claim every other: PhraseId { @phrases.has(other) == (old @phrases).has(other) }
  claim if @phrases.has(id) { @phrases.get(id) == with_known_words(old @phrases, phrase) }

  changed = with_known_words(@phrases, phrase)
  dropped = (@phrases.get(id) else return).builds_on.filter(word => not changed.builds_on.has(word))
  spec before = @phrases
  var heirs = with_heirs(@phrases, id, dropped)
  prove every word in dropped { before.has(word) }
  prove every _, heir in heirs {
    every word in heir.builds_on { before.has(word) }
  }

  heirs[id] = changed
  @phrases = heirs
  proof handing_over_keeps_words(before, @phrases, id)
}

// Adds one link, and changes nothing else.
pub fn Lesson.link(edit self, whole: PhraseId, word: PhraseId) {
  proved require @phrases.has(whole) and @phrases.has(word)
  claim every id: PhraseId { id == whole or @phrases.get(id) == (old @phrases).get(id) }
  claim @phrases.get(whole) is some(linked) and linked.builds_on.has(word)
  claim every id: PhraseId {
    every other: PhraseId {
      if needs(old @phrases, id, other) { needs(@phrases, id, other) }
    }
  }

  phrase = copy @phrase(whole)
  @phrases[whole] = Phrase { ..phrase, builds_on: phrase.builds_on + [word] }
}

// Its teaching clip and its lines in dialogues go too. A phrase that built on it still has its
// words in it, and so builds on those from now on.
pub fn Lesson.remove_phrase(edit self, id: PhraseId) {
  claim others_keep_their_words(old @phrases, @phrases, id)
  claim others_say_the_same(old @phrases, @phrases, id)
  claim every other: PhraseId {
    @phrases.has(other) == ((old @phrases).has(other) and other != id)
  }

  // No clip is lost unless the phrase is spoken in it.
  claim every clip in old @clips { clip.content.phrases().has(id) or @clips.has(clip) }

  dropped = copy (@phrases.get(id) else return).builds_on
  spec before = @phrases
  @clips = @clips.filter_map(clip => clip.without(id))
  heirs = with_heirs(@phrases, id, dropped)
  prove every _, heir in heirs {
    every word in heir.builds_on { before.has(word) }
  }

  @phrases = without_phrase(heirs, id)
  prove every other, phrase in @phrases {
    every word in phrase.builds_on { is_linked(heirs, other, word) and @phrases.has(word) }
  }

  prove every clip in @clips {
    every spoken in clip.content.phrases() { @phrases.has(spoken) }
  }

  proof handing_over_keeps_words(before, @phrases, id)
}

// A clip can't have a phrase that has gone, or teach one for a second time.
fn Lesson.can_have(self, content: Content) -> Bool {
  if content is :teaching(phrase) and @position_of_teaching(phrase) is not none { return false }
  has_all(@phrases, content.phrases())
}

// This and change_clip do nothing if the lesson can't have the clip.
pub fn Lesson.insert_clip(edit self, position: Size, content: Content) {
  claim every clip in old @clips { @clips.has(clip) }

  if not @can_have(content) { return }
  @clips.insert(min(position, @clips.size), Clip { id: @next_id, content })
  @next_id += 1
}

pub fn Lesson.change_clip(edit self, id: ClipId, content: Content) {
  claim @clips.size == (old @clips).size
  claim every at, clip in old @clips { clip.id == id or @clips[at] == clip }

  position = @position_of(id) else return
  if @can_have(content) { @clips[position].content = content }
}

// `position` is how many of the other clips come before it afterward.
pub fn Lesson.move_clip(edit self, id: ClipId, position: Size) {
  claim is_permutation(@clips, old @clips)

  clip = @clips.remove(@position_of(id) else return)
  @clips.insert(min(position, @clips.size), clip)
}

pub fn Lesson.remove_clip(edit self, id: ClipId) {
  claim every clip in old @clips { @clips.has(clip) == (clip.id != id) }

  @clips.retain(clip => clip.id != id)
}
