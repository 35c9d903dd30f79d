// A lesson as the teacher writes it. It has no reviews, since those are woven in afresh after every
// change, and so no edit can leave one in the wrong place.
import json { Json }
import ./clips { Clip, ClipId, Content }
import ./links {
  handing_over_keeps_words, others_keep_their_words, others_say_the_same, with_heirs,
  without_phrase,
}
import ./pace { Pace }
import ./phrases { Phrase, PhraseId, Phrases, needs }

pub type LessonId = Int

// Where a phrase was entered, and its id there.
pub data Source { lesson: LessonId, phrase: PhraseId }

Source is Json

// The last earlier lesson to teach a phrase. The one that this lesson follows is 1 lesson ago.
pub data LastTaught { lesson: LessonId, lessons_ago: Int }

pub type Lesson {
  pub title: Text,
  pub follows: LessonId? = none,
  pub pace: Pace = Pace {},
  pub readonly phrases: Phrases = Map(),
  // These phrases are copies of an earlier lesson's, which borrowing.stet keeps up to date.
  pub sources: Map<PhraseId, Source> = Map(),
  // This is worked out as the lesson is opened, and has the most recently taught phrase first.
  pub taught_earlier: Map<PhraseId, LastTaught> = Map(),
  // So is this, which says how many lessons ago each of those copies was entered or kept.
  pub ages: Map<PhraseId, Int> = Map(),
  // These are in the order that they play.
  pub readonly clips: List<Clip> = [],
  next_id: Int = 1,
}
  // Nothing refers to a phrase that has gone.
  // allow(slow-guard): The inner loop looks each link up just once.
  claim every _, phrase in @phrases { has_all(@phrases, phrase.builds_on) }
  // allow(slow-guard): The inner loop looks each line up just once.
  claim every clip in @clips { has_all(@phrases, clip.content.phrases()) }
  // No two phrases or clips share an id.
  claim every id, _ in @phrases { id < @next_id }
  claim every clip in @clips { clip.id < @next_id }
  // allow(slow-guard): Clips are arranged by hand, so there are a few hundred at most.
  claim every later in 0..@clips.size {
    every earlier in 0..later { @clips[earlier].id != @clips[later].id }
  }
  // A phrase has at most one teaching clip.
  // allow(slow-guard): Clips are arranged by hand, so there are a few hundred at most.
  claim every later in 0..@clips.size {
    every earlier in 0..later { not teach_the_same(@clips[earlier], @clips[later]) }
  }

pub Lesson is Json {
  skip taught_earlier
  skip ages
}

fn has_all(phrases: Phrases, ids: [PhraseId]) -> Bool { ids.all(id => phrases.has(id)) }

fn teach_the_same(one: Clip, other: Clip) -> Bool {
  one.content is :teaching(_) and one.content == other.content
}

pub fn Lesson.new(title: Str) -> Lesson { Lesson { title } }

// Each phrase and clip uses up an id, and nobody will add a billion of them by hand.
pub fn Lesson.has_ids_to_spare(self) -> Bool { @next_id <= Int.max_value() - 1_000_000_000 }

// No phrase or clip that's added from now on gets an id that the earlier version had given out.
pub spec fn Lesson.has_used_ids_of(self, earlier: Lesson) -> Bool { @next_id >= earlier.next_id }

pub fn Lesson.skip_ids_of(edit self, earlier: Lesson) {
  claim @has_used_ids_of(earlier) and identical(self, Lesson { ..old self, next_id: @next_id })

  @next_id = max(@next_id, earlier.next_id)
}

pub fn Lesson.phrase(self, id: PhraseId) -> read Phrase {
  @phrases.get(id) else panic("no phrase has this id")
}

// Only its own phrases can be edited or deleted here.
pub fn Lesson.owns(self, id: PhraseId) -> Bool { @phrases.has(id) and not @sources.has(id) }

pub fn Lesson.own_ids(self) -> List<PhraseId> { @phrases.keys().filter(id => @owns(id)) }

// This is 0 for its own phrases, 1 for those of the lesson that it follows, and so on.
pub fn Lesson.age_of(self, id: PhraseId) -> Int { @ages.get(id) else 0 }

pub fn Lesson.id_for(self, source: Source) -> PhraseId? {
  @phrases.keys().first_where(id => @sources.get(id) == source)
}

// A phrase that's new here has an id below 0, and so uses up none of the lesson's.
pub fn Lesson.set_phrases(edit self, take phrases: Phrases) {
  require phrases.all(
    (id, phrase) => (id < 0 or @phrases.has(id)) and has_all(phrases, phrase.builds_on)
  )
  require @clips.all(clip => has_all(phrases, clip.content.phrases()))

  @next_id = max(@next_id, 0)
  @phrases = phrases
}

pub fn Lesson.position_of(self, id: ClipId) -> Size? { @clips.find_where(clip => clip.id == id) }

pub fn Lesson.position_of_teaching(self, phrase: PhraseId) -> Size? {
  @clips.find_where(clip => clip.content == :teaching(phrase))
}

// A form may have been open while another tab deleted a phrase, so links to those are dropped.
fn with_known_words(phrases: Phrases, phrase: Phrase) -> Phrase {
  Phrase { ..phrase, builds_on: phrase.builds_on.filter(word => phrases.has(word)) }
}

pub fn Lesson.add_phrase(edit self, phrase: Phrase) -> PhraseId {
  claim not (old @phrases).has(result) and @phrases.has(result)
  claim every id, kept in old @phrases { @phrases.get(id) == kept }
  claim others_keep_their_words(old @phrases, @phrases, result)

  @phrases[@next_id] = with_known_words(@phrases, phrase)
  @next_id += 1
  @next_id - 1
}

// A phrase that builds on this one still has the words that it had, so it takes over any link that
// this one drops.
pub fn Lesson.change_phrase(edit self, id: PhraseId, phrase: Phrase) {
  claim others_keep_their_words(old @phrases, @phrases, id)
  claim others_say_the_same(old @phrases, @phrases, id)
  claim every other: PhraseId { @phrases.has(other) == (old @phrases).has(other) }
  claim if @phrases.has(id) { @phrases.get(id) == with_known_words(old @phrases, phrase) }

  changed = with_known_words(@phrases, phrase)
  dropped = (@phrases.get(id) else return).builds_on.filter(word => not changed.builds_on.has(word))
  spec before = @phrases
  var heirs = with_heirs(@phrases, id, dropped)
  prove every word in dropped { before.has(word) }
  prove every _, heir in heirs {
    every word in heir.builds_on { before.has(word) }
  }

  heirs[id] = changed
  @phrases = heirs
  proof handing_over_keeps_words(before, @phrases, id)
}

// Adds one link, and changes nothing else.
pub fn Lesson.link(edit self, whole: PhraseId, word: PhraseId) {
  proved require @phrases.has(whole) and @phrases.has(word)
  claim every id: PhraseId { id == whole or @phrases.get(id) == (old @phrases).get(id) }
  claim @phrases.get(whole) is some(linked) and linked.builds_on.has(word)
  claim every id: PhraseId {
    every other: PhraseId {
      if needs(old @phrases, id, other) { needs(@phrases, id, other) }
    }
  }

  phrase = copy @phrase(whole)
  @phrases[whole] = Phrase { ..phrase, builds_on: phrase.builds_on + [word] }
}

// Its teaching clip and its lines in dialogues go too. A phrase that built on it still has its
// words in it, and so builds on those from now on.
pub fn Lesson.remove_phrase(edit self, id: PhraseId) {
  claim others_keep_their_words(old @phrases, @phrases, id)
  claim others_say_the_same(old @phrases, @phrases, id)
  claim every other: PhraseId {
    @phrases.has(other) == ((old @phrases).has(other) and other != id)
  }

  // No clip is lost unless the phrase is spoken in it.
  claim every clip in old @clips { clip.content.phrases().has(id) or @clips.has(clip) }

  dropped = copy (@phrases.get(id) else return).builds_on
  spec before = @phrases
  @clips = @clips.filter_map(clip => clip.without(id))
  @phrases = without_phrase(with_heirs(@phrases, id, dropped), id)
  proof handing_over_keeps_words(before, @phrases, id)
}

// A clip can't have a phrase that has gone, or teach one for a second time.
fn Lesson.can_have(self, content: Content) -> Bool {
  if content is :teaching(phrase) and @position_of_teaching(phrase) is not none { return false }
  has_all(@phrases, content.phrases())
}

// This and change_clip do nothing if the lesson can't have the clip.
pub fn Lesson.insert_clip(edit self, position: Size, content: Content) {
  claim every clip in old @clips { @clips.has(clip) }

  if not @can_have(content) { return }
  @clips.insert(min(position, @clips.size), Clip { id: @next_id, content })
  @next_id += 1
}

pub fn Lesson.change_clip(edit self, id: ClipId, content: Content) {
  claim @clips.size == (old @clips).size
  claim every at, clip in old @clips { clip.id == id or @clips[at] == clip }

  position = @position_of(id) else return
  if @can_have(content) { @clips[position].content = content }
}

// `position` is how many of the other clips come before it afterward.
pub fn Lesson.move_clip(edit self, id: ClipId, position: Size) {
  claim is_permutation(@clips, old @clips)

  clip = @clips.remove(@position_of(id) else return)
  @clips.insert(min(position, @clips.size), clip)
}

pub fn Lesson.remove_clip(edit self, id: ClipId) {
  claim every clip in old @clips { @clips.has(clip) == (clip.id != id) }

  @clips.retain(clip => clip.id != id)
}

// A lesson as the page first kept it. One that came from a file could teach a phrase twice. A text
// whose version has been lost is read this way too, so this has every field that's saved today.
pub type LessonV1 {
  title: Text,
  follows: LessonId? = none,
  pace: Pace = Pace {},
  phrases: Phrases = Map(),
  sources: Map<PhraseId, Source> = Map(),
  clips: List<Clip> = [],
  next_id: Int = 1,
}
  // allow(slow-guard): The inner loop looks each link up just once.
  claim every _, phrase in @phrases { has_all(@phrases, phrase.builds_on) }
  // allow(slow-guard): The inner loop looks each line up just once.
  claim every clip in @clips { has_all(@phrases, clip.content.phrases()) }
  claim every id, _ in @phrases { id < @next_id }
  claim every clip in @clips { clip.id < @next_id }
  // allow(slow-guard): Clips are arranged by hand, so there are a few hundred at most.
  claim every later in 0..@clips.size {
    every earlier in 0..later { @clips[earlier].id != @clips[later].id }
  }

pub LessonV1 is Json

// Keeps the first teaching clip of each phrase, which is the one that its reviews counted from.
pub fn LessonV1.upgraded(self) -> Lesson {
  var clips = List<Clip>()
  for at, clip in @clips {
    invariant every kept in clips { @clips[..at].has(kept) }

    if not clips.any(kept => teach_the_same(kept, clip)) { clips.push(clip) }
  }

  Lesson {
    title: @title,
    follows: @follows,
    pace: @pace,
    phrases: @phrases,
    sources: @sources,
    clips,
    next_id: @next_id,
  }
}
