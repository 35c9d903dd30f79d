// All of a teacher's lessons. There's always at least one, so that there's something to show.
import json { Json }
import ./borrowing { Earlier, with_earlier, without_unused }
import ./lesson { Lesson, LessonId, Source }
import ./saved_lesson { SavedLesson, UnmendedLesson }

pub type Lessons = Map<LessonId, SavedLesson>

// A key for a lesson that no other follows. The page's own ids are never below 0.
pub fn spare_key(lessons: Lessons) -> LessonId {
  var key = -1
  while lessons.has(key) { key -= 1 }
  key
}

// Whichever lesson one of these follows is also one of them.
spec fn is_closed(lessons: Lessons, ids: [LessonId]) -> Bool {
  every id in ids {
    if lessons.get(id)?.follows is some(previous) and lessons.has(previous) { ids.has(previous) }
  }
}

// Whether `id` is `first`, or follows it however indirectly. That's so just if no list that has
// `id` is closed without `first`.
spec fn comes_from(lessons: Lessons, id: LessonId, first: LessonId) -> Bool {
  every some_of: Ids {
    if some_of.ids.has(id) and is_closed(lessons, some_of.ids) { some_of.ids.has(first) }
  }
}

// A list in a spec record may be of any size.
spec data Ids { ids: List<LessonId> }

// They have the same lessons. An id that a lesson has given out is never given again, since a form
// may still be open for it.
spec fn keeps_ids(before: Lessons, after: Lessons) -> Bool {
  every id, _ in after { before.has(id) }
    and every id, was in before { after.get(id) is some(now) and now.has_used_ids_of(was) }
}

// Each lesson but this one has the clips that it had.
spec fn others_keep_clips(before: Lessons, after: Lessons, changed: LessonId?) -> Bool {
  every id, was in before {
    id == changed or after.get(id) is some(now) and now.clips == was.clips
  }
}

// No lesson has changed but these, and those that follow them.
spec fn only_changes_onward(before: Lessons, after: Lessons, firsts: [LessonId]) -> Bool {
  every apart: Ids {
    if is_closed(before, apart.ids) and every first in firsts { not apart.ids.has(first) } {
      every id in apart.ids { identical(after.get(id), before.get(id)) }
    }
  }
}

pub type Shelf {
  pub readonly lessons: Map<LessonId, SavedLesson>,
  // The lesson that the next visit begins with.
  pub last_opened: LessonId,
  next_id: LessonId,
}
  claim @lessons.size > 0
  claim every id, _ in @lessons { id < @next_id }

// One lesson that can't be read would lose all the others, so an old one is mended.
pub Shelf is Json {
  is_saved = true
  version = 2

  fn upgrade(take old: ShelfV1) -> Shelf {
    var lessons = Map<LessonId, SavedLesson>()
    for id, lesson in old.lessons { lessons[id] = lesson.mended() }
    Shelf { lessons, last_opened: old.last_opened, next_id: old.next_id }
  }
}

type ShelfV1 { lessons: Map<LessonId, UnmendedLesson>, last_opened: LessonId, next_id: LessonId }
  claim @lessons.size > 0
  claim every id, _ in @lessons { id < @next_id }

pub ShelfV1 is Json

pub fn Shelf.new(first: Lesson) -> Shelf {
  var lessons = Map<LessonId, SavedLesson>()
  lessons[1] = without_unused(first)
  Shelf { lessons, last_opened: 1, next_id: 2 }
}

// Returns `wanted`, or another lesson if that one has been deleted.
pub fn Shelf.nearest(self, wanted: LessonId) -> LessonId {
  claim @lessons.has(result)

  if @lessons.has(wanted) { wanted } else { @lessons.keys()[0] }
}

pub fn Shelf.lesson(self, id: LessonId) -> read SavedLesson {
  @lessons.get(id) else panic("no lesson has this id")
}

// The lesson that this one follows, the one before that, and so on. Only a text that was saved by
// hand could have a circle, or follow a lesson that isn't there, and the list stops short of those.
pub fn Shelf.earlier_ids(self, id: LessonId) -> List<LessonId> {
  claim is_closed(@lessons, [id] + result) and not result.has(id)
  claim every other in result { @lessons.has(other) and comes_from(@lessons, id, other) }

  var found = List<LessonId>(), last = id
  loop {
    invariant not found.has(id)
      and (last == id or found.has(last))
      and comes_from(@lessons, id, last)
    invariant every other in found { @lessons.has(other) and comes_from(@lessons, id, other) }
    invariant every other in [id] + found {
      other == last or @lessons.get(other)?.follows is some(its) and found.has(its)
    }

    previous = @lessons.get(last)?.follows else return found
    if previous == id or found.has(previous) or not @lessons.has(previous) { return found }
    found.push(previous)
    last = previous
  }
}

pub fn Shelf.can_follow(self, id: LessonId, previous: LessonId?) -> Bool {
  // It may follow any lesson but itself and those that follow it.
  claim result
    == if previous is some(it) {
      @lessons.has(it) and not comes_from(@lessons, it, id)
    } else {
      true
    }

  wanted = previous else return true
  @lessons.has(wanted) and wanted != id and not @earlier_ids(wanted).has(id)
}

// This lesson and those that follow it, however indirectly. Each comes after the one it follows.
pub fn Shelf.with_later_ids(self, id: LessonId) -> List<LessonId> {
  claim if @lessons.has(id) {
    every other in result { @lessons.has(other) and comes_from(@lessons, other, id) }
  }

  var found: List<LessonId> = [id], done = 0
  while done < found.size {
    for other, lesson in @lessons {
      if lesson.follows == found[done] and other != id { found.push(other) }
    }

    done += 1
  }

  found
}

pub fn Shelf.later_ids(self, id: LessonId) -> List<LessonId> {
  @with_later_ids(id).filter(other => other != id)
}

// The lesson as the page works on it, with every phrase of its earlier lessons.
pub fn Shelf.open(self, id: LessonId) -> Lesson {
  var earlier = Earlier()
  for other in reverse @earlier_ids(id) { earlier.add(other, @lesson(other)) }
  with_earlier(@lesson(id), earlier)
}

pub fn Shelf.change(edit self, id: LessonId, make_change: fn(edit Lesson)) {
  var lesson = @open(id)
  make_change(edit lesson)
  @put(id, lesson)
}

// Saves a lesson that was opened and changed, and passes the change on to the later ones.
pub fn Shelf.put(edit self, id: LessonId, lesson: Lesson) {
  claim keeps_ids(old @lessons, @lessons)
  claim others_keep_clips(old @lessons, @lessons, id)

  // A lesson never changes an earlier one, or any other that doesn't follow it.
  claim every other, was in old @lessons {
    comes_from(old @lessons, other, id) or identical(@lessons.get(other), some(was))
  }

  was = @lessons.get(id) else return
  saved = without_unused(lesson)
  is_passed_on = saved.follows != was.follows or saved.phrases != was.phrases
  @store(id, saved)
  if is_passed_on { @catch_up(@with_later_ids(id)) }
}

// These are in the order of the course.
pub fn Shelf.earlier_lessons(self, id: LessonId) -> Lessons {
  Map.of(@earlier_ids(id).reversed(), other => (other, copy @lesson(other)))
}

// All that a change to this lesson can affect.
pub fn Shelf.with_later(self, id: LessonId) -> Lessons {
  ids = @with_later_ids(id)
  @lessons.filter((other, _) => ids.has(other))
}

// Saves this lesson or later ones all at once, so that none is caught up with only some of them.
pub fn Shelf.put_all(edit self, id: LessonId, versions: Lessons) {
  claim keeps_ids(old @lessons, @lessons)

  for other, version in versions { @store(other, version) }
  @catch_up(@with_later_ids(id))
}

// If it can't follow the lesson that it names, it goes on following the one that it did.
fn Shelf.store(edit self, id: LessonId, take lesson: SavedLesson) {
  claim keeps_ids(old @lessons, @lessons)
  claim every other: LessonId {
    other == id or identical(@lessons.get(other), (old @lessons).get(other))
  }

  // No lesson is made to follow itself, however indirectly.
  claim if @lessons.get(id)?.follows is some(previous) {
    (old @lessons).get(id)?.follows == previous or not comes_from(old @lessons, previous, id)
  }

  was = @lessons.get(id) else return
  lesson.skip_ids_of(was)
  if not @can_follow(id, lesson.follows) { lesson.follows = was.follows }
  @lessons[id] = lesson
}

// Brings each lesson's copies up to date. The first to keep a phrase that has gone becomes the one
// that its later lessons have it from, so each has to come after the one that it follows.
fn Shelf.catch_up(edit self, ids: [LessonId]) {
  claim others_keep_clips(old @lessons, @lessons, none)
  claim keeps_ids(old @lessons, @lessons) and only_changes_onward(old @lessons, @lessons, ids)

  for id in ids {
    opened = @open(id)
    kept = @lesson(id).sources.filter((phrase, _) => opened.owns(phrase))
    @store(id, without_unused(opened))
    for phrase, gone in kept {
      invariant others_keep_clips(old @lessons, @lessons, none)
      invariant keeps_ids(old @lessons, @lessons)
        and only_changes_onward(old @lessons, @lessons, ids)

      @redirect(gone, Source { lesson: id, phrase })
    }
  }
}

fn Shelf.redirect(edit self, gone: Source, kept: Source) {
  proved require @lessons.has(kept.lesson)
  claim others_keep_clips(old @lessons, @lessons, none)
  claim keeps_ids(old @lessons, @lessons)
    and only_changes_onward(old @lessons, @lessons, [kept.lesson])

  for later in @with_later_ids(kept.lesson) {
    invariant others_keep_clips(old @lessons, @lessons, none)
    invariant keeps_ids(old @lessons, @lessons)
      and only_changes_onward(old @lessons, @lessons, [kept.lesson])

    for _, edit source in @lessons[later].sources {
      if source == gone { source = kept }
    }
  }
}

pub fn Shelf.add(edit self, take lesson: SavedLesson) -> LessonId {
  proved require lesson.has_ids_to_spare()
  claim every id, kept in old @lessons { @lessons.get(id) == kept }

  if not @can_follow(@next_id, lesson.follows) { lesson.follows = none }
  @lessons[@next_id] = lesson
  @next_id += 1
  @next_id - 1
}

// Adds lessons that name one another by their keys in `lessons`, as courses of their own. One that
// names a lesson that isn't among them, or that would close a circle, follows none. Returns the id
// of the last.
pub fn Shelf.add_all(edit self, lessons: Lessons) -> LessonId? {
  proved require every _, lesson in lessons { lesson.has_ids_to_spare() }

  var ids = Map<LessonId, LessonId>()
  for key, lesson in lessons {
    var alone = copy lesson
    alone.follows = none
    ids[key] = @add(alone)
  }

  added = ids.values()
  for key, lesson in lessons {
    var joined = copy lesson
    joined.follows = if lesson.follows is some(previous) { ids.get(previous) } else { none }

    // Each lesson that's missing gets an id that's not on the shelf, to tell their phrases apart.
    for _, edit source in joined.sources {
      source.lesson = ids.get_or_insert(source.lesson, @next_id + ids.size)
    }

    @store(ids[key], joined)
  }

  @catch_up(added.sorted_by(id => @earlier_ids(id).size))
  added.last()
}

// Those that followed it follow what it did. An empty lesson takes the place of the last one.
pub fn Shelf.remove(edit self, id: LessonId) {
  claim others_keep_clips(old @lessons, @lessons, id)

  previous = @earlier_ids(id).first()
  later = @later_ids(id)
  @lessons.retain((other, _) => other != id)
  for _, edit lesson in @lessons {
    if lesson.follows == id { lesson.follows = previous }
  }

  if @lessons.is_empty() {
    @lessons[@next_id] = SavedLesson("Untitled lesson")
    @next_id += 1
  }

  @catch_up(later)
}
