// All of a teacher's lessons. There's always at least one, so that there's something to show.
import json { Json }
import ./lesson { Lesson, LessonV1 }

pub type LessonId = Int

pub type Shelf {
  pub readonly lessons: Map<LessonId, Lesson>,
  // The lesson that the next visit begins with.
  pub last_opened: LessonId,
  next_id: LessonId,
}
  claim @lessons.size > 0
  claim every id, _ in @lessons { id < @next_id }

// One lesson that can't be read would lose all the others, so an old one is mended.
pub Shelf is Json {
  is_saved = true
  version = 2

  fn upgrade(take old: ShelfV1) -> Shelf {
    var lessons = Map<LessonId, Lesson>()
    for id, lesson in old.lessons { lessons[id] = lesson.upgraded() }
    Shelf { lessons, last_opened: old.last_opened, next_id: old.next_id }
  }
}

type ShelfV1 { lessons: Map<LessonId, LessonV1>, last_opened: LessonId, next_id: LessonId }
  claim @lessons.size > 0
  claim every id, _ in @lessons { id < @next_id }

pub ShelfV1 is Json

pub fn Shelf.new(take first: Lesson) -> Shelf {
  var lessons = Map<LessonId, Lesson>()
  lessons[1] = first
  Shelf { lessons, last_opened: 1, next_id: 2 }
}

// Returns `wanted`, or another lesson if that one has been deleted.
pub fn Shelf.nearest(self, wanted: LessonId) -> LessonId {
  claim @lessons.has(result)

  if @lessons.has(wanted) { wanted } else { @lessons.keys()[0] }
}

pub fn Shelf.put(edit self, id: LessonId, take lesson: Lesson) {
  // An id that a lesson has given out is never given again, since a form may still be open for it.
  claim every other, was in old @lessons {
    @lessons.get(other) is some(now) and now.has_used_ids_of(was)
  }

  lesson.skip_ids_of(@lessons.get(id) else return)
  @lessons[id] = lesson
}

pub fn Shelf.add(edit self, take lesson: Lesson) -> LessonId {
  proved require lesson.has_ids_to_spare()
  claim every id, kept in old @lessons { @lessons.get(id) == kept }

  @lessons[@next_id] = lesson
  @next_id += 1
  @next_id - 1
}

// An empty lesson takes the place of the last one.
pub fn Shelf.remove(edit self, id: LessonId) {
  @lessons.retain((other, _) => other != id)
  if @lessons.is_empty() {
    @lessons[@next_id] = Lesson("Untitled lesson")
    @next_id += 1
  }
}
