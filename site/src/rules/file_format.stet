// The file that a lesson is downloaded as, which has its earlier lessons too.
import json { Json }
import ./lesson { LessonId }
import ./saved_lesson { SavedLesson }
import ./shelf { Lessons, Shelf, spare_key }

// The long name keeps any other JSON that has a title from passing for an empty lesson.
data LessonFile { listen_and_repeat_lesson: SavedLesson, earlier: Lessons = Map() }
LessonFile is Json { is_saved = true }

// This is true of one that's damaged too, so long as it has kept that name.
pub fn is_lesson_file(text: Str) -> Bool { text.contains(`"listen_and_repeat_lesson":`) }

pub fn file_for(shelf: Shelf, id: LessonId) -> Text {
  earlier = shelf.earlier_lessons(id)
  json.encode(LessonFile { listen_and_repeat_lesson: shelf.lesson(id), earlier })
}

// The file's lessons, with its own last. This is none unless each can be read and added to.
pub fn course_in(text: Str) -> Lessons? {
  claim if result is some(lessons) {
    every _, lesson in lessons { lesson.has_ids_to_spare() }
  }

  file = try json.try_decode<LessonFile>(text)
  var course = copy file.earlier
  course[spare_key(file.earlier)] = file.listen_and_repeat_lesson
  if course.all((_, lesson) => lesson.has_ids_to_spare()) { course } else { none }
}
