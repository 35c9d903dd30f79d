// Lessons as files, to keep safe or to pass to another teacher.
import browser
import json { Json }
import widgets/toasts
import ../rules/lesson { LessonId }
import ../rules/salvage { Salvage, salvage }
import ../rules/saved_lesson { SavedLesson }
import ../rules/shelf { Lessons, spare_key }
import ./studio

// The long name keeps any other JSON that has a title from passing for an empty lesson.
data LessonFile { listen_and_repeat_lesson: SavedLesson, earlier: Lessons = Map() }
LessonFile is Json { is_saved = true }

pub fn download(id: LessonId) {
  saved = studio.lessons.get(id) else return
  earlier = studio.shelf.earlier_lessons(id)
  text = json.encode(LessonFile { listen_and_repeat_lesson: saved, earlier })
  Files.download(File([text], "{saved.title}.lesson.json"))
}

pub action open(file: File) {
  queue if running

  text = await Files.read_text(file) else ""
  if json.try_decode<LessonFile>(text) is some(found) {
    var course = copy found.earlier
    course[spare_key(found.earlier)] = found.listen_and_repeat_lesson
    if course.all((_, lesson) => lesson.has_ids_to_spare()) { return studio.add_lessons(course) }
  }

  // It may be the download of saved lessons that couldn't be read.
  Salvage { lessons, unread_count } = salvage(text)
  if lessons.is_empty() {
    return toasts.show("“{Files.name(file)}” isn’t a lesson that this page can read.", kind: :error)
  }

  studio.add_lessons(lessons)
  added = "Added {lessons.size.with_noun("lesson", "lessons")} from “{Files.name(file)}”."
  if unread_count == 0 {
    toasts.show("{added} None was left out.", kind: :success)
  } else {
    unread = unread_count.with_noun("lesson", "lessons")
    toasts.show("{added} {unread} couldn’t be read.", kind: :warning, duration: 0s)
  }
}
