// Lessons as files, to keep safe or to pass to another teacher.
import browser
import widgets/toasts
import ../rules/file_format { course_in, file_for }
import ../rules/lesson { LessonId }
import ../rules/salvage { Salvage, salvage }
import ./studio

pub fn download(id: LessonId) {
  saved = studio.lessons.get(id) else return
  Files.download(File([file_for(studio.shelf, id)], "{saved.title}.lesson.json"))
}

pub action open(file: File) {
  queue if running

  text = await Files.read_text(file) else ""
  if course_in(text) is some(course) { return studio.add_lessons(course) }

  // It may be the download of saved lessons that couldn't be read.
  Salvage { lessons, unread_count } = salvage(text)
  if lessons.is_empty() {
    return toasts.show("“{Files.name(file)}” isn’t a lesson that this page can read.", kind: :error)
  }

  studio.add_lessons(lessons)
  added = "Added {lessons.size.with_noun("lesson", "lessons")} from “{Files.name(file)}”."
  if unread_count == 0 {
    toasts.show("{added} None was left out.", kind: :success)
  } else {
    unread = unread_count.with_noun("lesson", "lessons")
    toasts.show("{added} {unread} couldn’t be read.", kind: :warning, duration: 0s)
  }
}
