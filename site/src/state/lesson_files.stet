// Lessons as files, to keep safe or to pass to another teacher.
import browser
import json { Json }
import widgets/toasts
import ../rules/lesson { Lesson }
import ./studio

// The long name keeps any other JSON that has a title from passing for an empty lesson.
data LessonFile { listen_and_repeat_lesson: Lesson }
LessonFile is Json { is_saved = true }

pub fn download(saved: Lesson) {
  text = json.encode(LessonFile { listen_and_repeat_lesson: saved })
  Files.download(File([text], "{saved.title}.lesson.json"))
}

pub action open(file: File) {
  queue if running

  text = await Files.read_text(file) else ""
  if json.try_decode<LessonFile>(text) is some(found) and found.listen_and_repeat_lesson.has_ids_to_spare() {
    studio.add_lesson(found.listen_and_repeat_lesson)
  } else {
    toasts.show("“{Files.name(file)}” isn’t a lesson that this page can read.", kind: :error)
  }
}
