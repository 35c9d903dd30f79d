import ./borrowing { without_unused }
import ./helpers { chat, coffee, lesson_of, want }

test "a saved lesson reads back, unless it names a phrase that it lacks" {
  lesson = lesson_of([:teaching(want), chat([want, coffee]), :practice(600)])
  text = json.encode(without_unused(lesson))
  expect Lesson.alone(json.decode<SavedLesson>(text)) == lesson
  expect json.try_decode<SavedLesson>(text.replace(`"teaching":1`, `"teaching":9`)) is none
}

// Each of these breaks just one of the rules that are checked as a lesson is read.
table Fault         | from: Str           | to: Str {
  missing_word      | `"builds_on":[1,2]` | `"builds_on":[1,9]`
  missing_line      | `"phrase":2`        | `"phrase":9`
  phrase_id_too_big | `[3,{"arabic"`      | `[7,{"arabic"`
  clip_id_too_big   | `"id":6`            | `"id":7`
  shared_clip_id    | `"id":6`            | `"id":4`
  taught_twice      | `"teaching":2`      | `"teaching":1`
}

test "a lesson with a fault is refused, and only one that teaches twice can be mended" {
  fault = each(Fault.all)
  lesson = lesson_of([:teaching(want), :teaching(coffee), chat([want, coffee])])
  text = json.encode(without_unused(lesson)).replace(fault.from, fault.to)
  expect json.try_decode<SavedLesson>(text) is none
  expect (json.try_decode<UnmendedLesson>(text) is not none) == (fault == :taught_twice)
}
