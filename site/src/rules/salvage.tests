import ./helpers { chat, coffee, contents, lesson_of, talk, want }
import ./shelf { Shelf }

// What's wrong with a lesson, as a change to its text.
table Harm       | from: Str             | to: Str {
  out_of_range   | `"growth":30`         | `"growth":24`
  wrong_type     | `"rounds":4`          | `"rounds":"four"`
  missing_field  | `"meaning":"coffee",` | ""
  repeated_field | `"rounds":4`          | `"rounds":4,"rounds":4`
  missing_phrase | `"teaching":1`        | `"teaching":9`
  taught_twice   | `"teaching":2`        | `"teaching":1`
  no_ids_left    | `"next_id":8`         | `"next_id":9223372036854775807`
  not_a_value    | `"growth":30`         | `"growth":3o`
  lost_quote     | `"biddi"`             | `"biddi`
  lost_start     | `{"title":"`          | `{title":"`
  lost_end       | `"next_id":8}`        | `"next_id:8}`
  lost_bracket   | `"clips":[`           | `"clips":`
}

// These look like the text around a lesson.
table Title | text: Str {
  plain     | "قهوة"
  opening   | `{"title":`
  closing   | `"next_id":1}]]`
  escaped   | "\\\"\n"
}

fn titled(title: Str) -> Lesson {
  var made = lesson_of([:teaching(want), talk(10), :teaching(coffee), chat([want])])
  made.title = title
  made
}

fn saved(lessons: [Lesson]) -> Text {
  var all = Shelf(lessons[0])
  for lesson in lessons[1..] { _ = all.add(lesson) }
  json.encode(all)
}

type Shelved = List<(Title, Harm?)> where 1 <= it.size <= 5

test "each unharmed lesson comes back as it was, and each harmed one is counted" (
  shelved: Shelved,
) {
  lessons = List.filled_by(shelved.size, at => titled("{at} {shelved[at].0.text}"))
  var text = saved(lessons), unharmed = List<Lesson>()
  for at, lesson in lessons {
    whole = json.encode(lesson)
    match shelved[at].1 {
      some(harm) => text = text.replace(whole, whole.replace(harm.from, harm.to))
      none => unharmed.push(lesson)
    }
  }

  expect salvage(text) == Salvage { lessons: unharmed, unread_count: lessons.size - unharmed.size }
}

test "wherever a text is cut short, just the lessons before the cut come back" {
  lessons = [titled("One"), titled("Two")]
  text = saved(lessons)
  for size in 0..=text.size {
    left = text.first_bytes(size)
    expect salvage(left).lessons == lessons.filter(lesson => left.contains(json.encode(lesson)))
  }
}

test "every lesson comes back if the harm is outside them, or the text has been laid out" {
  lessons = [titled("One"), titled("Two")]
  text = each(
    saved(lessons).replace(`"next_id":3}`, `"next_id":0}`),
    saved(lessons).replace(`"last_opened":1`, `"last_opened":null`),
    saved(lessons).replace(`[2,{"title"`, `["two",{"title"`),
    json.pretty(saved(lessons)),
  )

  expect salvage(text) == Salvage { lessons, unread_count: 0 }
}

test "a lesson in the first layout that teaches a phrase twice loses only its later clip" {
  text =
    saved([titled("Old")]).replace(`"stet_version":2,`, "").replace(`"teaching":2`, `"teaching":1`)
  expect salvage(text).lessons.map(contents) == [[:teaching(want), talk(10), chat([want])]]
}

test "nothing comes out of a lesson's own file, or of other JSON" {
  file = `{"listen_and_repeat_lesson":` + json.encode(titled("One"))
  text = each(file, file + "}", "", "[]", `{"lessons":7}`, `{"lessons":[{"title":"Algebra"}]}`)
  expect salvage(text).lessons.is_empty()
}
