import ./borrowing { without_unused }
import ./helpers {
  add_after, chat, coffee, contents, course_with_tea, id_of, lesson_of, script_of, talk, two, want,
}
import ./lesson { Lesson, LessonId }
import ./shelf { Shelf }

// What's wrong with a lesson, as a change to its text.
table Harm       | from: Str             | to: Str {
  out_of_range   | `"growth":30`         | `"growth":24`
  wrong_type     | `"rounds":4`          | `"rounds":"four"`
  missing_field  | `"meaning":"coffee",` | ""
  repeated_field | `"rounds":4`          | `"rounds":4,"rounds":4`
  missing_phrase | `"teaching":1`        | `"teaching":9`
  taught_twice   | `"teaching":2`        | `"teaching":1`
  no_ids_left    | `"next_id":8`         | `"next_id":9223372036854775807`
  not_a_value    | `"growth":30`         | `"growth":3o`
  lost_quote     | `"biddi"`             | `"biddi`
  lost_start     | `{"title":"`          | `{title":"`
  lost_end       | `"next_id":8}`        | `"next_id:8}`
  lost_bracket   | `"clips":[`           | `"clips":`
}

// These look like the text around a lesson.
table Title | text: Str {
  plain     | "قهوة"
  opening   | `{"title":`
  closing   | `"next_id":1}]]`
  escaped   | "\\\"\n"
}

fn titled(title: Str) -> SavedLesson {
  var made = lesson_of([:teaching(want), talk(10), :teaching(coffee), chat([want])])
  made.title = title
  without_unused(made)
}

fn saved(lessons: [SavedLesson]) -> Text {
  var all = Shelf(Lesson.alone(lessons[0]))
  for lesson in lessons[1..] { _ = all.add(lesson) }
  json.encode(all)
}

type Shelved = List<(Title, Harm?)> where 1 <= it.size <= 5

test "each unharmed lesson comes back as it was, and each harmed one is counted" (
  shelved: Shelved,
) {
  lessons = List.filled_by(shelved.size, at => titled("{at} {shelved[at].0.text}"))
  var text = saved(lessons), unharmed: Lessons = Map()
  for at, lesson in lessons {
    whole = json.encode(lesson)
    match shelved[at].1 {
      some(harm) => text = text.replace(whole, whole.replace(harm.from, harm.to))
      none => unharmed[at + 1] = lesson
    }
  }

  expect salvage(text) == Salvage { lessons: unharmed, unread_count: lessons.size - unharmed.size }
}

test "wherever a text is cut short, just the lessons before the cut come back" {
  lessons = [titled("One"), titled("Two")]
  text = saved(lessons)
  for size in 0..=text.size {
    left = text.first_bytes(size)
    expect salvage(left).lessons.values()
      == lessons.filter(lesson => left.contains(json.encode(lesson)))
  }
}

test "every lesson comes back if the harm is outside them, or the text has been laid out" {
  lessons = [titled("One"), titled("Two")]
  text = each(
    saved(lessons).replace(`"next_id":3}`, `"next_id":0}`),
    saved(lessons).replace(`"last_opened":1`, `"last_opened":null`),
    saved(lessons).replace(`[2,{"title"`, `["two",{"title"`),
    json.pretty(saved(lessons)),
  )

  expect salvage(text).lessons.values() == lessons and salvage(text).unread_count == 0
}

test "a lesson in the first layout that teaches a phrase twice loses only its later clip" {
  text =
    saved([titled("Old")]).replace(`"stet_version":2,`, "").replace(`"teaching":2`, `"teaching":1`)
  expect salvage(text).lessons.values().map(it => contents(Lesson.alone(it)))
    == [[:teaching(want), talk(10), chat([want])]]
}

test "nothing comes out of a lesson's own file, or of other JSON" {
  file = `{"listen_and_repeat_lesson":` + json.encode(titled("One"))
  text = each(
    file,
    file + "}",
    "",
    "[]",
    `{"lessons":7}`,
    `{"lessons":[{"title":"Algebra"}]}`,
    `{"title":"Shopping","next_id":3}`,
  )
  expect salvage(text).lessons.is_empty()
}

// One, Two, and a Three that speaks a phrase of each.
fn three_lessons() -> Shelf {
  var shelf = course_with_tea()
  three = add_after(edit shelf, two, "Three")
  shelf.change(three, lesson => {
    lesson.insert_clip(0, chat([id_of(lesson, "biddi shāy"), id_of(lesson, "gahwe")]))
  })

  shelf
}

// They're added to a shelf that has lessons with the same ids, and so become 4, 5 and so on.
fn recovered(text: Str) -> Shelf {
  var shelf = three_lessons()
  _ = shelf.add_all(salvage(text).lessons)
  shelf
}

fn follows(shelf: Shelf) -> List<LessonId?> { shelf.lessons.values()[3..].map(it => it.follows) }

fn own(shelf: Shelf, id: LessonId) -> List<Text> {
  shelf.lesson(id).own_ids().map(it => shelf.lesson(id).phrases[it].sound).sorted()
}

test "recovered lessons follow each other as before, with the same scripts" {
  text = json.encode(three_lessons()).replace(`"last_opened":`, each(`"last_opened":-`, "", `"x":`))
  shelf = recovered(text)
  expect follows(shelf) == [none, 4, 5]
  for id in 1..=3 { expect script_of(shelf, id + 3) == script_of(shelf, id) }
}

test "one whose previous lesson can't be read follows none, and keeps what it uses" {
  harm = each(`7`, `One`)
  no_first = recovered(json.encode(three_lessons()).replace(`"One"`, harm))
  expect follows(no_first) == [none, 4]
  expect own(no_first, 4) == ["biddi", "biddi shāy", "shāy"] and own(no_first, 5) == ["gahwe"]

  no_second = recovered(json.encode(three_lessons()).replace(`"Two"`, harm))
  expect follows(no_second) == [none, none]
  expect own(no_second, 5) == ["biddi", "biddi shāy", "gahwe", "shāy"]
  expect no_second.lesson(5).clips == no_second.lesson(3).clips
}

test "a garbled id doesn't make a lesson follow the wrong one, or itself" {
  saved = json.encode(three_lessons())
  expect follows(recovered(saved.replace(`[1,{"title"`, `[2,{"title"`))) == [none, none, none]
  expect follows(recovered(saved.replace(`"title":"One",`, `"title":"One","follows":3,`)))
    == [6, 4, none]
}

// What she gets back, whether the page can still read the text or she has to open its download.
fn got_back(text: Str) -> Salvage {
  shelf = json.try_decode<Shelf>(text) else return salvage(text)
  Salvage { lessons: shelf.lessons, unread_count: 0 }
}

test "wherever a text's start is cut off, the lessons after the cut come back under their own ids" {
  shelf = three_lessons()
  text = json.encode(shelf)
  last = text.find_bytes(`{"title":"Three"`) else panic("it has three lessons")
  for size in 0..=last {
    left = text.bytes[size..].utf8() else continue
    found = got_back(left)
    whole = shelf.lessons.filter((_, lesson) => left.contains(json.encode(lesson)))
    expect found.lessons.values() == whole.values()

    // Once the last lesson's id has gone, there's no other left to follow it.
    if left.contains(`[3,{"title"`) { expect found.lessons.keys() == whole.keys() }

    // A lesson is counted for as long as the end of its entry is left.
    traces = [`],[2,{"title"`, `],[3,{"title"`].count(end => left.contains(end)) + 1
    expect found.unread_count == max(traces - found.lessons.size, 0)
  }
}

table Garbage | text: Str {
  nothing     | ""
  letter      | "X"
  quote       | `"`
  comma       | ","
  zero_byte   | "\u{0}"
}

test "whatever is lost or garbled ahead of the first lesson, they all come back as they were" {
  shelf = three_lessons()
  text = json.encode(shelf)
  first = text.find_bytes(`{"title"`) else panic("it has a lesson")
  garbage = each(Garbage.all).text
  for from in 0..first {
    for to in from + 1..=first {
      expect got_back("{text[..from]}{garbage.repeat(to - from)}{text[to..]}")
        == Salvage { lessons: shelf.lessons, unread_count: 0 }
    }
  }
}

test "wherever a stretch is lost or garbled, each lesson that's whole comes back" (
  start: u16,
  length: u8,
  garbage: Garbage,
) {
  shelf = three_lessons()
  text = json.encode(shelf)
  from = Int(start) * 7919 % text.size
  before = text.first_bytes(from)
  after = text[text.first_bytes(from + length).size..]
  left = "{before}{garbage.text.repeat(length)}{after}"
  for _, lesson in shelf.lessons {
    if left.contains(json.encode(lesson)) { expect salvage(left).lessons.values().has(lesson) }
  }
}

test "a lesson that has lost its id isn't taken for an earlier one that has been cut off" {
  var shelf = three_lessons()
  shelf.change(3, lesson => lesson.follows = 1)
  (_, rest) = json.encode(shelf).cut_text(`],[2,{"title"`)
  expect follows(recovered(`{"title"` + (rest else ""))) == [none, none]
}
