import ./helpers {
  add_after, chat, coffee, contents, course, course_with_tea, enter, id_of, one, sounds, two, want,
  want_coffee,
}
import ./phrase_drafts { PhraseDraft }
import ./phrases { Phrase }

fn own(shelf: Shelf, id: LessonId) -> List<Text> {
  lesson = shelf.open(id)
  sounds(lesson, lesson.own_ids()).sorted()
}

fn links(shelf: Shelf, id: LessonId, sound: Str) -> List<Text> {
  lesson = shelf.open(id)
  sounds(lesson, lesson.phrase(id_of(lesson, sound)).builds_on).sorted()
}

fn speak(edit shelf: Shelf, id: LessonId, sound: Str) {
  shelf.change(id, lesson => lesson.insert_clip(0, chat([id_of(lesson, sound)])))
}

fn reword(edit shelf: Shelf, id: LessonId, sound: Str, meaning: Str) {
  shelf.change(id, lesson => {
    _ = PhraseDraft { ..PhraseDraft.of(lesson, id_of(lesson, sound)), meaning }.save(edit lesson)
  })
}

fn meaning(shelf: Shelf, id: LessonId, sound: Str) -> Text {
  lesson = shelf.open(id)
  lesson.phrase(id_of(lesson, sound)).meaning
}

test "an earlier phrase is found in Arabic, and only those that are used are saved" {
  shelf = course_with_tea()
  expect links(shelf, two, "biddi shāy") == ["biddi", "shāy"]
  expect shelf.open(two).phrases.size == 5 and shelf.lesson(two).phrases.size == 3
  expect shelf.lesson(one) == course().lesson(one)
}

test "a new word isn't linked to an earlier lesson's phrase that has it" {
  var shelf = course()
  shelf.change(one, lesson => enter(edit lesson, "بدي شاي", "biddi shāy", "I want tea"))
  expect PhraseDraft { arabic: "شاي" }.own_wholes(shelf.open(two)).is_empty()
}

test "a correction shows in later lessons, and is what they keep" {
  var shelf = course_with_tea()
  reword(edit shelf, one, "biddi", "I’d like")
  expect meaning(shelf, two, "biddi") == "I’d like"
  shelf.remove(one)
  expect meaning(shelf, two, "biddi") == "I’d like"
}

test "a later phrase takes over the link that its earlier part drops" {
  var shelf = course()
  shelf.change(two, lesson => enter(edit lesson, "بدي قهوة سادة", "sāda", "Plain coffee"))
  shelf.change(one, lesson => {
    lesson.change_phrase(want_coffee, Phrase { ..lesson.phrase(want_coffee), builds_on: [want] })
  })

  expect links(shelf, two, "sāda") == ["biddi gahwe", "gahwe"]
}

test "the first lesson that uses a deleted phrase keeps it, and the next has it from there" {
  var shelf = course()
  three = add_after(edit shelf, two, "Three")
  four = add_after(edit shelf, three, "Four")
  beside = add_after(edit shelf, two, "Beside")
  for id in [three, four, beside] { speak(edit shelf, id, "biddi gahwe") }
  before = contents(shelf.open(four))
  shelf.change(one, lesson => lesson.remove_phrase(want_coffee))
  expect [two, three, four, beside].map(id => own(shelf, id).size) == [0, 1, 0, 1]
  expect links(shelf, four, "biddi gahwe") == ["biddi", "gahwe"]
  expect contents(shelf.open(four)) == before

  reword(edit shelf, three, "biddi gahwe", "Coffee!")
  expect [four, beside].map(id => meaning(shelf, id, "biddi gahwe")) == ["Coffee!", "I want coffee"]
}

test "a deleted word isn't kept just because an earlier phrase had it" {
  var shelf = course()
  speak(edit shelf, two, "biddi gahwe")
  shelf.change(one, lesson => lesson.remove_phrase(coffee))
  expect own(shelf, two).is_empty() and links(shelf, two, "biddi gahwe") == ["biddi"]
}

test "when a lesson stops being an earlier one, what's used of it is kept with its words" {
  var shelf = course_with_tea()
  three = add_after(edit shelf, two, "Three")
  speak(edit shelf, three, "biddi gahwe")
  if each(true, false) {
    shelf.remove(one)
  } else {
    shelf.change(two, lesson => lesson.follows = none)
  }

  expect own(shelf, two) == ["biddi", "biddi shāy", "shāy"]
  expect own(shelf, three) == ["biddi gahwe", "gahwe"]
  expect links(shelf, three, "biddi gahwe") == ["biddi", "gahwe"]
}

test "a phrase that was kept stays apart if its lesson is followed again" {
  var shelf = course_with_tea()
  shelf.change(two, lesson => lesson.follows = none)
  reword(edit shelf, two, "biddi", "I need")
  shelf.change(two, lesson => lesson.follows = one)
  expect shelf.open(two).phrases.values().filter(it => it.sound == "biddi").map(it => it.meaning)
    == ["I need", "I want"]
}

test "a form's words stay the same while another tab changes the earlier lessons" {
  var shelf = course()
  draft = PhraseDraft {
    arabic: "قهاوي",
    sound: "gahāwi",
    meaning: "coffees",
    picked: [id_of(shelf.open(two), "gahwe")],
  }

  shelf.change(one, lesson => lesson.remove_phrase(want))
  shelf.change(two, lesson => enter(edit lesson, "شاي", "shāy", "tea"))
  shelf.change(two, lesson => _ = draft.save(edit lesson))
  expect links(shelf, two, "gahāwi") == ["gahwe"]
}

test "a form for a kept phrase saves a new one, if that has gone back to its own lesson" {
  var shelf = course_with_tea()
  before = shelf.with_later(one)
  shelf.change(one, lesson => lesson.remove_phrase(want))
  opened = shelf.open(two)
  draft = PhraseDraft { ..PhraseDraft.of(opened, id_of(opened, "biddi")), sound: "baddi" }
  shelf.put_all(one, before)
  shelf.change(two, lesson => _ = draft.save(edit lesson))
  expect own(shelf, two) == ["baddi", "biddi shāy", "shāy"]
  expect shelf.lesson(one).phrases[want].sound == "biddi"

  // It's linked wherever it's found, as any new word is.
  expect links(shelf, two, "biddi shāy") == ["baddi", "biddi", "shāy"]
}

test "a lesson can use earlier phrases whatever its ids are" {
  next_id = each(Int.max_value(), Int.min_value(), 0)
  saved = json.encode(course()).replace(`"next_id":1}`, `"next_id":` + "{next_id}}")
  var shelf = json.decode<Shelf>(saved)
  shelf.change(one, lesson => enter(edit lesson, "شاي", "shāy", "tea"))
  expect shelf.open(two).phrases.size == 4
  if next_id == Int.max_value() { return }
  speak(edit shelf, two, "shāy")
  expect json.decode<Shelf>(json.encode(shelf)).lesson(two).phrases.size == 1
}
