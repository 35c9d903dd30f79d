import ./helpers { chat, coffee, contents, lesson_of, talk, want, want_coffee }
import ./phrases { words_in }

test "a phrase has the words that its own parts build on" {
  var lesson = lesson_of([])
  polite =
    lesson.add_phrase(helpers.phrase("بدي قهوة لو سمحت", "", "Coffee, please", [want_coffee]))
  expect words_in(lesson.phrases, polite) == [polite, want_coffee, want, coffee]
  expect words_in(lesson.phrases, coffee) == [coffee]
}

test "two phrases that build on each other each need both" {
  var lesson = lesson_of([])
  lesson.change_phrase(want, helpers.phrase("بدي", "biddi", "I want", [want_coffee]))
  expect words_in(lesson.phrases, want) == [want, want_coffee, coffee]
}

test "deleting a phrase takes it out of clips and other phrases" {
  var lesson = lesson_of([:teaching(want), :teaching(coffee), chat([want, coffee]), chat([coffee])])
  lesson.remove_phrase(coffee)
  expect lesson.phrases.keys() == [want, want_coffee]
  expect lesson.phrase(want_coffee).builds_on == [want]
  expect contents(lesson) == [:teaching(want), chat([want])]
}

test "a phrase still waits for its words once the part that had them is deleted" {
  var lesson = lesson_of([])
  polite =
    lesson.add_phrase(helpers.phrase("بدي قهوة لو سمحت", "", "Coffee, please", [want_coffee, want]))
  lesson.remove_phrase(want_coffee)
  expect lesson.phrase(polite).builds_on == [want, coffee]
}

test "a phrase takes over the link that its part drops, and no other" {
  var lesson = lesson_of([])
  polite =
    lesson.add_phrase(helpers.phrase("بدي قهوة لو سمحت", "", "Coffee, please", [want_coffee]))
  lesson.change_phrase(want_coffee, helpers.phrase("بدي شاي", "", "I want tea", [want]))
  expect lesson.phrase(want_coffee).builds_on == [want]
  expect lesson.phrase(polite).builds_on == [want_coffee, coffee]
  expect lesson.phrase(want).builds_on.is_empty()
}

test "a phrase is taught once, and only if it exists" {
  expect contents(lesson_of([:teaching(want), :teaching(want), :teaching(99)])) == [:teaching(want)]
}

test "a clip can't be changed to teach a phrase for a second time" {
  var lesson = lesson_of([:teaching(want), talk(10)])
  lesson.change_clip(5, :teaching(want))
  expect contents(lesson) == [:teaching(want), talk(10)]
  lesson.change_clip(5, :teaching(coffee))
  expect contents(lesson) == [:teaching(want), :teaching(coffee)]
}

test "clips can be moved, changed and removed" {
  var lesson = lesson_of([talk(1), talk(2), talk(3)])
  lesson.move_clip(4, 1)
  expect contents(lesson) == [talk(2), talk(1), talk(3)]
  lesson.move_clip(5, 99)
  lesson.change_clip(6, talk(7))
  lesson.remove_clip(4)
  expect contents(lesson) == [talk(7), talk(2)]
}

test "deleting a phrase leaves a dialogue that had no lines, as one from a file may" {
  var lesson = lesson_of([chat([])])
  lesson.remove_phrase(coffee)
  expect contents(lesson) == [chat([])]
}
