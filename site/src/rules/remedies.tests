import ./helpers { coffee, contents, lesson_of, talk, want, want_coffee }
import ./weave { weave }

test "a new clip goes before a farewell, but after a welcome" {
  expect end_position(lesson_of([])) == 0
  expect end_position(lesson_of([talk(10)])) == 1
  expect end_position(lesson_of([talk(10), :teaching(want)])) == 2
  expect end_position(lesson_of([:teaching(want), talk(10)])) == 1
}

test "teaching a word first moves its clip, or makes one" {
  var made = lesson_of([talk(10), :teaching(want_coffee), :teaching(want)])
  teach_first(edit made, want, want_coffee)
  teach_first(edit made, coffee, want_coffee)
  teach_first(edit made, want, want_coffee)
  expect contents(made) == [talk(10), :teaching(want), :teaching(coffee), :teaching(want_coffee)]
}

test "the practice that's offered is just long enough" {
  // Practice begins at 0:12, and the last window opens at 5:47.
  var made = lesson_of([:teaching(want), :practice(600), talk(10)])
  expect practice_needed(made, weave(made)) == 3600
  end_with_practice(edit made, 3600)
  expect contents(made) == [:teaching(want), :practice(3600), talk(10)]
  expect practice_needed(made, weave(made)) is none
}
