// A teaching clip takes 9 s, and a review or a recall 6 s.
import ./helpers {
  add_after, course_with_later_word, enter, heard, id_of, just_recalls, one, script_of, sounds, two,
}
import ./sample
import ./shelf { Shelf }
import ./weave { weave }

test "a recall waits for a later lesson's word, for as long as that has a clip here" {
  var shelf = course_with_later_word()
  expect heard(shelf, two)[..2] == ["0:00 Teach shāy", "0:09 Teach ahla"]
  expect just_recalls(heard(shelf, two)) == ["0:33 Recall of ahla w sahla", "1:03 End"]

  first = script_of(shelf, one)
  shelf.change(two, lesson => lesson.remove_clip(lesson.clips[1].id))
  expect just_recalls(heard(shelf, two)) == ["0:00 Recall of ahla w sahla", "0:59 End"]
  expect script_of(shelf, one) == first
}

test "so does a review, whose miss names the word" {
  var shelf = course_with_later_word()
  shelf.change(two, lesson => lesson.insert_clip(0, :teaching(id_of(lesson, "ahla w sahla"))))
  lines = heard(shelf, two)
  expect lines.first_where(line => line.ends_with("of ahla w sahla"))
    == "0:33 Review 2 of ahla w sahla"
  expect lines.last() == "1:15 End"
  expect script_of(shelf, two).contains("Review 1, 0:17–0:25. “ahla” hasn’t been taught by then.")
}

test "a phrase that's entered meanwhile is linked to the later word itself, and stays so" {
  var shelf = course_with_later_word()
  shelf.change(two, lesson => enter(edit lesson, "أهلا وسهلا فيك", "fīk", "welcome to you"))
  shelf.change(two, lesson => lesson.remove_clip(lesson.clips[1].id))
  lesson = shelf.open(two)
  expect sounds(lesson, lesson.phrase(id_of(lesson, "fīk")).builds_on) == ["ahla", "ahla w sahla"]
}

test "deleting a word where it was entered doesn't move a lesson that teaches it again" {
  var shelf = Shelf(sample.coffee_lesson())
  _ = add_after(edit shelf, one, "Two")
  shelf.change(two, lesson => {
    lesson.insert_clip(0, :teaching(id_of(lesson, "gahwe")))
    lesson.insert_clip(1, :practice(600))
  })

  lesson = shelf.open(two)
  timeline = weave(lesson)
  expect timeline.tracks[id_of(lesson, "gahwe")].taught.start == 314
  expect timeline.recalled[id_of(lesson, "biddi gahwe law samaht")].start == 540
  expect timeline.recalled[id_of(lesson, "biddi gahwe")].start == 640

  before = script_of(shelf, two)
  shelf.change(one, first => first.remove_phrase(id_of(first, "gahwe")))
  expect script_of(shelf, two) == before
}
