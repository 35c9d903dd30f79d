// When earlier lessons' phrases come back. A teaching clip takes 9 s, and a review or a recall 6 s.
import ./helpers {
  add_after, course, course_with_tea, heard, id_of, just_recalls, one, script_of, sounds, talk, two,
  want, without_clips,
}
import ./phrases { Phrase }
import ./shelf { Shelf }
import ./weave { weave }

fn recalled(shelf: Shelf, id: Int) -> List<Text> {
  lesson = shelf.open(id)
  sounds(lesson, weave(lesson).recalled.keys())
}

fn set_warm_up(edit shelf: Shelf, seconds: Int) {
  shelf.change(two, lesson => lesson.pace.warm_up_seconds = seconds)
}

test "an empty lesson is just its recalls, which come 1, 3, 7 and 15 lessons on" {
  var shelf = course()
  expect heard(shelf, two)
    == ["0:00 Recall of biddi gahwe", "0:06 Recall of gahwe", "0:12 Recall of biddi", "0:18 End"]

  for previous in 2..=16 { _ = add_after(edit shelf, previous, "Next") }
  expect shelf.lessons.size == 17
  expect shelf.lessons.keys().filter(id => not recalled(shelf, id).is_empty()) == [2, 4, 8, 16]
  expect shelf.lessons.keys().all(id => not shelf.can_follow(one, id))
}

test "the clips and reviews come after the warm-up" {
  expect heard(course_with_tea(), two) == [
    "0:00 Recall of biddi gahwe",
    "0:06 Recall of gahwe",
    "0:12 Recall of biddi",
    "0:18 Teach shāy",
    "0:27 Teach biddi shāy",
    "0:36 Review 1 of shāy",
    "0:42 Practice",
    "0:45 Review 1 of biddi shāy",
    "1:06 Review 2 of shāy",
    "1:15 Review 2 of biddi shāy",
    "1:21 End",
  ]

  expect script_of(course_with_tea(), one) == script_of(course(), one)
}

test "what doesn't fit the warm-up goes in the quiet, or is listed" {
  var shelf = course_with_tea()
  set_warm_up(edit shelf, 10)
  expect just_recalls(heard(shelf, two))
    == ["0:00 Recall of biddi gahwe", "0:39 Recall of gahwe", "0:45 Recall of biddi", "1:09 End"]

  set_warm_up(edit shelf, 0)
  expect just_recalls(heard(shelf, two))
    == ["0:33 Recall of biddi gahwe", "0:39 Recall of gahwe", "1:03 End", "No room for biddi"]

  three = add_after(edit shelf, two, "Three")
  four = add_after(edit shelf, three, "Four")
  expect recalled(shelf, four) == ["biddi gahwe", "gahwe", "biddi"]
}

test "a recall that fills its room exactly fits, and a shorter one may pass a longer" {
  var shelf = course()
  set_warm_up(edit shelf, 10)
  shelf.change(one, lesson => {
    lesson.change_phrase(want, Phrase {
      ..lesson.phrase(want),
      arabic_length: 2,
      meaning_length: each(6, 7),
    })
  })

  fits = shelf.lesson(one).phrases[want].meaning_length == 6
  expect recalled(shelf, two) == if fits { ["biddi gahwe", "biddi"] } else { ["biddi gahwe"] }
}

test "a recall waits for a word that no lesson teaches" {
  var shelf = course_with_tea()
  shelf.change(one, lesson => lesson.remove_clip(lesson.clips[0].id))
  expect without_clips(heard(shelf, two)) == [
    "0:00 Recall of gahwe",
    "0:24 Review 1 of shāy",
    "0:54 Review 2 of shāy",
    "1:00 End",
    "biddi gahwe needs biddi",
  ]
}

test "a phrase that's taught again is new, and its recalls are counted from there" {
  var shelf = course_with_tea()
  shelf.change(two, lesson => lesson.insert_clip(0, :teaching(id_of(lesson, "gahwe"))))
  lines = heard(shelf, two)
  expect lines.filter(line => line.ends_with("of gahwe") or line.ends_with("Teach gahwe"))
    == ["0:06 Teach gahwe", "0:24 Review 1 of gahwe", "0:54 Review 2 of gahwe"]
  expect just_recalls(lines) == ["0:00 Recall of biddi", "1:00 Recall of biddi gahwe", "1:24 End"]

  three = add_after(edit shelf, two, "Three")
  four = add_after(edit shelf, three, "Four")
  expect recalled(shelf, three) == ["biddi shāy", "shāy", "gahwe"]
  expect recalled(shelf, four) == ["biddi gahwe", "biddi"]
}

test "a word that's taught too late for any room isn't blamed" {
  var shelf = course()
  shelf.change(two, lesson => {
    lesson.insert_clip(0, talk(10))
    lesson.insert_clip(1, :teaching(id_of(lesson, "gahwe")))
  })

  expect heard(shelf, two).last() == "No room for biddi gahwe"
}

test "a phrase that's kept from a deleted lesson is untaught until it's taught here" {
  var shelf = course_with_tea()
  shelf.remove(one)
  kept = shelf.open(two)
  expect kept.follows is none
    and sounds(kept, kept.own_ids()).sorted() == ["biddi", "biddi shāy", "shāy"]
  expect without_clips(heard(shelf, two))
    == ["0:18 Review 1 of shāy", "0:48 Review 2 of shāy", "0:54 End"]

  shelf.change(two, lesson => lesson.insert_clip(0, :teaching(id_of(lesson, "biddi"))))
  expect heard(shelf, two).filter(line => line.ends_with("of biddi shāy"))
    == ["0:42 Review 1 of biddi shāy", "1:12 Review 2 of biddi shāy"]
}
