import ./clips { Content }
import ./helpers { coffee, course_with_tea, id_of, lesson_of, one, talk, two, want, want_coffee }
import ./phrases { Phrase }
import ./weave { weave }

fn explained(timeline: Timeline, phrase: PhraseId) -> List<(Size, Obstacle)> {
  track = timeline.tracks.get(phrase) else panic("it's taught")
  listed = by_phrase(timeline)
  rounds = listed.get(phrase) else return []
  rounds.map(round => (round, obstacle(timeline, phrase, track.reviews[round])))
}

test "a phrase whose reviews all fit isn't listed" {
  expect by_phrase(weave(lesson_of([:teaching(want), :practice(6000)]))).is_empty()
}

test "a long clip covers one window, and the lesson ends before others" {
  timeline = weave(lesson_of([:teaching(want), talk(300), talk(10)]))
  story = Clip { id: 5, content: talk(300) }
  expect explained(timeline, want) == [(0, :covered(story)), (2, :lesson_ends), (3, :lesson_ends)]
}

test "a word that's taught late is blamed only for the windows that it missed" {
  contents: List<Content> = [:teaching(want), :teaching(want_coffee), talk(500), :teaching(coffee)]
  expect explained(weave(lesson_of(contents)), want_coffee)
    == [(0, :untaught(coffee)), (1, :untaught(coffee)), (2, :lesson_ends), (3, :lesson_ends)]
}

test "a word that's never taught is blamed for every window" {
  timeline = weave(lesson_of([:teaching(coffee), :teaching(want_coffee)]))
  expect explained(timeline, want_coffee).map(it => it.1) == List.filled(4, Obstacle.untaught(want))
}

test "one long review can crowd out another" {
  var lesson = lesson_of([:teaching(want), :teaching(coffee), :practice(6000)])
  lesson.change_phrase(want, Phrase { ..lesson.phrase(want), arabic_length: 70 })
  expect explained(weave(lesson), coffee) == [(0, :crowded)]
}

test "a word that an earlier lesson teaches isn't waited for, unless it's taught again" {
  var shelf = course_with_tea()
  want_tea = id_of(shelf.open(two), "biddi shāy")
  earlier_want = id_of(shelf.open(two), "biddi")
  expect explained(weave(shelf.open(two)), want_tea) == [(2, :lesson_ends), (3, :lesson_ends)]

  if each(true, false) {
    shelf.change(two, lesson => lesson.insert_clip(3, :teaching(earlier_want)))
  } else {
    shelf.change(one, lesson => lesson.remove_clip(lesson.clips[0].id))
  }

  expect explained(weave(shelf.open(two)), want_tea)[0] == (0, :untaught(earlier_want))
}
