import ./helpers { coffee, lesson_of, talk, want }
import ./weave { weave }

fn due_at(woven: Timeline, time: Tenths) -> List<(PhraseId, Size, Urgency)> {
  upcoming_at(woven, time).map(it => (it.phrase, it.round, it.urgency))
}

test "a line plays from its start until just before its end" {
  woven = weave(lesson_of([:teaching(want), :practice(100)]))
  expect heard_at(woven, 169)?.line.says == :quiet
  expect heard_at(woven, 170)?.line.says == :prompt(want)
  expect heard_at(woven, 229)?.line.says == :answer(want)
  expect heard_at(woven, 230) is none
}

test "a review is upcoming, then due, then asked, and then gives way to the next" {
  woven = weave(lesson_of([:teaching(want), :teaching(coffee), talk(10)]))
  expect due_at(woven, 89).is_empty()
  expect due_at(woven, 169) == [(want, 0, :later)]
  expect due_at(woven, 170) == [(want, 0, :due)]
  expect due_at(woven, 180) == [(want, 0, :asking), (coffee, 0, :later)]
  expect due_at(woven, 240) == [(coffee, 0, :later), (want, 1, :later)]
}

test "a review that doesn't fit is due until its window closes" {
  woven = weave(lesson_of([:teaching(want), talk(300)]))
  expect due_at(woven, 250) == [(want, 0, :due)]
  expect due_at(woven, 251) == [(want, 1, :later)]
}

test "of two reviews that are due, the one that closes sooner is listed first" {
  // The windows are 0:47 to 1:11, and 0:48 to 0:56.
  woven = weave(lesson_of([:teaching(want), talk(80), talk(80), :teaching(coffee), talk(100)]))
  expect due_at(woven, 490) == [(coffee, 0, :due), (want, 1, :due)]
}
