import test_tabs { css, open_tab, wait }
import ../rules/helpers { talk, want }
import ../visits { FakeSpeech, open_with }

test "each line is read once, in its language"
    with test_tabs, Speech = FakeSpeech { has_arabic: true } {
  open_with([:teaching(want)]).click("Play")
  wait(10s)
  expect Speech.say.calls.map(call => "{call.args.language}: {call.args.text}")
    == ["en: Here’s how to say “I want”.", "ar: بدي", "ar: بدي"]
}

test "the Latin letters stand in for a missing Arabic voice"
    with test_tabs, Speech = FakeSpeech { has_arabic: false } {
  open_with([:teaching(want)]).click("Play")
  wait(3.5s)
  expect Speech.say.calls[1].args.text == "biddi"
}

test "pausing or muting stops the voice at once"
    with test_tabs, Speech = FakeSpeech { has_arabic: true } {
  tab = open_with([:teaching(want)])
  tab.click("Play")
  hushes = Speech.hush.calls.size
  tab.click(each("Pause", "Read aloud"))
  wait(10s)
  expect Speech.hush.calls.size == hushes + 1 and Speech.say.calls.size == 1
}

test "K says nothing on the Script screen, and plays on the timeline"
    with test_tabs, Speech = FakeSpeech { has_arabic: true } {
  tab = open_with([:teaching(want)])
  tab.click("Script")
  tab.press("k")
  wait(3s)
  expect Speech.say.calls.is_empty()
  tab.click("Timeline")
  expect tab.texts(css(".transport time")).join("") == "0:00 / 0:09"
  tab.press("k")
  expect tab.is_visible("Pause") and Speech.say.calls.size == 1
}

test "hiding the tab pauses the lesson, until she presses Play"
    with test_tabs, Speech = FakeSpeech { has_arabic: true } {
  tab = open_tab("/")
  tab.click("Play")
  wait(5s)
  (said, hushes) = (Speech.say.calls.size, Speech.hush.calls.size)
  tab.hide()
  wait(1m)
  expect Speech.say.calls.size == said and Speech.hush.calls.size == hushes + 1
  tab.show()
  wait(5s)
  expect Speech.say.calls.size == said
  expect tab.value("Playhead") == "5" and tab.is_visible("Play")

  tab.click("Play")
  wait(2.5s)
  expect tab.value("Playhead") == "7" and Speech.say.calls.size > said
}

type Move = press_k | leave_tab | listen
type Moves = List<Move> where it.size <= 8

test "the playhead only moves, and lines are only read, between Play and hiding the tab" (
  moves: Moves,
) with test_tabs, Speech = FakeSpeech { has_arabic: true } {
  tab = open_with([:teaching(want), talk(600)])
  var is_playing = false
  for move in [Move.press_k] + moves {
    (time, said) = (tab.value("Playhead"), Speech.say.calls.size)
    match move {
      :press_k => tab.press("k")
      :leave_tab => {
        tab.hide()
        wait(4s)
        tab.show()
      }
      :listen => wait(1.5s)
    }

    is_playing = match move {
      :press_k => not is_playing
      :leave_tab => false
      :listen => is_playing
    }

    expect tab.is_visible(if is_playing { "Pause" } else { "Play" })
    if not is_playing {
      expect tab.value("Playhead") == time and Speech.say.calls.size == said
    }
  }
}
