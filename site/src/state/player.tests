// When the lesson plays, and what pauses it.
import test_tabs { css, open_tab, wait }
import ../rules/helpers { talk, want }
import ../visits { FakeSpeech, open_with }
import ./speech { Speech }

with test_tabs

test "leaving the timeline pauses it" {
  tab = open_with([talk(600)])
  tab.click("Play")
  tab.click("Script")
  tab.click("Timeline")
  expect tab.is_visible("Play")
}

test "K says nothing on the Script screen, and plays on the timeline"
    with Speech = FakeSpeech { has_arabic: true } {
  tab = open_with([:teaching(want)])
  tab.click("Script")
  tab.press("k")
  wait(3s)
  expect Speech.say.calls.is_empty()
  tab.click("Timeline")
  expect tab.texts(css(".transport time")).join("") == "0:00 / 0:09"
  tab.press("k")
  expect tab.is_visible("Pause") and Speech.say.calls.size == 1
}

test "hiding the tab pauses the lesson, until she presses Play"
    with Speech = FakeSpeech { has_arabic: true } {
  tab = open_tab("/")
  tab.click("Play")
  wait(5s)
  (said, hushes) = (Speech.say.calls.size, Speech.hush.calls.size)
  tab.hide()
  wait(1m)
  expect Speech.say.calls.size == said and Speech.hush.calls.size == hushes + 1
  tab.show()
  wait(5s)
  expect Speech.say.calls.size == said
  expect tab.value("Playhead") == "5" and tab.is_visible("Play")

  tab.click("Play")
  wait(2.5s)
  expect tab.value("Playhead") == "7" and Speech.say.calls.size > said
}

type Move = press_k | leave_tab | listen
type Moves = List<Move> where it.size <= 8

test "the playhead only moves, and lines are only read, between Play and hiding the tab" (
  moves: Moves,
) with Speech = FakeSpeech { has_arabic: true } {
  tab = open_with([:teaching(want), talk(600)])
  var should_play = false
  for move in [Move.press_k] + moves {
    (time, said) = (tab.value("Playhead"), Speech.say.calls.size)
    match move {
      :press_k => tab.press("k")
      :leave_tab => {
        tab.hide()
        wait(4s)
        tab.show()
      }
      :listen => wait(1.5s)
    }

    should_play = match move {
      :press_k => not should_play
      :leave_tab => false
      :listen => should_play
    }

    expect tab.is_visible(if should_play { "Pause" } else { "Play" })
    if not should_play {
      expect tab.value("Playhead") == time and Speech.say.calls.size == said
    }
  }
}
