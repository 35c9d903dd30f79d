import test_tabs { wait }
import ../rules/helpers { want }
import ../visits { FakeSpeech, open_with }

test "each line is read once, in its language"
    with test_tabs, Speech = FakeSpeech { has_arabic: true } {
  open_with([:teaching(want)]).click("Play")
  wait(10s)
  expect Speech.say.calls.map(call => "{call.args.language}: {call.args.text}")
    == ["en: Here’s how to say “I want”.", "ar: بدي", "ar: بدي"]
}

test "the Latin letters stand in for a missing Arabic voice"
    with test_tabs, Speech = FakeSpeech { has_arabic: false } {
  open_with([:teaching(want)]).click("Play")
  wait(3.5s)
  expect Speech.say.calls[1].args.text == "biddi"
}

test "pausing or muting stops the voice at once"
    with test_tabs, Speech = FakeSpeech { has_arabic: true } {
  tab = open_with([:teaching(want)])
  tab.click("Play")
  hushes = Speech.hush.calls.size
  tab.click(each("Pause", "Read aloud"))
  wait(10s)
  expect Speech.hush.calls.size == hushes + 1 and Speech.say.calls.size == 1
}
