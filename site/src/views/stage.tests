import test_tabs { BrowserTab, css, wait }
import ../rules/helpers { chat, coffee, course, talk, want }
import ../visits { open_shelf, open_with, pick_for_clip }

with test_tabs

fn shown(tab: BrowserTab) -> List<Text> { tab.texts(css(".stage p")) }

fn time_shown(tab: BrowserTab) -> Text { tab.texts(css(".transport time")).join("") }

test "playing goes through a prompt, its silence and its answer" {
  tab = open_with([:teaching(want), :practice(100)])
  tab.click("Play")
  expect shown(tab) == ["Narrator · Teach biddi", "Here’s how to say “I want”."]
  wait(17.5s)
  expect shown(tab) == ["Narrator · Review 1 of biddi", "How do you say “I want”?"]
  wait(2s)
  expect shown(tab) == ["Silence · Review 1 of biddi", "The student answers.", "“I want”"]
  expect tab.texts(css(".progress .current")) == ["Silence"]
  wait(3s)
  expect shown(tab) == ["Teacher · Review 1 of biddi", "بدي", "biddi · I want"]
  expect time_shown(tab) == "0:22 / 0:23"
}

test "it stops at the end, and Play then starts over" {
  tab = open_with([talk(30)])
  tab.click("Play")
  wait(9s)
  expect shown(tab) == ["That’s the end of the lesson."]
  tab.click("Play")
  wait(1.5s)
  tab.click("Pause")
  wait(9s)
  expect time_shown(tab) == "0:01 / 0:03"
}

test "the buttons step from line to line" {
  tab = open_with([chat([want, coffee])])
  tab.click("Previous line")
  tab.click("Next line")
  tab.click("Next line")
  expect shown(tab) == ["Speaker B · Dialogue", "قهوة", "gahwe · coffee"]
  tab.click("Previous line")
  expect shown(tab) == ["Speaker A · Dialogue", "بدي", "biddi · I want"]
}

test "it plays on from wherever it's moved to" {
  tab = open_with([talk(300), talk(300)])
  tab.click("Play")
  wait(2s)
  tab.click("Next line")
  wait(2.5s)
  expect time_shown(tab) == "0:32 / 1:00"
  tab.click("Previous line")
  expect time_shown(tab) == "0:00 / 1:00"
}

test "removing the clip that's playing ends the lesson cleanly" {
  tab = open_with([talk(300)])
  tab.click("Play")
  wait(5s)
  pick_for_clip(tab, "Narration at 0:00", "Remove")
  wait(1s)
  expect shown(tab) == ["There’s nothing to hear yet."] and tab.is_disabled("Play")
}

test "the list beside it says what's due" {
  tab = open_with([:teaching(want), :teaching(coffee), talk(200)])
  tab.type("Playhead", "10")
  expect tab.texts(css(".due li > *")) == ["biddi", "due at 0:17"]
  tab.type("Playhead", "17")
  expect tab.texts(css(".due li > *")) == ["biddi", "due now, asked at 0:18"]
  tab.type("Playhead", "18")
  expect tab.texts(css(".due li > *")) == ["biddi", "asking now", "gahwe", "due at 0:26"]
}

test "it warns of a review that won't fit" {
  tab = open_with([:teaching(want), talk(300)])
  tab.type("Playhead", "10")
  expect tab.texts(css(".due small")) == ["due at 0:17, won’t fit"]
  tab.type("Playhead", "20")
  expect tab.texts(css(".due small")) == ["due now, won’t fit"]
}

test "dragging along the chart moves the playhead, until the button is let go" {
  tab = open_with([talk(1000)])
  cloth = tab.bounding_box(css("#cloth"))
  tab.point_at(css("#cloth"), cloth.width * 0.255, 5.0)
  tab.pointer_down()
  expect time_shown(tab) == "0:25 / 1:40"
  tab.point_at(css("#cloth"), cloth.width * 0.705, 5.0)
  tab.pointer_up()
  tab.point_at(css("#cloth"), 10.0, 5.0)
  expect time_shown(tab) == "1:10 / 1:40"
  expect (tab.bounding_box(css(".playhead")).x - cloth.x - cloth.width * 0.705).abs() < 3.0
}

test "the bars fill as a review plays" {
  tab = open_with([:teaching(want), :practice(100)])
  tab.type("Playhead", "20")
  (bars, fills) = (tab.bounding_boxes(css(".bar")), tab.bounding_boxes(css(".bar span")))
  expect [0, 1, 2].map(at => (100.0 * fills[at].width / bars[at].width).round())
    == [100.0, 33.0, 0.0]
}

test "the list of clips marks the one that's playing" {
  tab = open_with([:teaching(want), :teaching(coffee), talk(10)])
  tab.type("Playhead", "9")
  expect tab.texts(css(".playing strong")) == ["Teach gahwe"]
}

test "an empty lesson offers to teach a first phrase" {
  tab = open_with([])
  tab.click("Teach a first phrase")
  tab.type("Arabic", "شاي")
  tab.type("English", "tea")
  tab.press("enter")
  expect shown(tab) == ["Narrator · Teach شاي", "Here’s how to say “tea”."]
}

test "the playhead shows a recall as one, and lists those to come" {
  tab = open_shelf(course())
  tab.type("Playhead", "6")
  expect shown(tab) == ["Narrator · Recall of gahwe", "How do you say “coffee”?"]
  expect tab.texts(css(".due :is(bdi, small)"))
    == ["gahwe", "recalling now", "biddi", "recall at 0:12"]
  tab.type("Playhead", "18")
  expect tab.is_visible("Nothing is waiting for a review.")
}
