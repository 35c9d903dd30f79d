import test_tabs { BrowserTab, css }
import ../rules/helpers { coffee, course_with_misses, talk, want, want_coffee }
import ../visits { clip_titles, open_shelf, open_with }

with test_tabs

fn listed(tab: BrowserTab) -> List<Text> { tab.texts(css(".misses h3, .misses li > span")) }

test "missed reviews are listed under their phrases, with windows and causes" {
  tab = open_with([:teaching(want), talk(300), :teaching(coffee)])
  expect tab.texts(css(".misses .badge")) == ["7 reviews"]
  expect listed(tab) == [
    "biddi بدي",
    "Review 1, 0:17–0:25. “Narration” plays right through it.",
    "Review 3, 1:57–3:09. The lesson ends first.",
    "Review 4, 4:21–7:57. The lesson ends first.",
    "gahwe قهوة",
    "Review 1, 1:02–1:10. The lesson ends first.",
    "Review 2, 1:18–1:42. The lesson ends first.",
    "Review 3, 2:06–3:18. The lesson ends first.",
    "Review 4, 4:30–8:06. The lesson ends first.",
  ]

  tab.click("Show me")
  expect tab.value("Playhead") == "17"
}

test "the practice that's offered makes room for the last reviews" {
  tab = open_with([:teaching(want)])
  tab.click("End with 6 min of practice")
  expect listed(tab).is_empty() and tab.is_visible("Every review fits its window.")
}

test "a word that holds a phrase up can be taught first" {
  tab = open_with([:teaching(want), :teaching(want_coffee), :practice(6000)])
  expect listed(tab)[..2]
    == ["biddi gahwe بدي قهوة", "Review 1, 0:26–0:34. “gahwe” hasn’t been taught by then."]
  tab.click(css(".misses li:first-child button"))
  expect clip_titles(tab) == ["Teach biddi", "Teach gahwe", "Teach biddi gahwe", "Practice"]
  expect listed(tab).is_empty()
}

test "recalls that didn't fit are listed by phrase, here and on the script" {
  tab = open_shelf(course_with_misses())
  expect tab.texts(css(".misses .badge")) == ["6 reviews", "4 recalls"]
  no_room = "Recall. There’s no room for it in the warm-up or the quiet."
  expected: List<Text> = [
    "b كلمة", no_room, "a كلمة", no_room,
    "biddi gahwe بدي قهوة", "Recall. “biddi” hasn’t been taught.",
    "gahwe قهوة", no_room,
  ]
  all = listed(tab)
  expect all[all.size - 8..] == expected
  tab.click("Script")
  expect tab.texts(css(".left-out :is(h3, li)")) == expected
}
