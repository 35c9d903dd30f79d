import json
import test_tabs { BrowserTab, css, open_tab, role, wait }
import ../rules/helpers { coffee, lesson_of, want }
import ../rules/shelf { Shelf }
import ../visits {
  begin_lesson, clip_times, clip_titles, download_script, open_with, pick_for_clip, save_text,
  saved_text, table_row,
}

with test_tabs

fn begin_phrase(tab: BrowserTab, arabic: Str, english: Str) {
  tab.click("Phrases")
  tab.click("Add a phrase")
  tab.type(role(:field, "Arabic"), arabic)
  tab.type("English", english)
}

test "a new phrase finds its words, and goes on the timeline" {
  tab = open_with([:teaching(want)])
  begin_phrase(tab, " بدي شاي ", "I want tea")
  tab.type("In Latin letters (optional)", "biddi shāy")
  tab.type("Seconds in Arabic", "2.5")
  tab.click("Save")
  expect table_row(tab, "I want tea")
    == ["بدي شاي", "biddi shāy", "I want tea", "biddi", "2.5 s", "0:09", "0 of 4"]
}

test "a word can be picked by hand, and a phrase kept off the timeline" {
  tab = open_with([])
  begin_phrase(tab, "قهاوي", "coffees")
  expect tab.has_text(css(".word-picker"), "such as plurals and verbs, must be linked by hand")
  tab.type("Words it builds on", "gah")
  tab.click(role(:option, "gahwe (coffee)"))
  tab.press("tab")
  tab.click("Add a teaching clip to the timeline")
  tab.click("Save")
  expect table_row(tab, "coffees") == ["قهاوي", "coffees", "gahwe", "1.1 s", "Teach"]
}

test "a word that's entered after its phrase is linked to it" {
  tab = open_with([])
  begin_phrase(tab, "بدي شاي", "I want tea")
  tab.click("Save")
  begin_phrase(tab, "شاي", "tea")
  expect tab.is_checked("Make “بدي شاي” build on this")
  tab.click("Save")
  expect table_row(tab, "I want tea")[2] == "biddi + شاي"
}

test "a phrase needs its Arabic, its English and a length that makes sense" {
  tab = open_with([])
  begin_phrase(tab, "شاي", "  ")
  expect tab.is_disabled("Save")
  tab.type("English", "tea")
  tab.type("Seconds in Arabic", each("0", "-1", "601", "soon"))
  tab.click("Save")
  expect tab.is_visible(css("dialog"))
  tab.click("Cancel")
  expect tab.count(css(".headword")) == 3
}

test "a form that was abandoned starts empty the next time" {
  tab = open_with([])
  begin_phrase(tab, "شاي", "tea")
  tab.press("escape")
  tab.click("Add a phrase")
  expect tab.value("English") == ""
}

test "the stopwatch fills in a length" {
  tab = open_with([])
  begin_phrase(tab, "شاي", "tea")
  tab.click(css(".with-length:first-child button"))
  wait(2.38s)
  tab.click("Stop")
  wait(5s)
  expect tab.value("Seconds in Arabic") == "2.3"
  tab.click("Save")
  expect table_row(tab, "tea")[2] == "2.3 s"
}

test "making a phrase longer moves the clips after it" {
  tab = open_with([:teaching(want), :teaching(coffee)])
  tab.click("Phrases")
  tab.click("Edit biddi")
  tab.type("Seconds in English", "4")
  tab.click("Save")
  expect table_row(tab, "coffee")[4] == "0:12"
}

test "a word that she unlinks is pointed out in the table" {
  tab = open_with([])
  tab.click("Phrases")
  tab.click("Edit biddi gahwe")
  tab.click("Remove: gahwe (coffee)")
  tab.click("Save")
  expect tab.texts(css("td .warning")) == ["Has gahwe, but isn’t linked"]
}

test "changing the middle of a phrase doesn't let the whole be asked for too soon" {
  tab = open_tab("/")
  tab.click("Phrases")
  tab.click("Edit biddi gahwe")
  tab.type(role(:field, "Arabic"), "بدي شاي")
  tab.click("Remove: gahwe (coffee)")
  tab.click("Save")
  expect table_row(tab, "I’d like a coffee, please")[3] == "biddi gahwe + law samaht + gahwe"

  tab.click("Timeline")
  tab.press_in(css(".order li:nth-child(4) > button"), "space")
  for _ in 0..7 { tab.press("down") }
  tab.press("space")
  expect clip_titles(tab)[10..] == ["Teach gahwe", "Narration"]

  text = download_script(tab)
  before = text.cut_text("Teach gahwe\n").0
  expect before.contains("Teach biddi gahwe law samaht") and before.contains("How do you say")
  expect not before.contains("How do you say “I’d like a coffee, please”?")
}

test "a form that was open while another tab edited its part still saves the link" {
  tab = open_tab("/")
  other = open_tab("/")
  tab.click("Phrases")
  other.click("Phrases")
  tab.click("Edit biddi gahwe law samaht")
  other.click("Edit biddi gahwe")
  other.click("Remove: gahwe (coffee)")
  other.click("Save")
  tab.click("Save")
  expect table_row(other, "I’d like a coffee, please")[3] == "biddi gahwe + law samaht + gahwe"
}

test "a length that she typed is kept when the text changes, even if it was just what's guessed" {
  tab = open_with([])
  begin_phrase(tab, "بدي شاي", "I want some tea")
  tab.type("Seconds in Arabic", "1.3")
  tab.type("Seconds in English", "2")
  tab.click("Save")
  tab.click("Edit بدي شاي")
  tab.type(role(:field, "Arabic"), "شاي")
  tab.type("English", "tea")
  tab.click("Save")
  tab.click("Edit شاي")
  expect (tab.value("Seconds in Arabic"), tab.value("Seconds in English")) == ("1.3", "2.0")
}

// The page can't find gahwe in its plural, so only her link makes the whole wait for it.
test "a link that a phrase gains in another tab is kept by a form that was already open" {
  tab = open_with([])
  begin_phrase(tab, "قهاوي", "coffees")
  tab.type("Words it builds on", "gah")
  tab.click(role(:option, "gahwe (coffee)"))
  tab.press("tab")
  tab.click("Save")
  begin_phrase(tab, "وين القهاوي", "where are the coffees")
  tab.click("Save")

  tab.click("Edit وين القهاوي")
  other = open_tab("/")
  other.click("Phrases")
  if each(true, false) {
    other.click("Edit قهاوي")
    other.click("Remove: gahwe (coffee)")
    other.click("Save")
  } else {
    other.click("Delete قهاوي")
    other.click("Delete")
  }

  expect table_row(other, "where are the coffees")[2].ends_with("gahwe")
  tab.click("Save")
  expect table_row(other, "where are the coffees")[2].ends_with("gahwe")
}

test "a length that's entered in another tab is kept by a form that was already open" {
  tab = open_with([:teaching(want)])
  other = open_tab("/")
  pick_for_clip(tab, "Teach biddi at 0:00", "Edit…")
  pick_for_clip(other, "Teach biddi at 0:00", "Edit…")
  other.type("Seconds in Arabic", "2.5")
  other.click("Save")
  tab.type("English", "I’d like")
  tab.click("Save")
  tab.click("Phrases")
  expect table_row(tab, "I’d like")[3] == "2.5 s"
}

test "a word is found after any prefix, beside a number, and in pasted text" {
  tab = open_with([])
  begin_phrase(tab, each("كيك بقهوة", "قهوة ٢", "\u{fed7}\u{feec}\u{feee}\u{fe93} سادة"), "it")
  tab.click("Save")
  expect table_row(tab, "it")[2] == "gahwe"
}

test "a phrase waits for a word that it has with an ending, though the word is entered later" {
  tab = open_tab("/")
  begin_lesson(tab, "Endings")
  for (arabic, english) in [
    ("قهوتي سادة", "my coffee is plain"),
    ("بدي", "I want"),
    ("شاي", "tea"),
    ("قهوة", "coffee"),
  ] {
    begin_phrase(tab, arabic, english)
    tab.click("Save")
  }

  expect table_row(tab, "my coffee is plain")[2] == "قهوة"
  tab.click("Timeline")
  expect clip_titles(tab) == ["Teach قهوة", "Teach قهوتي سادة", "Teach بدي", "Teach شاي"]
  expect tab.count(css(`[aria-label^="قهوتي سادة:"][aria-label*="reviewed at"]`)) == 1

  tab.press_in(css(".order li:first-child > button"), "space")
  for _ in 0..3 { tab.press("down") }
  tab.press("space")
  expect clip_titles(tab)[3] == "Teach قهوة"
  expect tab.count(css(`[aria-label="قهوتي سادة: taught at 0:00, never reviewed"]`)) == 1
}

test "a phrase waits for a word that it has after li-, though that drops two of its letters" {
  tab = open_with([])
  begin_lesson(tab, "Thanks")
  for (arabic, english) in [("الحمد لله", "thank God"), ("شاي", "tea"), ("الله", "God")] {
    begin_phrase(tab, arabic, english)
    tab.type("Seconds in Arabic", "1")
    tab.type("Seconds in English", "1")
    expect tab.is_visible("Make “الحمد لله” build on this") == (english == "God")
    tab.click("Save")
  }

  tab.click("Timeline")
  expect clip_titles(tab) == ["Teach الله", "Teach الحمد لله", "Teach شاي"]
  expect clip_times(tab) == ["0:00", "0:09", "0:32"]
  expect tab.count(css(`[aria-label^="الحمد لله: taught at 0:09, reviewed at 0:26"]`)) == 1
}

test "a saved phrase whose word is only now found keeps its links, and the table notes the word" {
  var saved = lesson_of([:teaching(coffee)])
  _ = saved.add_phrase(helpers.phrase("قهوتي", "gahwti", "my coffee"))
  tab = open_tab("/")
  save_text(tab, json.encode(Shelf(saved)))
  tab.click("Phrases")
  expect tab.texts(css("td .warning")) == ["Has gahwe, but isn’t linked"]
  tab.click("Edit gahwti")
  tab.click("Save")
  expect saved_text(tab) == json.encode(Shelf(saved))
}
