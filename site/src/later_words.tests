// What the page shows when an earlier lesson's phrase waits for a later lesson's word.
import test_tabs { BrowserTab, css }
import ./rules/clips { Dialogue, Narration, Turn }
import ./rules/helpers { add_after, course_with_later_word, id_of, two }
import ./state/speech { Speech }
import ./visits {
  FakeSpeech, clip_times, clip_titles, download_and_open, download_script, open_lesson, open_shelf,
  pick_for_clip, table_row, totals,
}

with test_tabs
with Speech = FakeSpeech { has_arabic: true }

test "an earlier phrase builds on a later word just where that has a clip" {
  tab = open_shelf(course_with_later_word())
  tab.click("Phrases")
  tab.click("Show earlier lessons’ phrases")
  expect table_row(tab, "welcome")[3] == "ahla"
  tab.click("Delete ahla")
  expect tab.is_visible("Its teaching clip goes too. 1 phrase will no longer build on it.")
  tab.click("Cancel")
  open_lesson(tab, "One")
  expect table_row(tab, "welcome")[3] == "1.0 s"

  open_lesson(tab, "Two")
  tab.click("Timeline")
  pick_for_clip(tab, "Teach ahla at 0:09", "Remove")
  tab.click("Phrases")
  tab.click("Show earlier lessons’ phrases")
  expect table_row(tab, "welcome")[3] == "1.0 s"
}

// Two teaches "ahla w sahla" again, ahead of "shāy" and "ahla".
fn open_with_phrase_first() -> BrowserTab {
  var shelf = course_with_later_word()
  shelf.change(two, lesson => lesson.insert_clip(0, :teaching(id_of(lesson, "ahla w sahla"))))
  open_shelf(shelf)
}

// When "ahla w sahla" is taught and reviewed, as the chart says it.
fn thread_of_phrase(tab: BrowserTab) -> Text { tab.name_of(css(`[aria-label^="ahla w sahla:"]`)) }

test "a miss names a later word, and a download has the same script" {
  tab = open_with_phrase_first()
  expect tab.has_text(css(".misses"), "0:17–0:25. “ahla” hasn’t been taught by then.")
  before = download_script(tab)
  download_and_open(tab, "Two")
  expect download_script(tab) == before
  tab.click("Lessons")
  expect tab.texts(css(".lessons strong")) == ["One", "Two", "One", "Two"]
}

test "the practice that's offered allows for the wait for a later word" {
  tab = open_with_phrase_first()
  tab.click("End with 6 min of practice")
  expect totals(tab).starts_with("6:15 long · 11 of 12 reviews woven in")
  expect thread_of_phrase(tab) == "ahla w sahla: taught at 0:00, reviewed at 0:33, 1:51, 5:33"
}

test "a later word can be taught first" {
  tab = open_with_phrase_first()
  tab.click("Teach it first")
  expect clip_titles(tab)[..3] == ["Teach ahla", "Teach ahla w sahla", "Teach shāy"]
  expect clip_times(tab)[..3] == ["0:00", "0:09", "0:24"]
  expect thread_of_phrase(tab) == "ahla w sahla: taught at 0:09, reviewed at 0:33, 1:03"
  expect totals(tab).starts_with("1:18 long")
}

test "a phrase that's kept from a deleted lesson stops waiting, and the table notes the word" {
  tab = open_with_phrase_first()
  tab.click("Lessons")
  tab.click("Delete One")
  expect tab.is_visible(
    "Later lessons keep the phrases that they use, but its teaching no longer counts. This can’t be undone."
  )
  tab.click("Delete")
  tab.click("Delete Two")
  expect tab.is_visible("This can’t be undone.")
  tab.click("Cancel")
  tab.click("Close")
  expect thread_of_phrase(tab) == "ahla w sahla: taught at 0:00, reviewed at 0:18, 0:48"
  tab.click("Phrases")
  expect table_row(tab, "welcome")[3] == "Has ahla, but isn’t linked"
}

test "the student's line waits for a later word only if this lesson teaches that again" {
  var shelf = course_with_later_word()
  three = add_after(edit shelf, two, "Three")
  shelf.last_opened = three
  shelf.change(three, lesson => lesson.insert_clip(0, :dialogue(Dialogue {
    scene: Narration { text: "At the door.", length: 30 },
    turns: [Turn { speaker: :a, phrase: id_of(lesson, "ahla w sahla") }],
    student: :a,
  })))

  tab = open_shelf(shelf)
  expect totals(tab).starts_with("0:21 long")
  expect download_script(tab).contains("0:15.0  Narrator   Say “welcome”.")

  tab.click("Phrases")
  tab.click("Show earlier lessons’ phrases")
  tab.click("Teach ahla again")
  expect not download_script(tab).contains("Say “welcome”.")
  tab.click("Timeline")
  expect clip_titles(tab) == ["Dialogue", "Teach ahla"] and clip_times(tab)[0] == "0:06"
  expect tab.is_visible("1 line isn’t asked for, as a word isn’t taught yet")
  expect totals(tab).starts_with("0:19 long")
}
