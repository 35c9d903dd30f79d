// What the page shows when an earlier lesson's phrase waits for a later lesson's word.
import test_tabs { css }
import ./rules/helpers { course_with_later_word, id_of, two }
import ./state/speech { Speech }
import ./visits {
  FakeSpeech, download_and_open, download_script, open_lesson, open_shelf, pick_for_clip, table_row,
}

with test_tabs
with Speech = FakeSpeech { has_arabic: true }

test "an earlier phrase builds on a later word just where that has a clip" {
  tab = open_shelf(course_with_later_word())
  tab.click("Phrases")
  tab.click("Show earlier lessons’ phrases")
  expect table_row(tab, "welcome")[3] == "ahla"
  tab.click("Delete ahla")
  expect tab.is_visible("Its teaching clip goes too. 1 phrase will no longer build on it.")
  tab.click("Cancel")
  open_lesson(tab, "One")
  expect table_row(tab, "welcome")[3] == "1.0 s"

  open_lesson(tab, "Two")
  tab.click("Timeline")
  pick_for_clip(tab, "Teach ahla at 0:09", "Remove")
  tab.click("Phrases")
  tab.click("Show earlier lessons’ phrases")
  expect table_row(tab, "welcome")[3] == "1.0 s"
}

test "a miss names a later word, and a download has the same script" {
  var shelf = course_with_later_word()
  shelf.change(two, lesson => lesson.insert_clip(0, :teaching(id_of(lesson, "ahla w sahla"))))
  tab = open_shelf(shelf)
  expect tab.has_text(css(".missed-reviews"), "0:17–0:25. “ahla” hasn’t been taught by then.")
  before = download_script(tab)
  download_and_open(tab, "Two")
  expect download_script(tab) == before
  tab.click("Lessons")
  expect tab.texts(css(".lessons strong")) == ["One", "Two", "One", "Two"]
}
