// Choosing which lesson another follows, and what a change to one does to those after it.
import test_tabs { BrowserTab, css, open_tab, role }
import ./rules/helpers { course }
import ./state/speech { Speech }
import ./visits {
  FakeSpeech, add_phrase, begin_lesson, delete_lesson, download_script, follow, open_lesson,
  open_one_and_two, open_shelf, open_with, patch_saved, table_row,
}

with test_tabs
with Speech = FakeSpeech { has_arabic: true }

// Coffee, then Tea, then Taxis, which is open.
fn open_three() -> BrowserTab {
  tab = open_with([])
  begin_lesson(tab, "Tea", follows: "Coffee")
  begin_lesson(tab, "Taxis", follows: "Tea")
  tab
}

fn heading(tab: BrowserTab) -> List<Text> { tab.texts(css("h1, .top-bar .follows")) }

test "the header and the list say what each lesson follows" {
  tab = open_three()
  tab.reload()
  expect heading(tab) == ["Taxis", "Follows Tea"]
  tab.click("Lessons")
  expect tab.texts(css(".lessons :is(strong, .follows)"))
    == ["Coffee", "Tea", "Follows Coffee", "Taxis", "Follows Tea"]
}

test "a lesson can follow another or none, and that can be undone" {
  tab = open_three()
  follow(tab, "Coffee")
  expect heading(tab) == ["Taxis", "Follows Coffee"]
  follow(tab, "None")
  expect heading(tab) == ["Taxis"]
  for _ in 0..2 { tab.click("Undo") }
  expect heading(tab) == ["Taxis", "Follows Tea"]
}

test "a lesson isn't offered itself or a later one" {
  tab = open_three()
  open_lesson(tab, "Tea")
  tab.click("Rename")
  expect tab.texts(css("dialog option")) == ["None", "Coffee"]
}

test "two tabs can't make a circle between them" {
  tab = open_with([])
  other = open_tab("/")
  begin_lesson(other, "Tea")
  tab.click("Rename")
  tab.type(role(:field, "Follows"), "Tea")
  follow(other, "Coffee")
  expect tab.is_disabled("Save")
}

test "nor can a tab that hasn't heard of the other's choice" {
  tab = open_with([])
  begin_lesson(tab, "Tea")
  patch_saved(tab, `"title":"Coffee",`, `"title":"Coffee","follows":2,`, is_heard: false)
  follow(tab, "Coffee")
  tab.click("Lessons")
  expect tab.texts(css(".lessons :is(strong, .follows)")) == ["Coffee", "Follows Tea", "Tea"]
}

test "renaming keeps what another tab has chosen to follow meanwhile" {
  tab = open_three()
  other = open_tab("/")
  tab.click("Rename")
  follow(other, "Coffee")
  tab.type("Title", "Buses")
  tab.click("Save")
  expect heading(tab) == ["Buses", "Follows Coffee"]
}

test "those that followed a deleted lesson follow what it did" {
  tab = open_three()
  delete_lesson(tab, "Tea")
  expect heading(tab) == ["Taxis", "Follows Coffee"]
  delete_lesson(tab, "Coffee")
  expect heading(tab) == ["Taxis"]
}

test "the form finds an earlier word, and a dialogue can speak one" {
  tab = open_shelf(course())
  add_phrase(tab, "شاي", "tea")
  add_phrase(tab, "بدي شاي", "I want tea")
  tab.click("Add")
  tab.click("Dialogue…")
  tab.type("The narrator sets the scene", "At home.")
  tab.click("Add a line")
  tab.type("Line 1", "gahwe (coffee)")
  tab.click("Save")
  tab.reload()
  expect download_script(tab).contains("Speaker A  gahwe / قهوة")
  tab.click("Phrases")
  expect table_row(tab, "I want tea")[2] == "شاي + biddi"
}

test "a correction shows in a later lesson, and Undo takes back what a deletion did to it" {
  (first, second) = open_one_and_two()
  first.click("Edit biddi")
  first.type("English", "I'd like")
  first.click("Save")
  before = download_script(second)
  expect before.contains("0:12.0  Narrator   How do you say “I'd like”?")

  first.click("Delete biddi")
  expect first.has_text(css("dialog"), "Later lessons that use it keep it")
  first.click("Delete")
  without = download_script(second)
  expect not without.contains("I'd like") and not without.contains("How do you say “I want tea”")

  first.click("Undo")
  expect download_script(second) == before
  second.click("Phrases")
  second.click("Show earlier lessons’ phrases")
  expect second.texts(css(".headword")) == ["شاي", "بدي شاي", "بدي", "قهوة", "بدي قهوة"]
  first.click("Redo")
  expect download_script(second) == without
}
