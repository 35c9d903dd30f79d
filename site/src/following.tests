// Choosing which lesson another follows.
import test_tabs { BrowserTab, css, open_tab, role }
import ./state/speech { Speech }
import ./visits { FakeSpeech, begin_lesson, delete_lesson, follow, open_lesson, open_with }

with test_tabs
with Speech = FakeSpeech { has_arabic: true }

// Coffee, then Tea, then Taxis, which is open.
fn open_three() -> BrowserTab {
  tab = open_with([])
  begin_lesson(tab, "Tea", follows: "Coffee")
  begin_lesson(tab, "Taxis", follows: "Tea")
  tab
}

fn heading(tab: BrowserTab) -> List<Text> { tab.texts(css("h1, .top-bar .follows")) }

test "the header and the list say what each lesson follows" {
  tab = open_three()
  tab.reload()
  expect heading(tab) == ["Taxis", "Follows Tea"]
  tab.click("Lessons")
  expect tab.texts(css(".lessons :is(strong, .follows)"))
    == ["Coffee", "Tea", "Follows Coffee", "Taxis", "Follows Tea"]
}

test "a lesson can follow another or none, and that can be undone" {
  tab = open_three()
  follow(tab, "Coffee")
  expect heading(tab) == ["Taxis", "Follows Coffee"]
  follow(tab, "None")
  expect heading(tab) == ["Taxis"]
  for _ in 0..2 { tab.click("Undo") }
  expect heading(tab) == ["Taxis", "Follows Tea"]
}

test "a lesson isn't offered itself or a later one" {
  tab = open_three()
  open_lesson(tab, "Tea")
  tab.click("Rename")
  expect tab.texts(css("dialog option")) == ["None", "Coffee"]
}

test "two tabs can't make a circle between them" {
  tab = open_with([])
  other = open_tab("/")
  begin_lesson(other, "Tea")
  tab.click("Rename")
  tab.type(role(:field, "Follows"), "Tea")
  follow(other, "Coffee")
  expect tab.is_disabled("Save")
}

test "nor can a tab that hasn't heard of the other's choice" {
  tab = open_with([])
  begin_lesson(tab, "Tea")
  saved = tab.stored(:unsent, "lessons") else panic("the lessons have been saved")
  followed = saved.replace(`"title":"Coffee",`, `"title":"Coffee","follows":2,`)
  tab.store(:unsent, "lessons", followed, is_heard: false)
  follow(tab, "Coffee")
  tab.click("Lessons")
  expect tab.texts(css(".lessons :is(strong, .follows)")) == ["Coffee", "Follows Tea", "Tea"]
}

test "renaming keeps what another tab has chosen to follow meanwhile" {
  tab = open_three()
  other = open_tab("/")
  tab.click("Rename")
  follow(other, "Coffee")
  tab.type("Title", "Buses")
  tab.click("Save")
  expect heading(tab) == ["Buses", "Follows Coffee"]
}

test "those that followed a deleted lesson follow what it did" {
  tab = open_three()
  delete_lesson(tab, "Tea")
  expect heading(tab) == ["Taxis", "Follows Coffee"]
  delete_lesson(tab, "Coffee")
  expect heading(tab) == ["Taxis"]
}
