// What the page tests share.
import json
import test_tabs { BrowserTab, css, open_tab, role }
import ./rules/clips { Content }
import ./rules/helpers { course_with_tea, lesson_of }
import ./rules/shelf { Shelf }
import ./state/speech { Speech }

pub data FakeSpeech { has_arabic: Bool }

pub FakeSpeech is Speech {
  fn has_voice(self, language: Str) -> Bool { language == "en" or @has_arabic }
  fn say(self, _text: Str, _language: Str) {}
  fn hush(self) {}
}

// Opens the page on the small lesson of rules/helpers.tests, with these clips.
pub fn open_with(contents: [Content]) -> BrowserTab { open_shelf(Shelf(lesson_of(contents))) }

pub fn open_shelf(saved: Shelf) -> BrowserTab { open_text(json.encode(saved)) }

// Two tabs on one course. The first has the phrases of One open, and the second has Two.
pub fn open_one_and_two() -> (BrowserTab, BrowserTab) {
  first = open_shelf(course_with_tea())
  second = open_tab("/")
  open_lesson(first, "One")
  first.click("Phrases")
  (first, second)
}

// Opens the page in a browser that has this text as its saved lessons.
pub fn open_text(saved: Str) -> BrowserTab {
  tab = open_tab("/")
  save_text(tab, saved)
  tab.reload()
  tab
}

pub fn saved_text(tab: BrowserTab) -> Text {
  tab.stored(:unsent, "lessons") else panic("the lessons have been saved")
}

pub fn saved_shelf(tab: BrowserTab) -> Shelf { json.decode<Shelf>(saved_text(tab)) }

// Saves as another tab would. A tab that's frozen doesn't hear of that.
pub fn save_text(tab: BrowserTab, text: Str, is_heard: Bool = true) {
  tab.store(:unsent, "lessons", text, is_heard: is_heard)
}

pub fn patch_saved(tab: BrowserTab, from: Str, to: Str, is_heard: Bool = true) {
  saved = saved_text(tab)
  expect saved.contains(from)
  save_text(tab, saved.replace(from, to), is_heard: is_heard)
}

pub fn clip_titles(tab: BrowserTab) -> List<Text> { tab.texts(css(".clip-row strong")) }

pub fn clip_times(tab: BrowserTab) -> List<Text> { tab.texts(css(".clip-row time")) }

pub fn totals(tab: BrowserTab) -> Text { tab.texts(css(".totals")).join("") }

// The cells that aren't empty, from the first row of the table that has a cell with this text.
pub fn table_row(tab: BrowserTab, text: Str) -> List<Text> {
  cells = tab.texts(css("tbody tr > :is(td, th):not([colspan])"))
  for row in cells.chunks(tab.count(css("thead th"))) {
    if row.any(cell => cell == text) { return row.filter(cell => not cell.is_empty()) }
  }

  []
}

pub fn pick_for_clip(tab: BrowserTab, clip: Str, item: Str) {
  tab.click("Options for {clip}")
  tab.click(item)
}

pub fn begin_lesson(tab: BrowserTab, title: Str, follows: Str = "None") {
  tab.click("Lessons")
  tab.click("New lesson")
  tab.type("Title", title)
  tab.type(role(:field, "Follows"), follows)
  tab.click("Save")
}

pub fn open_lesson(tab: BrowserTab, title: Str) {
  tab.click("Lessons")
  tab.click("Open {title}")
}

pub fn delete_lesson(tab: BrowserTab, title: Str) {
  tab.click("Lessons")
  tab.click("Delete {title}")
  tab.click("Delete")
  tab.click("Close")
}

pub fn follow(tab: BrowserTab, title: Str) {
  tab.click("Rename")
  tab.type(role(:field, "Follows"), title)
  tab.click("Save")
}

pub fn add_phrase(tab: BrowserTab, arabic: Str, english: Str) {
  tab.press("n")
  tab.type(role(:field, "Arabic"), arabic)
  tab.type("English", english)
  tab.click("Save")
}

pub fn open_file(tab: BrowserTab, contents: [u8]) {
  tab.click("Lessons")
  tab.add_file("given.json", "application/json", contents)
  tab.type(css("input[type=file]"), "given.json")
}

// Downloads a lesson, and opens that file in the same browser.
pub fn download_and_open(tab: BrowserTab, title: Str) {
  tab.click("Lessons")
  tab.click("Download {title}")
  tab.click("Close")
  open_file(tab, (tab.downloads().last() else panic("it has been downloaded")).body)
}

pub const script_formats: List<Text> = ["Text to read from", "Spreadsheet", "Labels for Audacity"]

// This leaves the tab on the Script screen.
pub fn download_script(tab: BrowserTab, format: Str = "Text to read from") -> Text {
  tab.click("Script")
  tab.click("Download")
  tab.click(format)
  (tab.downloads().last() else panic("it has been downloaded")).text()
}
