// What becomes of saved lessons that the page can't read.
import json
import test_tabs { BrowserTab, css, open_tab }
import ./rules/lesson { Lesson }
import ./rules/sample { coffee_lesson }
import ./rules/shelf { Shelf }
import ./visits { open_file }

with test_tabs

// The sample and "Taxis", with one bad value in the sample.
fn damaged_shelf() -> Text {
  var both = Shelf(coffee_lesson())
  _ = both.add(Lesson("Taxis"))
  json.encode(both).replace(`"growth":25`, `"growth":24`)
}

fn open_on(saved: Str) -> BrowserTab {
  tab = open_tab("/")
  tab.store(:unsent, "lessons", saved)
  tab.reload()
  tab
}

fn rename(tab: BrowserTab, title: Str) {
  tab.click("Rename")
  tab.type("Title", title)
  tab.click("Save")
}

fn is_warned(tab: BrowserTab) -> Bool {
  tab.texts(css(".alert")).any(text => text.contains("couldn’t be read"))
}

test "the warning outlasts an edit and a reload, and offers the text until she discards it" {
  tab = open_on(damaged_shelf())
  expect is_warned(tab)
  rename(tab, "Mine")
  tab.reload()
  expect is_warned(tab)
  tab.click("Download unreadable text 1")
  expect tab.downloads()[0].body == damaged_shelf().bytes

  tab.click("Discard unreadable text 1")
  tab.click("Cancel")
  expect is_warned(tab)
  tab.click("Discard unreadable text 1")
  tab.click("Discard")
  expect not is_warned(tab)
  tab.reload()
  expect not is_warned(tab) and tab.texts(css("h1")) == ["Mine"]
}

test "opening the download adds the lesson that can be read, and counts the one that can't" {
  tab = open_on(damaged_shelf())
  rename(tab, "Mine")
  open_file(tab, damaged_shelf().bytes)
  expect tab.is_visible("Added 1 lesson from “given.json”. 1 lesson couldn’t be read.")
  tab.click("Lessons")
  expect tab.texts(css(".lessons strong")) == ["Mine", "Taxis"] and is_warned(tab)
}
