// What becomes of saved lessons that the page can't read.
import json
import test_tabs { BrowserTab, css, open_tab, wait }
import ./rules/helpers { add_after, chat, course_with_tea, enter, id_of, one, script_of }
import ./rules/sample { coffee_lesson }
import ./rules/saved_lesson { SavedLesson }
import ./rules/shelf { Shelf }
import ./state/speech { Speech }
import ./visits { FakeSpeech, open_file, open_text, open_with, save_text, saved_shelf }

with test_tabs

// The sample and "Taxis", with one bad value in the sample.
fn damaged_shelf() -> Text {
  var both = Shelf(coffee_lesson())
  _ = both.add(SavedLesson("Taxis"))
  json.encode(both).replace(`"growth":25`, `"growth":24`)
}

fn rename(tab: BrowserTab, title: Str) {
  tab.click("Rename")
  tab.type("Title", title)
  tab.click("Save")
}

fn is_warned(tab: BrowserTab) -> Bool {
  tab.texts(css(".alert")).any(text => text.contains("couldn’t be read"))
}

test "saved lessons that can't be read are reported" {
  tab = open_text("damaged")
  expect tab.has_text(css(".alert"), "couldn’t be read")
}

test "the warning outlasts an edit and a reload, and offers the text until she discards it" {
  tab = open_text(damaged_shelf())
  expect is_warned(tab)
  rename(tab, "Mine")
  tab.reload()
  expect is_warned(tab)
  tab.click("Download unreadable text 1")
  expect tab.downloads()[0].body == damaged_shelf().bytes

  tab.click("Discard unreadable text 1")
  tab.click("Cancel")
  expect is_warned(tab)
  tab.click("Discard unreadable text 1")
  tab.click("Discard")
  expect not is_warned(tab)
  tab.reload()
  expect not is_warned(tab) and tab.texts(css("h1")) == ["Mine"]
}

test "opening the download adds the lesson that can be read, and counts the one that can't" {
  tab = open_text(damaged_shelf())
  rename(tab, "Mine")
  open_file(tab, damaged_shelf().bytes)
  expect tab.is_visible("Added 1 lesson from “given.json”. 1 lesson couldn’t be read.")
  tab.click("Lessons")
  expect tab.texts(css(".lessons strong")) == ["Mine", "Taxis"] and is_warned(tab)
}

test "a download whose lessons can all be read adds them all" {
  tab = open_with([])
  open_file(tab, damaged_shelf().replace(`"growth":24`, `"growth":25`).bytes)
  expect tab.is_visible("Added 2 lessons from “given.json”. None was left out.")
  tab.reload()
  expect tab.texts(css("h1")) == ["Taxis"]
  tab.click("Lessons")
  expect tab.texts(css(".lessons strong")) == ["Coffee", "Coffee on Rainbow Street", "Taxis"]
}

test "a course comes back as it was if the start of its text is damaged"
    with Speech = FakeSpeech { has_arabic: true } {
  var course = Shelf(coffee_lesson())
  course.change(add_after(edit course, one, "Two"), lesson => {
    enter(edit lesson, "بدي مي", "biddi mayy", "I want water")
    lesson.insert_clip(1, chat([id_of(lesson, "biddi mayy")], student: :a))
  })

  saved = json.encode(course)
  tab = open_text(
    if each(true, false) { saved[25..] } else { saved.replace(`"lessons"`, `"lessXns"`) }
  )
  tab.click("Download unreadable text 1")
  open_file(tab, tab.downloads()[0].body)
  expect tab.is_visible("Added 2 lessons from “given.json”. None was left out.")

  // The page had put the sample in the place of what it couldn't read.
  now = saved_shelf(tab)
  expect now.lessons.values().map(lesson => lesson.follows) == [none, none, 2]
  for id in 1..=2 { expect script_of(now, id + 1) == script_of(course, id) }
}

test "a lesson still follows another if just the name of the text's version is garbled" {
  tab = open_text(json.encode(course_with_tea()).replace("stet_version", "stet_versiXn"))
  expect tab.texts(css("h1, .follows")) == ["Two", "Follows One"]
  expect tab.has_text(css(".totals"), "1:21 long")
}

test "a download with no lesson that can be read is refused" {
  tab = open_with([])
  open_file(tab, damaged_shelf().replace(`"growth":30`, `"growth":24`).bytes)
  expect tab.is_visible("“given.json” isn’t a lesson that this page can read.")
  expect tab.count(css(".lessons li")) == 1
}

// With only three, the same text often comes back.
table Damage | text: Str {
  blank      | ""
  cut_short  | `{"stet_version":2,"lessons":[[1,{"title":"قهوة`
  odd_bytes  | "\u{feff} بدي\r\n\t\u{0}😀 "
}

type Pick = Int where 0 <= it <= 2

type Step =
  // The saved lessons are damaged, and the tabs hear of it.
  | damage(Damage)
  // They don't hear, and she saves over it.
  | damage_and_rename(Damage)
  | rename
  | reload
  | discard(Pick)
  | think_again(Pick)

type Steps = List<(Step, Bool)> where it.size <= 8

// Downloads each text that the warning offers.
fn offered(tab: BrowserTab) -> List<Text> {
  before = tab.downloads().size
  for at in 0..tab.count(css(".alert li")) { tab.click("Download unreadable text {at + 1}") }

  // Only ten downloads begin in a second, and the rest wait their turn.
  wait(2s)
  tab.downloads()[before..].map(file => "{file.body.utf8() else panic("it was saved as text")}")
}

// The browser's own voices would move this to Chromium, which is slower.
test "two tabs both offer each unreadable text, exactly, until she discards that one" (steps: Steps)
    with Speech = FakeSpeech { has_arabic: true } {
  set_time_limit(3m)
  tabs = [open_with([]), open_tab("/")]
  var kept = Set<Text>()

  // Each bout of damage follows a save, since one that replaced another would be beyond any page.
  for at, (step, is_first) in [(Step.damage_and_rename(:cut_short), true)] + steps {
    tab = tabs[if is_first { 0 } else { 1 }]
    match step {
      :damage(damage) => {
        rename(tab, "Before {at}")
        save_text(tab, damage.text)
        kept.add(damage.text)
      }
      :damage_and_rename(damage) => {
        rename(tab, "Before {at}")
        save_text(tab, damage.text, is_heard: false)
        rename(tab, "After {at}")
        kept.add(damage.text)
      }
      :rename => rename(tab, "Title {at}")
      :reload => tab.reload()
      :discard(pick) | :think_again(pick) => if offered(tab).get(pick) is some(text) {
        title = tab.texts(css("h1"))
        tab.click("Discard unreadable text {pick + 1}")
        tab.click(if step is :discard(_) { "Discard" } else { "Cancel" })
        if step is :discard(_) { _ = kept.swap_remove(text) }
        expect tab.texts(css("h1")) == title
      }
    }

    for either in tabs {
      expect is_warned(either) == not kept.is_empty()
      texts = offered(either)
      expect texts.size == kept.size and Set.of(texts) == kept
    }
  }
}

test "texts that an earlier page set aside are offered, each once" {
  tab = open_tab("/")
  for (key, text) in [("unread.2", "two"), ("unread.10", "ten"), ("unread.3", "two")] {
    tab.store(:unsent, "lessons.{key}", text)
  }

  tab.reload()
  expect offered(tab) == ["two", "ten"]
  tab.click("Discard unreadable text 1")
  tab.click("Discard")
  tab.reload()
  expect offered(tab) == ["ten"]
}

test "a text that there's no room to set aside is offered, and discarding it saves her edits" {
  set_time_limit(2m)
  large = "x".repeat(3_000_000)
  tab = open_text(large)
  rename(tab, "Mine")
  expect offered(tab) == [large]
  tab.click("Discard unreadable text 1")
  tab.click("Discard")
  tab.reload()
  expect not is_warned(tab) and tab.texts(css("h1")) == ["Mine"]
}

test "the warning fits a phone, and isn't printed with the script" {
  tab = open_text(damaged_shelf())
  tab.resize(360, 740)
  tab.click("Script")
  expect is_warned(tab) and not tab.overflows_horizontally(css("html"))
  tab.set_printing(true)
  expect not is_warned(tab)
}
