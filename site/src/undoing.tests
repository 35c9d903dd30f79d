// Undo and Redo, and what they leave of another tab's work.
import json
import test_tabs { BrowserTab, css, open_tab }
import ./rules/helpers { coffee, course, one, talk, two, want }
import ./rules/saved_lesson { SavedLesson }
import ./state/speech { Speech }
import ./visits {
  FakeSpeech, add_phrase, begin_lesson, clip_titles, delete_lesson, open_lesson, open_one_and_two,
  open_shelf, open_with, patch_saved, pick_for_clip, save_text, saved_shelf, table_row,
}

with test_tabs

test "removing a clip can be undone and redone" {
  tab = open_with([:teaching(want), talk(10)])
  expect tab.is_disabled("Undo")
  pick_for_clip(tab, "Teach biddi at 0:00", "Remove")
  expect clip_titles(tab) == ["Narration"]
  tab.click("Undo")
  expect clip_titles(tab) == ["Teach biddi", "Narration"]
  tab.click("Redo")
  expect clip_titles(tab) == ["Narration"] and tab.is_disabled("Redo")
}

test "two tabs keep each other's changes, and neither can undo the other's" {
  tab = open_with([:teaching(want), :teaching(coffee), talk(10)])
  other = open_tab("/")
  pick_for_clip(tab, "Teach biddi at 0:00", "Remove")
  pick_for_clip(other, "Narration at 0:09", "Remove")
  expect clip_titles(tab) == ["Teach gahwe"] and clip_titles(other) == ["Teach gahwe"]
  expect tab.is_disabled("Undo")
}

test "a form for a phrase that was undone isn't saved over the next one that's added" {
  tab = open_with([])
  other = open_tab("/")
  add_phrase(other, "شاي", "tea")
  pick_for_clip(tab, "Teach شاي at 0:00", "Edit…")
  other.click("Undo")
  add_phrase(other, "مي", "water")
  tab.type("English", "some tea")
  tab.click("Save")
  tab.click("Phrases")
  expect table_row(tab, "مي")[1] == "water" and table_row(tab, "شاي")[1] == "some tea"
}

// Another tab renames the lesson, while this one is frozen and doesn't hear of it.
fn rename_unheard(tab: BrowserTab) { patch_saved(tab, `"Coffee"`, `"Tea"`, is_heard: false) }

test "Undo doesn't erase another tab's work that this one hasn't heard of" {
  tab = open_with([talk(10), talk(20)])
  pick_for_clip(tab, "Narration at 0:00", "Remove")
  rename_unheard(tab)
  tab.click("Undo")
  expect tab.texts(css("h1")) == ["Tea"] and tab.is_disabled("Undo")
}

type FirstMove = undo | redo | slide | add_phrase | open_lesson

test "whatever a tab does first, going back doesn't erase work that it hadn't heard of" {
  set_time_limit(3m)
  tab = open_with([talk(10), talk(20), talk(30)])
  for _ in 0..2 { pick_for_clip(tab, "Narration at 0:00", "Remove") }
  tab.click("Undo")
  rename_unheard(tab)
  match each(FirstMove.all) {
    :undo => tab.click("Undo")
    :redo => tab.click("Redo")
    :slide => tab.type("Time to think", "5")
    :add_phrase => add_phrase(tab, "شاي", "tea")
    :open_lesson => {
      tab.click("Lessons")
      tab.click("Open Coffee")
    }
  }

  for _ in 0..3 { tab.press("ctrl+z") }
  tab.reload()
  expect tab.texts(css("h1")) == ["Tea"]
}

test "Undo doesn't erase work on a later lesson that this tab hasn't heard of" {
  (first, _) = open_one_and_two()
  first.click("Delete biddi")
  first.click("Delete")
  patch_saved(first, `"Two"`, `"Tea"`, is_heard: false)
  first.click("Undo")
  first.click("Lessons")
  expect first.texts(css(".lessons strong")) == ["One", "Tea"]
}

test "looking at a later lesson in another tab leaves Undo, and editing it there clears it" {
  first = open_tab("/")
  begin_lesson(first, "Two", follows: "Coffee on Rainbow Street")
  open_lesson(first, "Coffee on Rainbow Street")
  first.click("Phrases")
  rows = first.texts(css("tbody tr"))
  first.click("Delete gahwe")
  first.click("Delete")

  second = open_tab("/")
  open_lesson(second, "Two")
  expect not first.is_disabled("Undo")
  if each(false, true) {
    add_phrase(second, "شاي", "tea")
    expect first.is_disabled("Undo")
  } else {
    first.click("Undo")
    expect first.texts(css("tbody tr")) == rows and not first.is_disabled("Redo")
    expect table_row(first, "I want coffee")[3] == "biddi + gahwe"
  }
}

test "deleting a lesson of the same course clears Undo, and deleting another doesn't" {
  tab = open_shelf(course())
  begin_lesson(tab, "Apart")
  open_lesson(tab, "Two")
  add_phrase(tab, "بدي شاي", "I want tea")
  delete_lesson(tab, "Apart")
  expect not tab.is_disabled("Undo")
  delete_lesson(tab, "One")
  expect tab.is_disabled("Undo")
  tab.click("Phrases")
  expect table_row(tab, "I want").last() == "Teach" and tab.is_visible("Edit biddi")
}

// The moves of the model below. A tab that's frozen doesn't hear of the other's save until it next
// saves.
type Move =
  | slide
  | undo
  | redo
  | open_the_same
  | delete_unrelated
  | other_opens(is_heard: Bool)
  | other_edits(is_heard: Bool)

type Moves = List<Move> where it.size <= 6

// The open lesson's time to think, with what Undo and Redo would make it.
data Model { seconds: Int = 2, undos: List<Int> = [], redos: List<Int> = [], title: Text = "Two" }

fn make_move(tab: BrowserTab, edit model: Model, move: Move) {
  var shelf = saved_shelf(tab)
  match move {
    :slide => {
      model.undos.push(model.seconds)
      model.redos.clear()
      model.seconds = model.seconds % 6 + 1
      tab.type("Time to think", "{model.seconds}")
      tab.focus("Lessons")
    }
    :undo => {
      tab.press("ctrl+z")
      model.redos.push(replace(edit model.seconds, model.undos.pop() else return))
    }
    :redo => {
      tab.press("ctrl+shift+z")
      model.undos.push(replace(edit model.seconds, model.redos.pop() else return))
    }
    :open_the_same => open_lesson(tab, "One")
    :delete_unrelated => if shelf.lessons.has(3) { delete_lesson(tab, "Apart") }
    :other_opens(is_heard) => {
      shelf.last_opened = if shelf.last_opened == one { two } else { one }
      save_text(tab, json.encode(shelf), is_heard: is_heard)
    }
    :other_edits(is_heard) => {
      model = Model { seconds: model.seconds, title: "{model.title}!" }
      shelf.change(two, lesson => lesson.title = copy model.title)
      save_text(tab, json.encode(shelf), is_heard: is_heard)
    }
  }
}

test "Undo and Redo last until another tab edits, and never erase its edit" (moves: Moves)
    with Speech = FakeSpeech { has_arabic: true } {
  set_time_limit(2m)
  var shelf = course(), model = Model {}
  shelf.last_opened = one
  _ = shelf.add(SavedLesson("Apart"))
  tab = open_shelf(shelf)
  for move in [Move.slide, :slide, :undo] + moves + [:redo, :undo, :undo] {
    make_move(tab, edit model, move)
    saved = saved_shelf(tab)
    expect saved.lesson(one).pace.thinking_seconds == model.seconds
    expect saved.lesson(two).title == model.title
  }
}
