import test_tabs { BrowserTab, css, open_tab }
import ./rules/helpers { chat, coffee, course_with_misses, talk, want }
import ./visits {
  add_phrase, clip_titles, open_shelf, open_with, patch_saved, pick_for_clip, saved_text, table_row,
}

with test_tabs

test "a first visit opens the sample lesson" {
  tab = open_tab("/")
  expect tab.texts(css("h1")) == ["Coffee on Rainbow Street"]
  expect clip_titles(tab).size == 12
}

test "each clip shows when it starts, allowing for the reviews before it" {
  tab = open_with([:teaching(want), :teaching(coffee), talk(10)])
  expect clip_titles(tab) == ["Teach biddi", "Teach gahwe", "Narration"]
  expect tab.texts(css(".clip-row time")) == ["0:00", "0:09", "0:32"]
}

test "a clip can be moved with the keys, and stays there after a reload" {
  tab = open_with([:teaching(want), :teaching(coffee), talk(10)])
  tab.press_in(css(".order li:first-child > button"), "space")
  tab.press("down")
  tab.press("space")
  tab.reload()
  expect clip_titles(tab) == ["Teach gahwe", "Teach biddi", "Narration"]
}

test "removing a clip can be undone and redone" {
  tab = open_with([:teaching(want), talk(10)])
  expect tab.is_disabled("Undo")
  pick_for_clip(tab, "Teach biddi at 0:00", "Remove")
  expect clip_titles(tab) == ["Narration"]
  tab.click("Undo")
  expect clip_titles(tab) == ["Teach biddi", "Narration"]
  tab.click("Redo")
  expect clip_titles(tab) == ["Narration"] and tab.is_disabled("Redo")
}

test "two tabs keep each other's changes, and neither can undo the other's" {
  tab = open_with([:teaching(want), :teaching(coffee), talk(10)])
  other = open_tab("/")
  pick_for_clip(tab, "Teach biddi at 0:00", "Remove")
  pick_for_clip(other, "Narration at 0:09", "Remove")
  expect clip_titles(tab) == ["Teach gahwe"] and clip_titles(other) == ["Teach gahwe"]
  expect tab.is_disabled("Undo")
}

test "leaving the timeline pauses it" {
  tab = open_with([talk(600)])
  tab.click("Play")
  tab.click("Script")
  tab.click("Timeline")
  expect tab.is_visible("Play")
}

test "every screen fits a phone" {
  tab = if each(false, true) { open_shelf(course_with_misses()) } else { open_tab("/") }
  tab.resize(360, 740)
  for name in ["Phrases", "Timeline", "Script"] {
    tab.click(name)
    expect not tab.overflows_horizontally(css("html"))
  }
}

test "clicking and typing at random breaks nothing" {
  set_time_limit(3m)
  open_tab("/").run_random_steps(150)
}

test "nor does it in a course" {
  set_time_limit(3m)
  open_shelf(course_with_misses()).run_random_steps(150)
}

// With no clip, this opens the form for the lesson's title.
fn open_form(tab: BrowserTab, clip: Str) {
  if clip.is_empty() { tab.click("Rename") } else { pick_for_clip(tab, clip, "Edit…") }
}

test "saving a form keeps what another tab has put in a field that this one left alone" {
  set_time_limit(3m)
  (clip, field, typed) = each(
    ("Narration at 0:00", "What the narrator says", "Welcome."),
    ("Narration at 0:00", "Seconds to say it", "2.5"),
    ("Dialogue at 0:01", "The narrator sets the scene", "At home."),
    ("Dialogue at 0:01", "Line 1", "gahwe (coffee)"),
    ("Dialogue at 0:01", "The student plays", "Speaker A"),
    ("Practice at 0:04", "Up to 1 min", "900"),
    ("", "Title", "Tea"),
  )

  tab = open_with([talk(10), chat([want]), :practice(600)])
  other = open_tab("/")
  open_form(tab, clip)
  open_form(other, clip)
  before = saved_text(tab)
  other.type(field, typed)
  other.click("Save")
  after = saved_text(tab)
  tab.click("Save")
  expect after != before and saved_text(tab) == after
}

test "a form for a phrase that was undone isn't saved over the next one that's added" {
  tab = open_with([])
  other = open_tab("/")
  add_phrase(other, "شاي", "tea")
  pick_for_clip(tab, "Teach شاي at 0:00", "Edit…")
  other.click("Undo")
  add_phrase(other, "مي", "water")
  tab.type("English", "some tea")
  tab.click("Save")
  tab.click("Phrases")
  expect table_row(tab, "مي")[1] == "water" and table_row(tab, "شاي")[1] == "some tea"
}

// Another tab renames the lesson, while this one is frozen and doesn't hear of it.
fn rename_unheard(tab: BrowserTab) { patch_saved(tab, `"Coffee"`, `"Tea"`, is_heard: false) }

test "Undo doesn't erase another tab's work that this one hasn't heard of" {
  tab = open_with([talk(10), talk(20)])
  pick_for_clip(tab, "Narration at 0:00", "Remove")
  rename_unheard(tab)
  tab.click("Undo")
  expect tab.texts(css("h1")) == ["Tea"] and tab.is_disabled("Undo")
}

type Move = undo | redo | slide | add_phrase | open_lesson

test "whatever a tab does first, going back doesn't erase work that it hadn't heard of" {
  set_time_limit(3m)
  tab = open_with([talk(10), talk(20), talk(30)])
  for _ in 0..2 { pick_for_clip(tab, "Narration at 0:00", "Remove") }
  tab.click("Undo")
  rename_unheard(tab)
  match each(Move.all) {
    :undo => tab.click("Undo")
    :redo => tab.click("Redo")
    :slide => tab.type("Time to think", "5")
    :add_phrase => add_phrase(tab, "شاي", "tea")
    :open_lesson => {
      tab.click("Lessons")
      tab.click("Open Coffee")
    }
  }

  for _ in 0..3 { tab.press("ctrl+z") }
  tab.reload()
  expect tab.texts(css("h1")) == ["Tea"]
}
