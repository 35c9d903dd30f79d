import test_tabs { css, open_tab, wait }
import ../rules/helpers { talk, want }
import ../visits { begin_lesson, clip_titles, open_with, pick_for_clip }

with test_tabs

test "a new lesson starts empty, is there after a reload, and leaves the old one alone" {
  tab = open_with([:teaching(want)])
  begin_lesson(tab, "Taxis")
  tab.reload()
  expect tab.texts(css("h1")) == ["Taxis"] and clip_titles(tab).is_empty()
  tab.click("Lessons")
  expect tab.texts(css(".lessons small")) == ["3 phrases · 1 clip", "0 phrases · 0 clips"]
  tab.click("Open Coffee")
  expect clip_titles(tab) == ["Teach biddi"]
}

test "neither Undo nor the playhead carries over to another lesson" {
  tab = open_with([talk(10), talk(600)])
  pick_for_clip(tab, "Narration at 0:00", "Remove")
  tab.click("Play")
  wait(5s)
  begin_lesson(tab, "Taxis")
  expect tab.is_disabled("Undo")
  tab.click("Lessons")
  tab.click("Open Coffee")
  expect tab.value("Playhead") == "0" and tab.is_visible("Play")
}

test "a lesson can be renamed" {
  tab = open_with([])
  tab.click("Rename")
  tab.type("Title", " Tea ")
  tab.press("enter")
  expect tab.texts(css("h1")) == ["Tea"]
}

test "deleting the last lesson leaves an empty one, and closes another tab's form" {
  tab = open_with([talk(10)])
  other = open_tab("/")
  pick_for_clip(other, "Narration at 0:00", "Edit…")
  tab.click("Lessons")
  tab.click("Delete Coffee")
  tab.click("Delete")
  expect other.texts(css("h1")) == ["Untitled lesson"] and not other.is_visible(css("dialog"))
}

test "two tabs can work on different lessons" {
  tab = open_with([talk(10)])
  other = open_tab("/")
  begin_lesson(other, "Taxis")
  pick_for_clip(tab, "Narration at 0:00", "Add a copy")
  expect clip_titles(tab).size == 2 and clip_titles(other).is_empty()
}
