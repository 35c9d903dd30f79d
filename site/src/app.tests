import test_tabs { BrowserTab, css, open_tab, role }
import ./rules/helpers { chat, coffee, course_with_misses, talk, want }
import ./visits {
  begin_lesson, clip_times, clip_titles, download_script, open_shelf, open_with, pick_for_clip,
  saved_text,
}

with test_tabs

test "a first visit opens the sample lesson" {
  tab = open_tab("/")
  expect tab.texts(css("h1")) == ["Coffee on Rainbow Street"]
  expect clip_titles(tab).size == 12
}

const readme: Str = embed "../../README.md"

test "the example in README.md runs as shown" {
  tab = open_tab("/")
  begin_lesson(tab, "Tea")
  tab.click("Teach a first phrase")
  tab.type(role(:field, "Arabic"), "شاي")
  tab.type("English", "tea")
  tab.type("In Latin letters (optional)", "shāy")
  for length in ["Seconds in Arabic", "Seconds in English"] { tab.type(length, "1") }
  for step in ["Save", "Add", "Practice…", "Save"] { tab.click(step) }
  expect tab.is_visible("End with 6 min of practice")
  expect readme.contains("```text\n{download_script(tab)}```")
}

test "each clip shows when it starts, allowing for the reviews before it" {
  tab = open_with([:teaching(want), :teaching(coffee), talk(10)])
  expect clip_titles(tab) == ["Teach biddi", "Teach gahwe", "Narration"]
  expect clip_times(tab) == ["0:00", "0:09", "0:32"]
}

test "a clip can be moved with the keys, and stays there after a reload" {
  tab = open_with([:teaching(want), :teaching(coffee), talk(10)])
  tab.press_in(css(".order li:first-child > button"), "space")
  tab.press("down")
  tab.press("space")
  tab.reload()
  expect clip_titles(tab) == ["Teach gahwe", "Teach biddi", "Narration"]
}

test "every screen fits a phone" {
  tab = if each(false, true) { open_shelf(course_with_misses()) } else { open_tab("/") }
  tab.resize(360, 740)
  for name in ["Phrases", "Timeline", "Script"] {
    tab.click(name)
    expect not tab.overflows_horizontally(css("html"))
  }
}

test "clicking and typing at random breaks nothing" {
  set_time_limit(3m)
  open_tab("/").run_random_steps(150)
}

test "nor does it in a course" {
  set_time_limit(3m)
  open_shelf(course_with_misses()).run_random_steps(150)
}

// With no clip, this opens the form for the lesson's title.
fn open_form(tab: BrowserTab, clip: Str) {
  if clip.is_empty() { tab.click("Rename") } else { pick_for_clip(tab, clip, "Edit…") }
}

test "saving a form keeps what another tab has put in a field that this one left alone" {
  set_time_limit(3m)
  (clip, field, typed) = each(
    ("Narration at 0:00", "What the narrator says", "Welcome."),
    ("Narration at 0:00", "Seconds to say it", "2.5"),
    ("Dialogue at 0:01", "The narrator sets the scene", "At home."),
    ("Dialogue at 0:01", "Line 1", "gahwe (coffee)"),
    ("Dialogue at 0:01", "The student plays", "Speaker A"),
    ("Practice at 0:04", "Up to 1 min", "900"),
    ("", "Title", "Tea"),
  )

  tab = open_with([talk(10), chat([want]), :practice(600)])
  other = open_tab("/")
  open_form(tab, clip)
  open_form(other, clip)
  before = saved_text(tab)
  other.type(field, typed)
  other.click("Save")
  after = saved_text(tab)
  tab.click("Save")
  expect after != before and saved_text(tab) == after
}
