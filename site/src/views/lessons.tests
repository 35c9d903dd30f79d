import json
import test_tabs { BrowserTab, css, open_tab, wait }
import ../rules/helpers { coffee, course_with_tea, lesson_of, talk, want }
import ../visits {
  add_phrase, begin_lesson, clip_titles, download_and_open, open_file, open_shelf, open_text,
  open_with, pick_for_clip,
}

with test_tabs

test "a new lesson starts empty, is there after a reload, and leaves the old one alone" {
  tab = open_with([:teaching(want)])
  begin_lesson(tab, "Taxis")
  tab.reload()
  expect tab.texts(css("h1")) == ["Taxis"] and clip_titles(tab).is_empty()
  tab.click("Lessons")
  expect tab.texts(css(".lessons small")) == ["3 phrases · 1 clip", "0 phrases · 0 clips"]
  tab.click("Open Coffee")
  expect clip_titles(tab) == ["Teach biddi"]
}

test "neither Undo nor the playhead carries over to another lesson" {
  tab = open_with([talk(10), talk(600)])
  pick_for_clip(tab, "Narration at 0:00", "Remove")
  tab.click("Play")
  wait(5s)
  begin_lesson(tab, "Taxis")
  expect tab.is_disabled("Undo")
  tab.click("Lessons")
  tab.click("Open Coffee")
  expect tab.value("Playhead") == "0" and tab.is_visible("Play")
}

test "a lesson can be renamed" {
  tab = open_with([])
  tab.click("Rename")
  tab.type("Title", " Tea ")
  tab.press("enter")
  expect tab.texts(css("h1")) == ["Tea"]
}

test "deleting the last lesson leaves an empty one, and closes another tab's form" {
  tab = open_with([talk(10)])
  other = open_tab("/")
  pick_for_clip(other, "Narration at 0:00", "Edit…")
  tab.click("Lessons")
  tab.click("Delete Coffee")
  tab.click("Delete")
  expect other.texts(css("h1")) == ["Untitled lesson"] and not other.is_visible(css("dialog"))
}

test "two tabs can work on different lessons" {
  tab = open_with([talk(10)])
  other = open_tab("/")
  begin_lesson(other, "Taxis")
  pick_for_clip(tab, "Narration at 0:00", "Add a copy")
  expect clip_titles(tab).size == 2 and clip_titles(other).is_empty()
}

test "a downloaded lesson opens in another browser" {
  tab = open_with([:teaching(want), talk(10)])
  tab.click("Lessons")
  tab.click("Download Coffee")
  other = open_tab("/", browser: "phone")
  open_file(other, tab.downloads()[0].body)
  expect clip_titles(other) == ["Teach biddi", "Narration"]
}

test "a file that isn't a lesson is refused" {
  tab = open_with([talk(10)])
  open_file(tab, each("", `{"title":"Shopping"}`).bytes)
  expect tab.is_visible("“given.json” isn’t a lesson that this page can read.")
  expect tab.count(css(".lessons li")) == 1
}

// The page can't make this lesson, so it's as if someone had edited a file by hand.
fn taught_twice() -> Text {
  json.encode(lesson_of([:teaching(want), talk(10), :teaching(coffee)]))
    .replace(`"teaching":2`, `"teaching":1`)
}

test "a file that teaches a phrase twice is refused" {
  tab = open_with([talk(10)])
  open_file(tab, (`{"listen_and_repeat_lesson":` + taught_twice() + "}").bytes)
  expect tab.is_visible("“given.json” isn’t a lesson that this page can read.")
  expect tab.count(css(".lessons li")) == 1
}

test "such a lesson that an earlier page kept loses its second clip, and nothing else" {
  lessons = "[[1,{taught_twice()}],[2,{json.encode(lesson_of([talk(10)]))}]]"
  tab = open_text(`{"lessons":` + lessons + `,"last_opened":1,"next_id":3}`)
  expect clip_titles(tab) == ["Teach biddi", "Narration"]
  tab.click("Lessons")
  expect tab.texts(css(".lessons small")) == ["3 phrases · 2 clips", "3 phrases · 1 clip"]
}

test "saved lessons that can't be read are reported" {
  tab = open_text("damaged")
  expect tab.has_text(css(".alert"), "couldn’t be read")
}

// Opens the page on this one lesson, as each layout of the saved text had it.
fn open_in_each_layout(lesson: Str) -> BrowserTab {
  shelf = `"lessons":[[1,` + lesson + `]],"last_opened":1,"next_id":2}`
  open_text(each("\{", `{"stet_version":2,`) + shelf)
}

test "lessons are read as each earlier page wrote them" {
  phrases = `[[1,{"arabic":"بدي","sound":"biddi","meaning":"I want","arabic_length":25,"meaning_length":12,"builds_on":[]}]]`
  clips = `[{"id":2,"content":{"narration":{"text":"A story.","length":70}}},{"id":3,"content":{"teaching":1}}]`
  lesson = `{"title":"Old","phrases":` + phrases + `,"clips":` + clips + `,"next_id":4}`
  tab = open_in_each_layout(lesson)
  expect tab.texts(css(".clip-row time")) == ["0:00", "0:07"]
  pick_for_clip(tab, "Teach biddi at 0:07", "Edit…")
  expect (tab.value("Seconds in Arabic"), tab.value("Seconds in English")) == ("2.5", "")
}

test "a dialogue that an earlier page wrote is played by nobody, in the browser or in a file" {
  phrases = `[[1,{"arabic":"بدي","sound":"biddi","meaning":"I want","arabic_length":10,"meaning_length":10}]]`
  dialogue = `{"scene":{"text":"At home.","length":20},"turns":[{"speaker":"a","phrase":1},{"speaker":"b","phrase":1}]}`
  clips = `[{"id":2,"content":{"teaching":1}},{"id":3,"content":{"dialogue":` + dialogue + "}}]"
  lesson = `{"title":"Old","phrases":` + phrases + `,"clips":` + clips + `,"next_id":4}`
  is_in_file = each(false, true)
  tab = if is_in_file { open_tab("/") } else { open_in_each_layout(lesson) }
  if is_in_file {
    open_file(tab, (`{"listen_and_repeat_lesson":` + lesson + "}").bytes)
  }

  expect tab.texts(css(".clip-row small")) == ["I want", "At home."]
  expect tab.texts(css(".transport time")) == ["0:00 / 0:13"]
}

test "a file that couldn't be added to is refused" {
  tab = open_with([talk(10)])
  open_file(tab, `{"listen_and_repeat_lesson":{"title":"Big","next_id":9223372036854775807}}`.bytes)
  expect tab.is_visible("“given.json” isn’t a lesson that this page can read.")
  expect tab.count(css(".lessons li")) == 1
}

test "a file is refused if it's near the last id, and otherwise takes a phrase and its clip" {
  set_time_limit(2m)
  last = Int.max_value()
  (next_id, is_opened) = each(
    (last - 1, false),
    (last - 2, false),
    (last - 1000, false),
    (last - 1_000_000_000, true),
    (9_007_199_254_740_993, true),
    (0, true),
    (Int.min_value(), true),
  )

  tab = open_with([])
  open_file(
    tab,
    json.fill(`{"listen_and_repeat_lesson":{"title":"Big","next_id":?}}`, next_id).bytes,
  )
  expect tab.texts(css("h1"))[0] == if is_opened { "Big" } else { "Coffee" }
  if not is_opened { tab.click("Close") }
  add_phrase(tab, "شاي", "tea")
  tab.reload()
  expect clip_titles(tab) == ["Teach شاي"]
}

test "a download has the earlier lessons, and opens as a separate course" {
  tab = open_shelf(course_with_tea())
  before = tab.texts(css(".clip-row time, .totals"))
  download_and_open(tab, "Two")
  expect tab.texts(css(".clip-row time, .totals")) == before

  tab.click("Lessons")
  expect tab.texts(css(".lessons :is(strong, .follows)"))
    == ["One", "Two", "Follows One", "One", "Two", "Follows One"]
  tab.click(css(".lessons li:nth-child(3) .plain"))
  pick_for_clip(tab, "Teach biddi at 0:00", "Remove")
  for (row, length) in [
    (css(".lessons li:nth-child(4) .plain"), "1:00"),
    (css(".lessons li:nth-child(2) .plain"), "1:21"),
  ] {
    tab.click("Lessons")
    tab.click(row)
    expect tab.has_text(css(".totals"), "{length} long")
  }
}

test "a file is refused if one of its earlier lessons couldn't be added to" {
  tab = open_with([])
  earlier = `"earlier":[[1,{"title":"Big","next_id":9223372036854775807}]]`
  open_file(tab, (`{"listen_and_repeat_lesson":{"title":"Two","follows":1},` + earlier + "}").bytes)
  expect tab.is_visible("“given.json” isn’t a lesson that this page can read.")
  expect tab.count(css(".lessons li")) == 1
}

test "a file can't follow a lesson that's already here" {
  tab = open_with([:teaching(want)])
  open_file(tab, `{"listen_and_repeat_lesson":{"title":"Two","follows":1}}`.bytes)
  expect tab.texts(css("h1, .follows")) == ["Two"]
}
