// Lessons that earlier versions of the page saved, which have to go on opening as they did.
import json
import test_tabs { BrowserTab, css, open_tab }
import ./rules/borrowing { without_unused }
import ./rules/helpers { lesson_of, talk, taught_twice }
import ./visits { clip_times, clip_titles, open_file, open_text, pick_for_clip }

with test_tabs

// Opens the page on this one lesson, as each layout of the saved text had it.
fn open_in_each_layout(lesson: Str) -> BrowserTab {
  shelf = `"lessons":[[1,` + lesson + `]],"last_opened":1,"next_id":2}`
  open_text(each("\{", `{"stet_version":2,`) + shelf)
}

test "lessons are read as each earlier page wrote them" {
  phrases = `[[1,{"arabic":"بدي","sound":"biddi","meaning":"I want","arabic_length":25,"meaning_length":12,"builds_on":[]}]]`
  clips = `[{"id":2,"content":{"narration":{"text":"A story.","length":70}}},{"id":3,"content":{"teaching":1}}]`
  lesson = `{"title":"Old","phrases":` + phrases + `,"clips":` + clips + `,"next_id":4}`
  tab = open_in_each_layout(lesson)
  expect clip_times(tab) == ["0:00", "0:07"]
  pick_for_clip(tab, "Teach biddi at 0:07", "Edit…")
  expect (tab.value("Seconds in Arabic"), tab.value("Seconds in English")) == ("2.5", "")
}

test "a dialogue that an earlier page wrote is played by nobody, in the browser or in a file" {
  phrases = `[[1,{"arabic":"بدي","sound":"biddi","meaning":"I want","arabic_length":10,"meaning_length":10}]]`
  dialogue = `{"scene":{"text":"At home.","length":20},"turns":[{"speaker":"a","phrase":1},{"speaker":"b","phrase":1}]}`
  clips = `[{"id":2,"content":{"teaching":1}},{"id":3,"content":{"dialogue":` + dialogue + "}}]"
  lesson = `{"title":"Old","phrases":` + phrases + `,"clips":` + clips + `,"next_id":4}`
  is_in_file = each(false, true)
  tab = if is_in_file { open_tab("/") } else { open_in_each_layout(lesson) }
  if is_in_file {
    open_file(tab, (`{"listen_and_repeat_lesson":` + lesson + "}").bytes)
  }

  expect tab.texts(css(".clip-row small")) == ["I want", "At home."]
  expect tab.texts(css(".transport time")) == ["0:00 / 0:13"]
}

test "a saved lesson that teaches a phrase twice loses its second clip, and nothing else" {
  lessons = "[[1,{taught_twice()}],[2,{json.encode(without_unused(lesson_of([talk(10)])))}]]"
  tab = open_text(`{"lessons":` + lessons + `,"last_opened":1,"next_id":3}`)
  expect clip_titles(tab) == ["Teach biddi", "Narration"]
  tab.click("Lessons")
  expect tab.texts(css(".lessons small")) == ["3 phrases · 2 clips", "3 phrases · 1 clip"]
}
