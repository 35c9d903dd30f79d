import json
import test_tabs { css, open_tab }
import ../rules/helpers { course_with_tea, talk, taught_twice, want }
import ../visits {
  add_phrase, begin_lesson, clip_titles, download_and_open, open_file, open_shelf, open_with,
  pick_for_clip,
}

with test_tabs

test "a downloaded lesson opens in another browser" {
  tab = open_with([:teaching(want), talk(10)])
  tab.click("Lessons")
  tab.click("Download Coffee")
  other = open_tab("/", browser: "phone")
  open_file(other, tab.downloads()[0].body)
  expect clip_titles(other) == ["Teach biddi", "Narration"]
}

test "a download has the earlier lessons, and opens as a separate course" {
  tab = open_shelf(course_with_tea())
  before = tab.texts(css(".clip-row time, .totals"))
  download_and_open(tab, "Two")
  expect tab.texts(css(".clip-row time, .totals")) == before

  tab.click("Lessons")
  expect tab.texts(css(".lessons :is(strong, .follows)"))
    == ["One", "Two", "Follows One", "One", "Two", "Follows One"]
  tab.click(css(".lessons li:nth-child(3) .plain"))
  pick_for_clip(tab, "Teach biddi at 0:00", "Remove")
  for (row, length) in [
    (css(".lessons li:nth-child(4) .plain"), "1:00"),
    (css(".lessons li:nth-child(2) .plain"), "1:21"),
  ] {
    tab.click("Lessons")
    tab.click(row)
    expect tab.has_text(css(".totals"), "{length} long")
  }
}

test "a file can't follow a lesson that's already here" {
  tab = open_with([:teaching(want)])
  open_file(tab, `{"listen_and_repeat_lesson":{"title":"Two","follows":1}}`.bytes)
  expect tab.texts(css("h1, .follows")) == ["Two"]
}

test "a file that isn't a lesson is refused" {
  tab = open_with([talk(10)])
  open_file(tab, each("", `{"title":"Shopping"}`).bytes)
  expect tab.is_visible("“given.json” isn’t a lesson that this page can read.")
  expect tab.count(css(".lessons li")) == 1
}

test "a lesson's file that's cut short is refused, though its earlier lesson is whole" {
  tab = open_tab("/")
  begin_lesson(tab, "Two", follows: "Coffee on Rainbow Street")
  tab.click("Lessons")
  tab.click("Download Two")
  tab.click("Close")
  file = tab.downloads()[0].body
  open_file(tab, file[..file.size - 1])
  expect tab.is_visible("“given.json” isn’t a lesson that this page can read.")
  expect tab.count(css(".lessons li")) == 2
}

test "a file that teaches a phrase twice is refused" {
  tab = open_with([talk(10)])
  open_file(tab, (`{"listen_and_repeat_lesson":` + taught_twice() + "}").bytes)
  expect tab.is_visible("“given.json” isn’t a lesson that this page can read.")
  expect tab.count(css(".lessons li")) == 1
}

test "a file that couldn't be added to is refused" {
  tab = open_with([talk(10)])
  open_file(tab, `{"listen_and_repeat_lesson":{"title":"Big","next_id":9223372036854775807}}`.bytes)
  expect tab.is_visible("“given.json” isn’t a lesson that this page can read.")
  expect tab.count(css(".lessons li")) == 1
}

test "a file is refused if it's near the last id, and otherwise takes a phrase and its clip" {
  set_time_limit(2m)
  last = Int.max_value()
  (next_id, is_opened) = each(
    (last - 1, false),
    (last - 2, false),
    (last - 1000, false),
    (last - 1_000_000_000, true),
    (9_007_199_254_740_993, true),
    (0, true),
    (Int.min_value(), true),
  )

  tab = open_with([])
  open_file(
    tab,
    json.fill(`{"listen_and_repeat_lesson":{"title":"Big","next_id":?}}`, next_id).bytes,
  )
  expect tab.texts(css("h1"))[0] == if is_opened { "Big" } else { "Coffee" }
  if not is_opened { tab.click("Close") }
  add_phrase(tab, "شاي", "tea")
  tab.reload()
  expect clip_titles(tab) == ["Teach شاي"]
}

test "a file is refused if one of its earlier lessons couldn't be added to" {
  tab = open_with([])
  earlier = `"earlier":[[1,{"title":"Big","next_id":9223372036854775807}]]`
  open_file(tab, (`{"listen_and_repeat_lesson":{"title":"Two","follows":1},` + earlier + "}").bytes)
  expect tab.is_visible("“given.json” isn’t a lesson that this page can read.")
  expect tab.count(css(".lessons li")) == 1
}
