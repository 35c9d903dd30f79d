import test_tabs { css }
import ../rules/helpers { course_with_tea, want }
import ../visits { clip_times, open_shelf, open_with }

with test_tabs

test "each slider changes where the reviews fall" {
  tab = open_with([:teaching(want), :practice(6000)])
  tab.type("First review after", "10")
  tab.type("Each wait grows", "40")
  tab.type("Reviews of each phrase", "3")
  tab.type("Time to think", "6")
  expect tab.texts(css(".slider b")) == ["10 s", "× 4.0", "3", "6 s"]
  expect tab.texts(css(".pacing li"))
    == ["10 s to 20 s", "40 s to 1 min 20 s", "2 min 40 s to 5 min 20 s"]

  // A review now takes 10 s.
  expect tab.name_of(css(".thread")) == "biddi: taught at 0:00, reviewed at 0:19, 1:09, 3:59"
}

test "all the moves of one slider are undone together" {
  tab = open_with([:teaching(want)])
  for seconds in ["9", "10", "11"] { tab.type("First review after", seconds) }
  tab.type("Time to think", "4")
  tab.click("Undo")
  expect tab.texts(css(".slider b")) == ["11 s", "× 3.0", "4", "2 s"]
  tab.click("Undo")
  expect tab.value("First review after") == "8" and tab.is_disabled("Undo")
}

test "the warm-up begins at three minutes, and moves the clips" {
  tab = open_shelf(course_with_tea())
  expect tab.texts(css(".slider b"))[4] == "3 min" and clip_times(tab)[0] == "0:18"
  expect ["min", "max", "step"].map(name => tab.attribute("Warm-up of at most", name) else "")
    == ["0", "600", "10"]
  tab.type("Warm-up of at most", "10")
  tab.reload()
  expect tab.texts(css(".slider b"))[4] == "10 s" and clip_times(tab)[0] == "0:06"
}
