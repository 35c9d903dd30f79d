import test_tabs { BrowserTab, css, wait }
import ../rules/helpers {
  coffee, course, course_with_misses, enter, one, talk, two, want, want_coffee,
}
import ../visits { open_shelf, open_with }

with test_tabs

// Measures where these marks are drawn, in whole seconds of a lesson that's `length` seconds long.
fn drawn(tab: BrowserTab, selector: Str, length: F64) -> List<(F64, F64)> {
  cloth = tab.bounding_box(css("#cloth"))
  tab.bounding_boxes(css(selector)).map(box => {
    start = (box.x - cloth.x) / cloth.width * length
    (start.round(), (start + box.width / cloth.width * length).round())
  })
}

test "clips, reviews and windows are drawn at their times" {
  tab = open_with([:teaching(want), :practice(1200)])
  expect tab.texts(css(".totals")) == ["2:11 long · 3 of 4 reviews woven in · 1 min 41 s of quiet"]
  expect drawn(tab, ".lane .clip", 131.0) == [(0.0, 9.0), (9.0, 12.0)]
  expect drawn(tab, ".lane .review", 131.0) == [(17.0, 23.0), (47.0, 53.0), (125.0, 131.0)]
  expect drawn(tab, ".thread .taught", 131.0) == [(0.0, 9.0)]
  expect drawn(tab, ".thread .asked", 131.0) == [(17.0, 23.0), (47.0, 53.0), (125.0, 131.0)]
  expect drawn(tab, ".thread .window", 131.0) == [(17.0, 25.0), (47.0, 71.0), (125.0, 131.0)]
  expect drawn(tab, ".thread path", 131.0) == [(9.0, 17.0), (23.0, 47.0), (53.0, 125.0)]
  expect drawn(tab, ".tick", 131.0).map(it => it.0) == [0.0, 30.0, 60.0, 90.0, 120.0]
  expect tab.texts(css(".tick")) == ["0:00", "0:30", "1:00", "1:30", "2:00"]
}

test "a missed window is drawn where it was" {
  tab = open_with([:teaching(want), talk(300), talk(50)])
  expect drawn(tab, ".thread .missed", 50.0) == [(17.0, 25.0)]
}

test "each thread says how many of its reviews fit, and when they are" {
  tab = open_with([:teaching(want), :teaching(coffee), :teaching(want_coffee)])
  expect tab.texts(css(".thread-name .arabic")) == ["بدي", "قهوة", "بدي قهوة"]
  expect tab.texts(css(".thread-name small")) == ["1/4", "1/4", "0/4"]
  expect tab.count(css(`[aria-label="biddi: taught at 0:00, reviewed at 0:18"]`)) == 1
  expect tab.count(css(`[aria-label="biddi gahwe: taught at 0:32, never reviewed"]`)) == 1
}

test "zooming in doubles the chart's width" {
  tab = open_with([:teaching(want), :practice(1200)])
  expect tab.is_disabled("Zoom out")
  before = tab.bounding_box(css("#cloth")).width
  tab.click("Zoom in")
  expect (tab.bounding_box(css("#cloth")).width - 2.0 * before).abs() < 1.0
}

test "a chart that's zoomed in follows the playhead" {
  tab = open_with([:teaching(want), :practice(1200)])
  for _ in 0..3 { tab.click("Zoom in") }
  tab.type("Playhead", "100")
  wait(1s)
  expect tab.bounding_box(css(".playhead")).overlaps(tab.bounding_box(css("#scroller")))
}

test "recalls are drawn at their times, and counted apart from reviews" {
  tab = open_shelf(course_with_misses())
  expect tab.texts(css(".totals"))
    == ["1:00 long · 2 of 8 reviews woven in · 4 of 8 recalls · 3 s of quiet"]
  times = [(0.0, 6.0), (33.0, 39.0), (39.0, 45.0), (45.0, 51.0)]
  expect drawn(tab, ".lane .recall", 60.0) == times and drawn(tab, ".recalls span", 60.0) == times
  expect drawn(tab, ".lane .review", 60.0) == [(24.0, 30.0), (54.0, 60.0)]
  expect tab.name_of(css(".recalls")) == "Recalls: f at 0:00, e at 0:33, d at 0:39, c at 0:45"
}

test "sixty recalls take one row, and leave the lesson's own threads in view" {
  var shelf = course()
  shelf.change(one, lesson => for at in 0..57 { enter(edit lesson, "كلمة", "{at}", "word") })
  shelf.change(two, lesson => {
    lesson.pace.warm_up_seconds = 600
    enter(edit lesson, "شاي", "shāy", "tea")
  })

  tab = open_shelf(shelf)
  expect tab.texts(css(".thread-name small")) == ["60/60", "0/4"] and tab.count(css(".thread")) == 2
  marks = tab.bounding_boxes(css(".recalls span"))
  expect marks.size == 60 and marks.all(mark => mark.width >= 5.0)
}
