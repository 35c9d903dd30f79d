import test_tabs { BrowserTab, css }
import ../rules/helpers { coffee, want, want_coffee }
import ../visits { clip_titles, open_with }

with test_tabs

// Lifts the first clip, and holds it this far along the lane.
fn carry_first_clip(tab: BrowserTab, share: F64) {
  width = tab.bounding_box(css("#lane")).width
  tab.point_at(css("#lane"), 8.0, 20.0)
  tab.pointer_down()
  tab.point_at(css("#lane"), 30.0, 20.0)
  tab.point_at(css("#lane"), width * share, 20.0)
}

test "dragging a word past a phrase's reviews takes those reviews away" {
  tab = open_with([:teaching(want), :teaching(coffee), :teaching(want_coffee), :practice(600)])
  expect tab.texts(css(".thread-name small")) == ["2/4", "2/4", "2/4"]
  carry_first_clip(tab, 0.95)
  expect tab.is_visible(css(".landing"))
  tab.pointer_up()
  expect clip_titles(tab) == ["Teach gahwe", "Teach biddi gahwe", "Practice", "Teach biddi"]
  expect tab.texts(css(".thread-name small")) == ["2/4", "0/4", "0/4"]
}

test "a clip lands after the ones whose middles it has passed" {
  // The other two clips are at 0:09 to 0:18, and 0:32 to 0:41.
  tab = open_with([:teaching(want), :teaching(coffee), :teaching(want_coffee)])
  carry_first_clip(tab, 35.0 / 41.0)
  tab.pointer_up()
  expect clip_titles(tab) == ["Teach gahwe", "Teach biddi", "Teach biddi gahwe"]
}

test "Escape puts a clip back" {
  tab = open_with([:teaching(want), :teaching(coffee)])
  carry_first_clip(tab, 0.95)
  tab.press("escape")
  tab.pointer_up()
  expect clip_titles(tab) == ["Teach biddi", "Teach gahwe"]
  expect tab.is_disabled("Undo") and not tab.is_visible(css(".landing"))
}

test "a click on a clip takes the playhead to its start" {
  tab = open_with([:teaching(want), :teaching(coffee)])
  tab.click(css(".lane .clip:nth-child(2)"))
  expect tab.value("Playhead") == "9"
}

test "a mark shows where the clip will land" {
  tab = open_with([:teaching(want), :teaching(coffee), :teaching(want_coffee)])
  carry_first_clip(tab, 35.0 / 41.0)
  (lane, mark) = (tab.bounding_box(css("#lane")), tab.bounding_box(css(".landing")))
  expect ((mark.x - lane.x) / lane.width * 41.0).round() == 32.0
}
