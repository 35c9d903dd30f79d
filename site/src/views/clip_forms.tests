import test_tabs { css, open_tab, wait }
import ../rules/helpers { chat, coffee, talk, want, want_coffee }
import ../visits { clip_times, clip_titles, open_with, pick_for_clip }

with test_tabs

test "a dialogue plays the lines that were left in its form" {
  tab = open_with([])
  tab.click("Add")
  tab.click("Dialogue…")
  tab.type("The narrator sets the scene", "At the\nstand.")
  expect tab.is_disabled("Save")
  for _ in 0..3 { tab.click("Add a line") }
  tab.type("Line 2", "gahwe (coffee)")
  tab.click("Remove line 1")
  tab.click("Save")
  expect tab.texts(css(".stage .words")) == ["At the stand."]
  tab.click("Next line")
  expect tab.texts(css(".stage p")) == ["Speaker B · Dialogue", "قهوة", "gahwe · coffee"]
  tab.click("Next line")
  expect tab.texts(css(".stage p")) == ["Speaker A · Dialogue", "بدي", "biddi · I want"]
}

test "a narration takes as long as she says" {
  tab = open_with([talk(10), :teaching(want)])
  pick_for_clip(tab, "Narration at 0:00", "Edit…")
  expect tab.value("Seconds to say it") == "1.0"
  tab.type("What the narrator says", "Welcome back.")
  tab.type("Seconds to say it", "12")
  tab.click("Save")
  expect tab.texts(css(".clip-row :is(small, time)")) == ["Welcome back.", "0:00", "I want", "0:12"]
}

test "practice and teaching clips are added ahead of the farewell" {
  tab = open_with([:teaching(want), talk(10)])
  tab.click("Add")
  tab.click("Teach gahwe")
  tab.click("Add")
  tab.click("Practice…")
  tab.type("Up to 1 min", "900")
  tab.click("Save")
  expect tab.texts(css(".clip-row small"))
    == ["I want", "coffee", "Reviews for up to 1 min 30 s", "A story."]
}

test "a clip can be copied, and played from its start" {
  tab = open_with([chat([want, coffee]), :teaching(want_coffee)])
  pick_for_clip(tab, "Dialogue at 0:00", "Add a copy")
  pick_for_clip(tab, "Dialogue at 0:13", "Play from here")
  wait(1.5s)
  expect tab.texts(css(".transport time")) == ["0:14 / 0:17"]
}

test "a clip that another tab removes while it's being edited is saved as a new one" {
  tab = open_with([talk(10)])
  pick_for_clip(tab, "Narration at 0:00", "Edit…")
  pick_for_clip(open_tab("/"), "Narration at 0:00", "Remove")
  tab.click("Save")
  expect clip_titles(tab) == ["Narration"]
}

test "a length that she typed is kept when the text changes, even if it was just what's guessed" {
  tab = open_with([talk(10), :teaching(want)])
  pick_for_clip(tab, "Narration at 0:00", "Edit…")
  tab.type("What the narrator says", "Welcome to lesson two.")
  tab.type("Seconds to say it", "2")
  tab.click("Save")
  pick_for_clip(tab, "Narration at 0:00", "Edit…")
  tab.type("What the narrator says", "Welcome to lesson 2.1, and good luck to you.")
  tab.click("Save")
  expect clip_times(tab) == ["0:00", "0:02"]
}
