import test_tabs { css, wait }
import ../rules/helpers { talk }
import ../visits { clip_titles, open_with, pick_for_clip }

with test_tabs

test "the keys step, play and undo" {
  tab = open_with([talk(30), talk(30), talk(30)])
  for key in ["l", "l", "j"] { tab.press(key) }
  expect tab.value("Playhead") == "3"
  tab.press("k")
  expect tab.is_visible("Pause")
  pick_for_clip(tab, "Narration at 0:00", "Remove")
  tab.press("ctrl+z")
  expect clip_titles(tab).size == 3
  tab.press("?")
  expect tab.texts(css("dialog h2")) == ["How it works"]
}

test "typing in a form runs no shortcut" {
  tab = open_with([talk(30)])
  tab.press("n")
  tab.press_in("English", "k")
  tab.press("escape")
  expect tab.is_visible("Play")
}

test "no key sets the playhead running on a screen that has no Pause button" {
  set_time_limit(2m)
  tab = open_with([talk(300)])
  tab.click(each("Phrases", "Script"))
  for key in "abcdefghijklmnopqrstuvwxyz".chars {
    tab.press("{key}")
    wait(2s)
    tab.press("escape")

    // L steps to the end, so this steps back.
    if key == 'l' { tab.press("j") }
  }

  tab.click("Timeline")
  expect tab.value("Playhead") == "0"
}
