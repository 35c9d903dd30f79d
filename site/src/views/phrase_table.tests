import test_tabs { BrowserTab, css }
import ../rules/helpers { chat, coffee, want, want_coffee }
import ../visits { clip_titles, open_with, table_row }

with test_tabs

test "each phrase shows its words, its length and its place on the timeline" {
  tab = open_with([:teaching(coffee), :teaching(want), :practice(600)])
  tab.click("Phrases")
  expect table_row(tab, "I want") == ["بدي", "biddi", "I want", "1.0 s", "0:09", "2 of 4"]
  expect table_row(tab, "I want coffee")
    == ["بدي قهوة", "biddi gahwe", "I want coffee", "biddi + gahwe", "1.0 s", "Teach"]
}

test "a phrase can be put on the timeline from its row" {
  tab = open_with([])
  tab.click("Phrases")
  tab.click("Teach gahwe")
  tab.click("Timeline")
  expect clip_titles(tab) == ["Teach gahwe"]
}

test "deleting a word says what goes with it, and can be declined" {
  tab = open_with([:teaching(coffee), chat([want, coffee, coffee])])
  tab.click("Phrases")
  tab.click("Delete gahwe")
  expect tab.is_visible(
    "Its teaching clip goes too. Dialogues lose 2 lines. 1 phrase will no longer build on it."
  )
  tab.click("Cancel")
  tab.click("Delete gahwe")
  tab.click("Delete")
  expect tab.texts(css(".headword")) == ["بدي", "بدي قهوة"]
  tab.click("Timeline")
  expect clip_titles(tab) == ["Dialogue"]
}

test "deleting a dialogue's only phrase says that the dialogue goes too" {
  tab = open_with([chat([want_coffee]), chat([want, want_coffee])])
  tab.click("Phrases")
  tab.click("Delete biddi gahwe")
  expect tab.is_visible("Dialogues lose 2 lines. That’s all of 1 dialogue, which goes too.")
}
