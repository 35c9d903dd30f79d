import test_tabs { BrowserTab, css, open_tab, role }
import ../rules/helpers {
  add_after, chat, coffee, course, course_with_tea, id_of, one, two, want, want_coffee,
}
import ../visits { begin_lesson, clip_titles, open_shelf, open_with, table_row }

with test_tabs

test "each phrase shows its words, its length and its place on the timeline" {
  tab = open_with([:teaching(coffee), :teaching(want), :practice(600)])
  tab.click("Phrases")
  expect table_row(tab, "I want") == ["بدي", "biddi", "I want", "1.0 s", "0:09", "2 of 4"]
  expect table_row(tab, "I want coffee")
    == ["بدي قهوة", "biddi gahwe", "I want coffee", "biddi + gahwe", "1.0 s", "Teach"]
}

test "a phrase can be put on the timeline from its row" {
  tab = open_with([])
  tab.click("Phrases")
  tab.click("Teach gahwe")
  tab.click("Timeline")
  expect clip_titles(tab) == ["Teach gahwe"]
}

test "deleting a word says what goes with it, and can be declined" {
  tab = open_with([:teaching(coffee), chat([want, coffee, coffee])])
  tab.click("Phrases")
  tab.click("Delete gahwe")
  expect tab.is_visible(
    "Its teaching clip goes too. Dialogues lose 2 lines. 1 phrase will no longer build on it."
  )
  tab.click("Cancel")
  tab.click("Delete gahwe")
  tab.click("Delete")
  expect tab.texts(css(".headword")) == ["بدي", "بدي قهوة"]
  tab.click("Timeline")
  expect clip_titles(tab) == ["Dialogue"]
}

test "deleting a dialogue's only phrase says that the dialogue goes too" {
  tab = open_with([chat([want_coffee]), chat([want, want_coffee])])
  tab.click("Phrases")
  tab.click("Delete biddi gahwe")
  expect tab.is_visible("Dialogues lose 2 lines. That’s all of 1 dialogue, which goes too.")
}

test "earlier phrases can be shown, each with the lesson that last taught it" {
  var shelf = course_with_tea()
  shelf.change(one, lesson => lesson.remove_clip(lesson.clips[2].id))
  shelf.change(two, lesson => lesson.insert_clip(0, :teaching(id_of(lesson, "gahwe"))))
  shelf.last_opened = add_after(edit shelf, two, "Three")
  tab = open_shelf(shelf)
  tab.click("Phrases")
  expect tab.count(css(".headword")) == 0
  tab.click("Show earlier lessons’ phrases")
  expect table_row(tab, "I want") == ["بدي", "biddi", "I want", "1.0 s", "One", "Teach again"]
  expect table_row(tab, "coffee")[4] == "Two" and table_row(tab, "tea")[4] == "Two"
  expect table_row(tab, "I want coffee")[4..] == ["1.0 s", "Teach"]
}

test "an earlier phrase can be taught again, but is only edited where it was entered" {
  tab = open_shelf(course())
  tab.click("Phrases")
  tab.click("Show earlier lessons’ phrases")
  tab.click("Teach gahwe again")
  tab.click("Show earlier lessons’ phrases")
  expect tab.texts(css(".headword")) == ["قهوة"] and table_row(tab, "coffee")[4] == "Two"
  expect not tab.is_visible("Edit gahwe") and not tab.is_visible("Delete gahwe")

  tab.click("Timeline")
  tab.click(css(".clip-row button"))
  expect tab.texts(role(:menuitem)) == ["Play from here", "Remove"]
  tab.press("escape")

  tab.click("Phrases")
  tab.click("Open One to edit gahwe")
  expect tab.is_visible("Edit gahwe") and tab.is_visible("Delete gahwe")
}

test "an earlier phrase has the color that it has in its own lesson" {
  tab = open_tab("/")
  dots = ["بدي", "قهوة"].map(arabic => css(".headword", text: arabic))
  tab.click("Phrases")
  colors = dots.map(dot => tab.attribute(dot, "style"))
  expect colors[0] != colors[1]

  begin_lesson(tab, "Two", follows: "Coffee on Rainbow Street")
  tab.click("Show earlier lessons’ phrases")
  expect dots.map(dot => tab.attribute(dot, "style")) == colors
}
