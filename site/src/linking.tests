// The form's offer to link a word to the phrases that have it, in this lesson and in later ones.
import test_tabs { BrowserTab, css, open_tab, role }
import ./rules/helpers { add_after, enter, one, two }
import ./rules/lesson { Lesson }
import ./rules/shelf { Shelf }
import ./state/speech { Speech }
import ./visits {
  FakeSpeech, add_phrase, clip_titles, open_lesson, open_one_and_two, open_shelf, table_row,
}

with test_tabs
with Speech = FakeSpeech { has_arabic: true }

const offer = "Make “biddi mayy” and “mayy bārde” in Two build on this"

// One teaches "biddi mayy", and Two "mayy bārde". Each has a tab, which shows its phrases.
fn open_course() -> (BrowserTab, BrowserTab) {
  var lesson = Lesson("One")
  enter(edit lesson, "بدي مي", "biddi mayy", "I want water")
  var shelf = Shelf(lesson)
  _ = add_after(edit shelf, one, "Two")
  shelf.change(two, later => enter(edit later, "مي باردة", "mayy bārde", "cold water"))

  (first, second) = (open_shelf(shelf), open_tab("/"))
  open_lesson(second, "Two")
  for tab in [first, second] { tab.click("Phrases") }
  (first, second)
}

fn type_water(tab: BrowserTab, arabic: Str) {
  tab.click("Add a phrase")
  tab.type(role(:field, "Arabic"), arabic)
  tab.type("English", "water")
  tab.type("In Latin letters (optional)", "mayy")
}

// The cell after each phrase's English, which is its length if it builds on nothing.
fn links(first: BrowserTab, second: BrowserTab) -> List<Text> {
  [table_row(first, "I want water")[3], table_row(second, "cold water")[3]]
}

test "one box links a new word in this lesson and a later one, and one Undo takes it all back" {
  (first, second) = open_course()
  type_water(first, "مي")
  expect first.is_checked(offer)
  first.click("Save")
  expect links(first, second) == ["mayy", "mayy"]
  first.click("Timeline")
  expect clip_titles(first) == ["Teach mayy", "Teach biddi mayy"]

  first.click("Undo")
  expect clip_titles(first) == ["Teach biddi mayy"]
  first.click("Phrases")
  expect first.texts(css(".headword")) == ["بدي مي"] and links(first, second) == ["1.0 s", "1.0 s"]
}

test "a corrected word has the same box, and isn't offered again once she has unticked it" {
  (first, second) = open_course()
  type_water(first, "ماي")
  first.click("Save")
  first.click("Edit mayy")
  first.type(role(:field, "Arabic"), "مي")
  first.click(offer)
  first.click("Save")
  expect links(first, second) == List.filled(2, "Has mayy, but isn’t linked")

  first.click("Edit mayy")
  first.type("English", "some water")
  expect first.count(css("dialog input[type=checkbox]")) == 0
  first.click("Save")
  expect links(first, second) == List.filled(2, "Has mayy, but isn’t linked")
}

test "a new word is linked to a later lesson's phrase that has it, unless she says not to" {
  (first, second) = open_one_and_two()
  add_phrase(second, "بدي مي", "I want water")
  second.click("Phrases")
  first.press("n")
  first.type(role(:field, "Arabic"), "مي")
  first.type("English", "water")
  is_declined = each(false, true)
  if is_declined { first.click("Make “بدي مي” in Two build on this") }
  first.click("Save")
  expect table_row(second, "I want water")[2].starts_with("biddi + مي") == not is_declined

  first.click("Undo")
  expect table_row(second, "I want water")[2] == "biddi" and second.count(css(".headword")) == 3
}
