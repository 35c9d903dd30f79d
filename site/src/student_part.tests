// Choosing the student's part in a dialogue, and what the page then shows, says and saves.
import test_tabs { BrowserTab, css, open_tab, wait }
import ./rules/clips { Speaker }
import ./rules/helpers { add_after, chat, coffee, greeting, greetings, one, two, want }
import ./rules/shelf { Shelf }
import ./state/speech { Speech }
import ./visits {
  FakeSpeech, download_and_open, download_script, open_shelf, open_with, pick_for_clip, table_row,
  totals,
}

with test_tabs
with Speech = FakeSpeech { has_arabic: true }

fn open_greetings(student: Speaker?) -> BrowserTab { open_shelf(Shelf(greetings(student))) }

fn choose_part(tab: BrowserTab, clip: Str, part: Str) {
  tab.click("Timeline")
  pick_for_clip(tab, clip, "Edit…")
  tab.type("The student plays", part)
  tab.click("Save")
}

fn notes(tab: BrowserTab) -> List<Text> { tab.texts(css(".clip-row .part")) }

test "the student plays nobody in a new dialogue, unless she chooses" {
  tab = open_with([:teaching(want)])
  for part in ["", "Speaker A"] {
    tab.click("Add")
    tab.click("Dialogue…")
    expect tab.value("The student plays") == ""
    tab.type("The narrator sets the scene", "At home.")
    tab.click("Add a line")
    if not part.is_empty() { tab.type("The student plays", part) }
    tab.click("Save")
  }

  expect tab.texts(css(".clip-row small"))
    == ["I want", "At home.", "At home.", "The student plays Speaker A"]
}

test "the choice is listed, saved and undone" {
  tab = open_greetings(none)
  expect notes(tab).is_empty() and totals(tab).starts_with("1:06 long")
  choose_part(tab, "Dialogue at 0:24", "Speaker A")
  tab.reload()
  expect notes(tab) == ["The student plays Speaker A"]
  expect totals(tab).starts_with("1:03 long · 4 of 8 reviews woven in")
  as_a = download_script(tab)

  choose_part(tab, "Dialogue at 0:32", "Speaker B")
  expect notes(tab) == ["The student plays Speaker B"] and totals(tab).starts_with("1:02 long")
  tab.click("Undo")
  expect download_script(tab) == as_a

  choose_part(tab, "Dialogue at 0:32", "Nobody")
  expect notes(tab).is_empty() and totals(tab).starts_with("1:06 long")
}

test "the list counts the student's lines that can't be asked for yet" {
  tab = open_with([chat([want, want, coffee], student: :a), :teaching(want)])
  pick_for_clip(tab, "Dialogue at 0:00", "Add a copy")
  expect notes(tab) == [
    "The student plays Speaker A",
    "2 lines aren’t asked for, as a word isn’t taught yet",
    "The student plays Speaker A",
    "1 line isn’t asked for, as a word isn’t taught yet",
  ]
}

test "her choice and another tab's scene and lines are all kept, whichever is saved first" {
  set_time_limit(3m)
  tab = open_greetings(none)
  other = open_tab("/")
  for each_tab in [tab, other] { pick_for_clip(each_tab, "Dialogue at 0:24", "Edit…") }
  tab.type("The student plays", "Speaker B")
  other.type("The narrator sets the scene", "In the street.")
  other.click("Remove line 3")
  for each_tab in each([tab, other], [other, tab]) { each_tab.click("Save") }
  expect download_script(tab).contains("""
    Dialogue
      0:24.0  Narrator   In the street.
      0:27.0  Speaker A  marhaba / مرحبا
      0:28.0  Narrator   Say “hello”.
      0:30.0  Silence    (3.0 s) The student answers.
      0:33.0  Speaker B  marhaba / مرحبا


    """)
}

test "the playhead and the voices have the prompt, the silence and the answer" {
  tab = open_greetings(:a)
  pick_for_clip(tab, "Dialogue at 0:32", "Play from here")
  wait(3.5s)
  expect tab.texts(css(".stage p")) == ["Narrator · Dialogue", "Say “hello”."]
  wait(2s)
  expect tab.texts(css(".stage p")) == ["Silence · Dialogue", "The student answers.", "“hello”"]
  wait(3s)
  expect tab.texts(css(".stage p")) == ["Speaker A · Dialogue", "مرحبا", "marhaba · hello"]
  expect tab.texts(css(".progress .current")) == ["Answer"] and tab.count(css(".is-asking")) == 0
  wait(7s)
  expect Speech.say.calls.map(call => "{call.args.language}: {call.args.text}") == [
    "en: At the door.",
    "en: Say “hello”.",
    "ar: مرحبا",
    "ar: مرحبا",
    "en: Say “thank you”.",
    "ar: شكراً",
  ]
}

test "the script and its files have them as lines of the dialogue" {
  tab = open_greetings(:a)
  expect download_script(tab, format: "Spreadsheet")
    .contains("40.0,1.0,Dialogue,Answer,Speaker A,مرحبا,marhaba,hello")
  expect download_script(tab, format: "Labels for Audacity")
    .contains("35.0\t37.0\tNarrator: Say “hello”.\n")
  expect table_row(tab, "0:35.0") == ["0:35.0", "Prompt", "Narrator", "Say “hello”.", "2.0 s"]
  expect table_row(tab, "0:37.0")
    == ["0:37.0", "Silence", "Silence", "The student answers.", "3.0 s"]
  expect table_row(tab, "0:40.0") == ["0:40.0", "Answer", "Speaker A", "مرحبا marhaba", "1.0 s"]
}

test "a later lesson that's downloaded and opened has the same script" {
  var shelf = Shelf(greetings(:a))
  shelf.last_opened = add_after(edit shelf, one, "Two")
  shelf.change(two, lesson => lesson.insert_clip(0, greeting(lesson, :a)))
  tab = open_shelf(shelf)
  before = download_script(tab)
  expect before.contains("0:22.0  Narrator   Say “thank you”.")
  download_and_open(tab, "Two")
  tab.click("Lessons")
  expect tab.texts(css(".lessons strong")) == ["One", "Two", "One", "Two"]
  expect tab.count(css(".lessons li.open:last-child")) == 1
  tab.click("Close")
  expect download_script(tab) == before
}
