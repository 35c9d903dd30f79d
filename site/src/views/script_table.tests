import csv
import test_tabs { BrowserTab, css, open_tab }
import ../rules/helpers { chat, course, want }
import ../rules/sample
import ../rules/weave { weave }
import ../visits { download_script, open_shelf, open_with, patch_saved, script_formats, table_row }

with test_tabs

// A short lesson that has one review, and misses another.
fn open_short() -> BrowserTab {
  tab = open_with([:teaching(want), :practice(100)])
  tab.type("Reviews of each phrase", "2")
  tab
}

test "the script has a review's three lines, with their times" {
  tab = open_with([:teaching(want), :practice(100)])
  tab.click("Script")
  expect tab.is_visible("10 lines · 0:23 long")
  expect table_row(tab, "0:17.0")
    == ["0:17.0", "Review 1 of biddi", "Prompt", "Narrator", "How do you say “I want”?", "2.0 s"]
  expect table_row(tab, "0:19.0")
    == ["0:19.0", "Silence", "Silence", "The student answers.", "3.0 s"]
  expect table_row(tab, "0:22.0") == ["0:22.0", "Answer", "Teacher", "بدي biddi", "1.0 s"]
}

test "an empty lesson has nothing to download" {
  tab = open_with([])
  tab.click("Script")
  expect tab.has_text(css(".script"), "Put a clip on the timeline")
    and not tab.is_visible("Download")
}

test "the text has every line, and then the reviews that didn't fit" {
  expect download_script(open_short()) == """
    Coffee
    Recording script, 0:23 long

    Teach biddi
      0:00.0  Narrator   Here’s how to say “I want”.
      0:03.0  Teacher    biddi / بدي
      0:04.0  Silence    (2.0 s) The student repeats it.
      0:06.0  Teacher    biddi / بدي
      0:07.0  Silence    (2.0 s) The student repeats it.

    Practice
      0:09.0  Narrator   Keep walking, and answer when you’re asked.

    Quiet
      0:12.0  Silence    (5.0 s) The student walks on.

    Review 1 of biddi
      0:17.0  Narrator   How do you say “I want”?
      0:19.0  Silence    (3.0 s) The student answers.
      0:22.0  Teacher    biddi / بدي

    Reviews that didn’t fit

    biddi
      Review 2, 0:47–1:11. The lesson ends first.

    """
}

data SheetRow { start: Text, length: Text, part: Text, arabic: Text, english: Text }

SheetRow is csv.Csv {
  start as "Start (s)"
  length as "Length (s)"
  part as "Part"
  arabic as "Arabic"
  english as "English"
}

test "the spreadsheet has a row for each line" {
  rows = csv.decode<SheetRow>(download_script(open_short(), format: "Spreadsheet"), ',')
  expect rows.size == 10
  expect rows[9]
    == SheetRow { start: "22.0", length: "1.0", part: "Answer", arabic: "بدي", english: "I want" }
}

test "each label has its start and its end" {
  labels = download_script(open_short(), format: "Labels for Audacity")
  expect labels.lines()[8..]
    == ["19.0\t22.0\tSilence: (3.0 s) The student answers.", "22.0\t23.0\tTeacher: biddi / بدي"]
}

test "the sample's three files are those of the timeline that's on the page" {
  tab = open_tab("/")
  for format in script_formats { _ = download_script(tab, format: format) }
  woven = weave(sample.coffee_lesson())
  expect tab.downloads().map(file => file.body) == [
    script.as_text(woven).into_bytes(),
    script.as_csv(woven).into_bytes(),
    script.as_labels(woven).into_bytes(),
  ]
}

test "a long script is printed with every line, and not just those in view" {
  tab = open_tab("/")
  tab.click("Script")
  tab.set_printing(true)
  starts =
    script.entries(weave(sample.coffee_lesson())).map(entry => timecode(entry.line.span.start))
  expect starts.size > 100 and tab.texts(css("tbody tr > :first-child:not([colspan])")) == starts
}

// The form won't save a phrase with no Arabic, but a file may have one.
fn open_without_arabic() -> BrowserTab {
  tab = open_with([:teaching(want), chat([want]), :practice(100)])
  patch_saved(tab, `"بدي"`, `""`)
  tab
}

test "a phrase with no Arabic doesn't have the teacher say its English" {
  tab = open_without_arabic()
  tab.click("Script")
  expect table_row(tab, "0:03.0") == ["0:03.0", "Listen", "Teacher", "biddi", "1.0 s"]
}

test "the playhead and the script only have English for the narrator and the silences" {
  tab = open_without_arabic()
  for _ in 0..12 {
    voice = tab.texts(css(".stage .eyebrow b"))[0]
    is_english = tab.count(css(".stage .words .arabic")) == 0
    expect is_english == (voice == "Narrator" or voice == "Silence")
    tab.click("Next line")
  }

  tab.click("Script")
  voices = tab.texts(css("tbody tr > :nth-child(4)"))
  expect voices.size == 12
  expect tab.count(css("tbody .spoken")) == voices.count(it => it != "Narrator" and it != "Silence")
}

test "every form of the script shows a recall as one" {
  tab = open_shelf(course())
  tab.type("Warm-up of at most", "10")
  tab.click("Script")
  expect table_row(tab, "0:00.0")[..3] == ["0:00.0", "Recall of biddi gahwe", "Prompt"]

  files = script_formats.map(format => download_script(tab, format: format))
  expect files[0] == """
    Two
    Recording script, 0:06 long

    Recall of biddi gahwe
      0:00.0  Narrator   How do you say “I want coffee”?
      0:02.0  Silence    (3.0 s) The student answers.
      0:05.0  Teacher    biddi gahwe / بدي قهوة

    Recalls that didn’t fit

    gahwe
      There’s no room for it in the warm-up or the quiet.

    biddi
      There’s no room for it in the warm-up or the quiet.

    """
  expect csv.rows(files[1], ',')[1..].map(row => row[2]) == List.filled(3, "Recall of biddi gahwe")
  expect files[2].lines() == [
    "0.0\t2.0\t(Recall) Narrator: How do you say “I want coffee”?",
    "2.0\t5.0\t(Recall) Silence: (3.0 s) The student answers.",
    "5.0\t6.0\t(Recall) Teacher: biddi gahwe / بدي قهوة",
  ]
}
