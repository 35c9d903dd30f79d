// The recording script, which is every line of the timeline with its words, and the files that it
// can be saved as.
import csv
import ./blocks { Block, Line }
import ./cues { Cue, cue_for, has_right_words, role_of }
import ./layouts { is_row_for, label_for, text_for, unbroken, words_of }
import ./misses
import ./played_lesson { PlayedLesson }
import ./timeline { Timeline }
import ./times { clock, in_seconds, timecode }
import ./wording { block_title, explain, explain_recall, window_of }

pub data Entry {
  line: Line,
  cue: Cue,
  // The title of the clip or review that the line is in, and whether it's the first line of that.
  section: Text,
  is_first: Bool,
  is_recall: Bool,
}

pub fn entries(timeline: Timeline) -> List<Entry> {
  // The script has the timeline's lines, in order, with none added or left out.
  claim result.map(entry => entry.line) == timeline.blocks.flat_map(block => block.lines)
  claim every entry in result {
    has_right_words(timeline.played.phrases, entry.line.says, entry.cue)
  }

  timeline.blocks.flat_map(block => entries_of(timeline.played, block))
}

fn entries_of(lesson: PlayedLesson, block: Block) -> List<Entry> {
  claim result.map(entry => entry.line) == block.lines
  claim every entry in result { has_right_words(lesson.phrases, entry.line.says, entry.cue) }
  claim every at, entry in result { entry.is_first == (at == 0) }
  claim every entry in result { entry.is_recall == (block.kind is :recall(_)) }

  section = block_title(lesson, block.kind)
  block.lines.map(line => Entry {
    line,
    cue: cue_for(lesson, line.says),
    section,
    is_first: line.span.start == block.span.start,
    is_recall: block.kind is :recall(_),
  })
}

// A tab can be pasted into a field, and a lesson file can have a line break anywhere. Either would
// split a label, or a line of the text.
fn on_one_line(text: Str) -> Text {
  text.replace("\t", " ").replace("\r", " ").replace("\n", " ")
}

// What to say or do.
fn direction(entry: Entry) -> Text {
  claim result.bytes == unbroken(words_of(entry))

  cue = entry.cue
  on_one_line(match cue.voice {
    :nobody => "({in_seconds(entry.line.span.length())} s) {cue.english}"
    :narrator => cue.english
    else => if cue.sound.is_empty() { cue.arabic } else { "{cue.sound} / {cue.arabic}" }
  })
}

// The script to read from in the studio.
pub fn as_text(timeline: Timeline) -> Text {
  claim if entries(timeline) returns all
      and heading(timeline) returns head
      and missed_text(timeline) returns foot {
    result.bytes == head.bytes + all.flat_map(entry => text_for(entry)) + foot.bytes
  }

  heading(timeline) + text_lines(entries(timeline)) + missed_text(timeline)
}

fn heading(timeline: Timeline) -> Text {
  "{on_one_line(timeline.played.title)}\nRecording script, {clock(timeline.end)} long\n"
}

fn text_lines(all: [Entry]) -> Text {
  claim result.bytes == all.flat_map(entry => text_for(entry))

  var text = ""
  for entry in all { text.add(text_line(entry)) }
  text
}

fn text_line(entry: Entry) -> Text {
  claim result.bytes == text_for(entry)

  section = if entry.is_first { "\n{on_one_line(entry.section)}\n" } else { "" }
  start = timecode(entry.line.span.start)
  "{section}{start.pad_start(8)}  {entry.cue.voice.label.pad_end(9)}  {direction(entry)}\n"
}

fn missed_text(timeline: Timeline) -> Text { missed_reviews(timeline) + missed_recalls(timeline) }

fn missed_reviews(timeline: Timeline) -> Text {
  var text = ""
  for id, rounds in misses.by_phrase(timeline) {
    track = timeline.tracks.get(id) else panic("a phrase that's listed has a track")
    text.add("\n{on_one_line(timeline.played.phrase(id).name())}\n")
    for round in rounds {
      review = track.reviews[round]
      cause = explain(timeline.played, misses.obstacle(timeline, id, review))
      text.add("  Review {round + 1}, {window_of(review)}. {on_one_line(cause)}\n")
    }
  }

  if text.is_empty() { "" } else { "\nReviews that didn’t fit\n{text}" }
}

fn missed_recalls(timeline: Timeline) -> Text {
  var text = ""
  for id, obstacle in misses.missed_recalls(timeline) {
    text.add("\n{on_one_line(timeline.played.phrase(id).name())}\n")
    text.add("  {on_one_line(explain_recall(timeline.played, obstacle))}\n")
  }

  if text.is_empty() { "" } else { "\nRecalls that didn’t fit\n{text}" }
}

pub fn as_csv(timeline: Timeline) -> Text {
  var sheet = csv.Writer.for_people(',')
  for row in sheet_rows(timeline) { sheet.write_row(row) }

  // Without this mark, Excel garbles the Arabic.
  "\u{feff}{sheet.take_text()}"
}

fn sheet_rows(timeline: Timeline) -> List<List<Text>> {
  claim if entries(timeline) returns all {
    result.size == 1 + all.size and every at, entry in all { is_row_for(entry, result[at + 1]) }
  }

  rows: List<List<Text>> = [
    ["Start (s)", "Length (s)", "Section", "Part", "Voice", "Arabic", "Latin letters", "English"],
  ]
  rows + entries(timeline).map(entry => sheet_row(entry))
}

fn sheet_row(entry: Entry) -> List<Text> {
  claim is_row_for(entry, result)

  (span, cue) = (entry.line.span, entry.cue)
  [
    in_seconds(span.start),
    in_seconds(span.length()),
    entry.section,
    role_of(entry.line.says),
    cue.voice.label,
    cue.arabic,
    cue.sound,
    cue.english,
  ]
}

// A label track for Audacity, which shows each line over the place where it's to be recorded.
pub fn as_labels(timeline: Timeline) -> Text {
  claim if entries(timeline) returns all { result.bytes == all.flat_map(entry => label_for(entry)) }

  var text = ""
  for entry in entries(timeline) { text.add(label(entry)) }
  text
}

fn label(entry: Entry) -> Text {
  claim result.bytes == label_for(entry)

  (start, end) = (in_seconds(entry.line.span.start), in_seconds(entry.line.span.end))

  // A label has no section to say so.
  mark = if entry.is_recall { "(Recall) " } else { "" }
  "{start}\t{end}\t{mark}{entry.cue.voice.label}: {direction(entry)}\n"
}
