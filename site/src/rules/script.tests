// The three files, read back and compared with what was entered. The lesson has every kind of line,
// and reviews of several phrases, and its text is whatever a lesson file could hold.
import ./clips { Narration }
import ./helpers { chat, coffee, lesson_of, want, want_coffee }
import ./phrases { Phrase }
import ./weave { weave }

type Short = Int where 1 <= it <= 90

data Typed { arabic: Text, sound: Text, meaning: Text, arabic_length: Short, meaning_length: Short }

data Given { one: Typed, other: Typed, story: Text }

fn woven(given: Given) -> Timeline {
  var made = lesson_of([
    chat([want, coffee, want_coffee]),
    :teaching(want),
    :teaching(want_coffee),
    :narration(Narration { text: given.story, length: 300 }),
    :teaching(coffee),
    :practice(1500),
    chat([want_coffee, want, coffee], student: :a),
    chat([coffee, want], student: :b),
  ])
  for (id, typed) in [(want, copy given.one), (want_coffee, copy given.other)] {
    Typed { arabic, sound, meaning, arabic_length, meaning_length } = copy typed
    made.change_phrase(id, Phrase {
      ..made.phrase(id),
      arabic,
      sound,
      meaning,
      arabic_length,
      meaning_length,
    })
  }

  weave(made)
}

fn awkward() -> Given {
  Given {
    one: Typed {
      arabic: "بدي\tشاي",
      sound: "=biddi",
      meaning: "I want, \"please\"",
      arabic_length: 7,
      meaning_length: 13,
    },
    other: Typed {
      arabic: "",
      sound: "a\nb",
      meaning: "one\r\n0.0\t1.0\ttwo",
      arabic_length: 21,
      meaning_length: 5,
    },
    story: "Once,\nupon\ta time.",
  }
}

// What a line should say. This is worked out from the lesson, and not by cues.stet.
data Expected {
  start: Int,
  end: Int,
  part: Text,
  voice: Text,
  arabic: Text = "",
  sound: Text = "",
  english: Text,
}

fn expected_line(lesson: PlayedLesson, line: Line) -> Expected {
  (part, voice, english, spoken): (Text, Text, Text, Int?) = match line.says {
    :narration(text) => ("Narration", "Narrator", text, none)
    :turn(turn) =>
      ("Line", if turn.speaker == :a { "Speaker A" } else { "Speaker B" }, "", turn.phrase)
    :turn_prompt(turn) =>
      ("Prompt", "Narrator", "Say “{lesson.phrase(turn.phrase).meaning}”.", none)
    :turn_answer(turn) =>
      ("Answer", if turn.speaker == :a { "Speaker A" } else { "Speaker B" }, "", turn.phrase)
    :meaning(id) =>
      ("Meaning", "Narrator", "Here’s how to say “{lesson.phrase(id).meaning}”.", none)
    :example(id) => ("Listen", "Teacher", "", id)
    :echo(_) => ("Repeat", "Silence", "The student repeats it.", none)
    :prompt(id) => ("Prompt", "Narrator", "How do you say “{lesson.phrase(id).meaning}”?", none)
    :silence(_) | :turn_silence(_) => ("Silence", "Silence", "The student answers.", none)
    :answer(id) => ("Answer", "Teacher", "", id)
    :quiet => ("Quiet", "Silence", "The student walks on.", none)
  }

  plain = Expected { start: line.span.start, end: line.span.end, part, voice, english }
  phrase = lesson.phrase(spoken else return plain)
  Expected { ..plain, arabic: phrase.arabic, sound: phrase.sound, english: phrase.meaning }
}

fn expected(timeline: Timeline) -> List<Expected> {
  timeline.blocks.flat_map(block => block.lines).map(line => expected_line(timeline.played, line))
}

fn seconds(tenths: Int) -> Text { (F64(tenths) / 10.0).to_fixed(1) }

fn minutes(tenths: Int) -> Text {
  "{tenths / 600}:{seconds(tenths % 600).pad_start(4, fill: '0')}"
}

fn spaced(text: Str) -> Text {
  text.replace("\t", " ").replace("\r", " ").replace("\n", " ")
}

fn Expected.words(self) -> Text {
  if @voice == "Silence" { return "({seconds(@end - @start)} s) {@english}" }
  if @voice == "Narrator" { return spaced(@english) }
  spaced(if @sound.is_empty() { "{@arabic}" } else { "{@sound} / {@arabic}" })
}

fn check_labels(timeline: Timeline) {
  labels = as_labels(timeline).split('\n').list().map(label => label.split('\t').list().join("|"))
  expect labels
    == expected(timeline)
        .map(it => "{seconds(it.start)}|{seconds(it.end)}|{it.voice}: {it.words()}")
      + [""]
}

fn check_sheet(timeline: Timeline) {
  rows =
    csv.rows(as_csv(timeline), ',')[1..].map(row => row.map(cell => csv.unescape_formula(cell)))
  sections = timeline.blocks.flat_map(
    block => List.filled(block.lines.size, block_title(timeline.played, block.kind))
  )
  expect rows.size == sections.size
  for at, it in expected(timeline) {
    expect rows[at] == [
      seconds(it.start),
      seconds(it.end - it.start),
      sections[at],
      it.part,
      it.voice,
      it.arabic,
      it.sound,
      it.english,
    ]
  }
}

fn check_text(timeline: Timeline) {
  lesson = timeline.played
  var lines: List<Text> = ["Coffee", "Recording script, {minutes(timeline.end).cut('.').0} long"]
  for block in timeline.blocks {
    lines += ["", spaced(block_title(lesson, block.kind))]
    for it in block.lines.map(line => expected_line(lesson, line)) {
      lines.push("{minutes(it.start).pad_start(8)}  {it.voice.pad_end(9)}  {it.words()}")
    }
  }

  lines += ["", "Reviews that didn’t fit"]
  for id, track in timeline.tracks {
    if track.asked_count() < 4 { lines += ["", spaced(lesson.phrase(id).name())] }
    for round, review in track.reviews {
      if review.asked is not none { continue }
      cause = explain(lesson, misses.obstacle(timeline, id, review))
      lines.push("  Review {round + 1}, {window_of(review)}. {spaced(cause)}")
    }
  }

  expect as_text(timeline) == lines.join("\n") + "\n"
}

fn check_files(given: Given) {
  timeline = woven(given)
  expect timeline.asked_count() >= 4
  check_labels(timeline)
  check_sheet(timeline)
  check_text(timeline)
}

test "each file has every line, with its times, its voice and its words" (given: Given) {
  check_files(given)
}

test "tabs, line breaks, commas and quotes don't split a line or a cell" { check_files(awkward()) }
