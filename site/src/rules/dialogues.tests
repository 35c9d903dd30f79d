// The student's part in a dialogue. A teaching clip takes 9 s, and a line that's asked for 6 s.
import ./blocks { Block }
import ./clips { Content, Dialogue }
import ./cues { cue_for }
import ./helpers {
  add_after, chat, coffee, course, greeting, greetings, id_of, lesson_of, one, talk, two, want,
  want_coffee,
}
import ./lesson { Lesson }
import ./sample
import ./shelf { Shelf }
import ./times { timecode }
import ./weave { weave }
import ./wording { totals }

fn dialogues(lesson: Lesson) -> List<Block> {
  weave(lesson).blocks.filter(block => block.kind is :clip(clip) and clip.content is :dialogue(_))
}

// Each line of the last dialogue, and then its end.
fn heard(lesson: Lesson) -> List<Text> {
  block = dialogues(lesson).last() else panic("it has a dialogue")
  played = weave(lesson).played
  lines = block.lines.map(line => {
    cue = cue_for(played, line.says)
    start = "{timecode(line.span.start)} {cue.voice.label}"
    if cue.voice == :narrator and line.says is not :narration(_) {
      "{start}: {cue.english}"
    } else {
      start
    }
  })

  lines + ["{timecode(block.span.end)} End"]
}

// The phrases that the lesson's dialogues ask for.
fn asked(lesson: Lesson) -> List<Text> {
  dialogues(lesson)
    .flat_map(block => block.lines)
    .filter_map(line => if line.says is :turn_prompt(turn) {
      lesson.phrase(turn.phrase).sound
    } else {
      none
    })
}

fn reviews(lesson: Lesson, sound: Str) -> List<Int> {
  weave(lesson).tracks[id_of(lesson, sound)].reviews.filter_map(review => review.asked?.start)
}

fn change_dialogue(edit lesson: Lesson, at: Size, make_change: fn(edit Dialogue)) {
  :dialogue(found) = lesson.clips[at].content else panic("that clip is a dialogue")
  var dialogue = copy found
  make_change(edit dialogue)
  lesson.change_clip(lesson.clips[at].id, :dialogue(dialogue))
}

test "a student who plays nobody only listens" {
  lesson = greetings(none)
  expect heard(lesson)
    == ["0:24.0 Narrator", "0:27.0 Speaker A", "0:28.0 Speaker B", "0:29.0 Speaker A", "0:30.0 End"]
  expect weave(lesson).end == 660
}

test "a student who plays A is asked for A's lines, which restart no wait and aren't counted" {
  lesson = greetings(:a)
  expect heard(lesson) == [
    "0:32.0 Narrator",
    "0:35.0 Narrator: Say “hello”.",
    "0:37.0 Silence",
    "0:40.0 Speaker A",
    "0:41.0 Speaker B",
    "0:42.0 Narrator: Say “thank you”.",
    "0:44.0 Silence",
    "0:47.0 Speaker A",
    "0:48.0 End",
  ]
  expect reviews(lesson, "marhaba") == [180, 480] and reviews(lesson, "shukran") == [260, 570]
  expect totals(weave(lesson)).starts_with("1:03 long · 4 of 8 reviews woven in")
}

test "a student who plays B is asked for B's line" {
  lesson = greetings(:b)
  expect heard(lesson) == [
    "0:32.0 Narrator",
    "0:35.0 Speaker A",
    "0:36.0 Narrator: Say “hello”.",
    "0:38.0 Silence",
    "0:41.0 Speaker B",
    "0:42.0 Speaker A",
    "0:43.0 End",
  ]
  expect weave(lesson).end == 620
}

test "the silences have the lesson's time to think" {
  var lesson = greetings(:a)
  lesson.pace.thinking_seconds = 4
  expect heard(lesson) == [
    "0:34.0 Narrator",
    "0:37.0 Narrator: Say “hello”.",
    "0:39.0 Silence",
    "0:44.0 Speaker A",
    "0:45.0 Speaker B",
    "0:46.0 Narrator: Say “thank you”.",
    "0:48.0 Silence",
    "0:53.0 Speaker A",
    "0:54.0 End",
  ]
}

test "a speaker with no lines has no prompts" {
  var lesson = greetings(:b)
  change_dialogue(edit lesson, 2, dialogue => _ = dialogue.turns.remove(1))
  expect heard(lesson) == ["0:24.0 Narrator", "0:27.0 Speaker A", "0:28.0 Speaker A", "0:29.0 End"]
  expect weave(lesson).end == 650
}

test "a line that an earlier lesson taught is asked for, and is still recalled" {
  var shelf = Shelf(greetings(:a))
  _ = add_after(edit shelf, one, "Two")
  shelf.change(two, lesson => lesson.insert_clip(0, greeting(lesson, :a)))
  lesson = shelf.open(two)
  timeline = weave(lesson)
  expect timeline.recalled.map((id, span) => (lesson.phrase(id).sound, span.start))
    == [("shukran", 0), ("marhaba", 60)]
  expect heard(lesson).filter(line => line.contains("Narrator"))
    == ["0:12.0 Narrator", "0:15.0 Narrator: Say “hello”.", "0:22.0 Narrator: Say “thank you”."]
  expect totals(timeline) == "0:28 long · 0 of 0 reviews woven in · 2 of 2 recalls"
}

test "the student can play Layla in the sample" {
  before = sample.coffee_lesson()
  var lesson = copy before
  change_dialogue(edit lesson, 9, dialogue => dialogue.student = :a)
  expect heard(lesson)
      .filter(line => not line.contains("Silence") and not line.contains("Speaker A"))
    == [
      "4:13.4 Narrator",
      "4:17.0 Narrator: Say “hello”.",
      "4:23.0 Speaker B",
      "4:24.7 Narrator: Say “I’d like a coffee, please”.",
      "4:34.7 Narrator: Say “without sugar”.",
      "4:41.7 Speaker B",
      "4:42.8 Narrator: Say “thank you”.",
      "4:49.0 End",
    ]
  expect dialogues(lesson)[0] == dialogues(before)[0] and asked(before).is_empty()
}

test "the sample's first dialogue asks for nothing, since nothing has been taught" {
  var lesson = sample.coffee_lesson()
  change_dialogue(edit lesson, 0, dialogue => dialogue.student = :a)
  expect weave(lesson).blocks.map(block => block.lines)
    == weave(sample.coffee_lesson()).blocks.map(block => block.lines)
}

test "a line is only listened to until its phrase and all its words have been taught" {
  part = chat([want_coffee, want, coffee, want, want], student: :a)
  expect asked(lesson_of([part, :teaching(want)])).is_empty()
  expect asked(lesson_of([:teaching(want), :teaching(want_coffee), part, :teaching(coffee)]))
    == ["biddi"]
  expect asked(lesson_of([:teaching(want), :teaching(coffee), part, :teaching(want_coffee)]))
    == ["gahwe", "biddi"]
  expect asked(lesson_of([:teaching(want_coffee), :teaching(want), :teaching(coffee), part]))
    == ["biddi gahwe", "gahwe", "biddi"]
}

test "a line waits for an earlier word that this lesson teaches again" {
  var shelf = course()
  shelf.change(two, lesson => {
    part = chat(["biddi gahwe", "gahwe", "biddi"].map(sound => id_of(lesson, sound)), student: :a)
    for at, content in [part, :teaching(id_of(lesson, "gahwe")), part] {
      lesson.insert_clip(at, content)
    }
  })

  expect asked(shelf.open(two)) == ["biddi", "biddi gahwe", "biddi"]
}

test "the lesson doesn't pause for a line that isn't asked for" {
  // The first review's window is from 0:17 to 0:25, and the dialogue comes at 0:13.
  for (last, review) in [(want, 170), (coffee, 230)] {
    lesson = lesson_of([:teaching(want), talk(40), chat([want, want, last], student: :a), talk(10)])
    expect reviews(lesson, "biddi") == [review]
  }
}

test "deleting a phrase leaves the student their part" {
  var lesson = greetings(:a)
  lesson.remove_phrase(id_of(lesson, "marhaba"))
  expect asked(lesson) == ["shukran"]
}
