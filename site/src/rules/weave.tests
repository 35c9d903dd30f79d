import ./clips { Content, Speaker }
import ./helpers { chat, coffee, lesson_of, talk, want, want_coffee }
import ./pace { Pace }
import ./phrases { Phrase }

// In these lessons a teaching clip takes 9 s and a review 6 s. The windows are 8 to 16 s, 24 to
// 48 s, 72 to 144 s and 216 to 432 s after the last hearing.
fn prompts(contents: [Content]) -> List<(PhraseId, Tenths)> {
  weave(lesson_of(contents)).blocks.filter_map(block => {
    if block.kind is :review(phrase, _) { (phrase, block.span.start) } else { none }
  })
}

test "an empty lesson has an empty timeline" {
  timeline = weave(lesson_of([]))
  expect timeline.blocks.is_empty() and timeline.end == 0
}

test "a review comes at the first break in its window" {
  expect prompts([:teaching(want), talk(50), talk(50), talk(50)]) == [(want, 190)]
}

test "both ends of a window count" {
  expect prompts([:teaching(want), talk(80), talk(10)]) == [(want, 170)]
  expect prompts([:teaching(want), talk(160), talk(10)]) == [(want, 250)]
  expect prompts([:teaching(want), talk(161), talk(10)]).is_empty()
}

test "the lesson pauses for up to four seconds, but only to save a review" {
  expect prompts([:teaching(want), talk(40), talk(200)]) == [(want, 170)]
  expect prompts([:teaching(want), talk(39), talk(200)]).is_empty()
  expect prompts([:teaching(want), talk(40), talk(120), talk(10)]) == [(want, 250)]
}

test "a phrase that misses one review still gets the next" {
  expect prompts([:teaching(want), talk(300), talk(10)]) == [(want, 390)]
}

test "practice waits for the reviews that fall due in it, and then ends" {
  contents: List<Content> = [:teaching(want), :practice(1200)]
  expect prompts(contents) == [(want, 170), (want, 470), (want, 1250)]
  expect weave(lesson_of(contents)).end == 1310
}

test "of two reviews that are due, the one that closes sooner is first" {
  // At 0:50, the first phrase's window is open until 1:11, and the second's until 0:56.
  contents: List<Content> = [
    :teaching(want),
    talk(80),
    talk(80),
    :teaching(coffee),
    talk(100),
    talk(10),
  ]
  expect prompts(contents) == [(want, 170), (coffee, 500), (want, 560)]
}

test "practice doesn't wait for a review that falls due just after it" {
  // The practice runs to 2:02, and the third review would fall due at 2:05.
  contents: List<Content> = [:teaching(want), :practice(1100)]
  expect prompts(contents) == [(want, 170), (want, 470)]
  expect weave(lesson_of(contents)).end == 530
}

test "of the reviews that a pause could save, the one that closes sooner is first" {
  contents: List<Content> = [
    :teaching(want),
    :teaching(coffee),
    talk(40),
    :teaching(want_coffee),
    talk(40),
    talk(60),
  ]
  expect prompts(contents)
    == [(want, 180), (coffee, 280), (want_coffee, 510), (want, 570), (coffee, 630)]
}

test "practice is quiet only until the next review falls due" {
  // The first phrase's window opens at 0:47 and closes at 1:11, and the second's is inside it.
  contents: List<Content> = [
    :teaching(want),
    talk(70),
    talk(100),
    :teaching(coffee),
    :practice(100),
  ]
  expect prompts(contents) == [(want, 170), (want, 470), (coffee, 530)]
}

test "a phrase isn't asked for while one of its words is untaught" {
  asked = prompts([:teaching(want), :teaching(want_coffee), :practice(6000)])
  expect asked.map(it => it.0) == [want, want, want, want]
}

test "hearing a word in a dialogue doesn't teach it" {
  expect prompts([chat([want, coffee]), :teaching(want_coffee), :practice(6000)]).is_empty()
}

test "a phrase that's taught before its words waits for them" {
  contents: List<Content> = [:teaching(want_coffee), :teaching(want), :teaching(coffee), talk(10)]
  expect prompts(contents) == [(want, 270), (want_coffee, 330), (coffee, 390)]
}

type Few = Int where 1 <= it <= 5
type Short = Int where 1 <= it <= 60

type Step =
  | teach(Few)
  | link(Few, Few)
  | time(Few, Short, Short)
  | say(Short)
  | converse(Few, Few, Speaker?)
  | practice(Short)

fn generated(steps: [Step], pace: Pace) -> Lesson {
  var made = Lesson("Generated")
  made.pace = pace
  for _ in 0..5 { _ = made.add_phrase(helpers.phrase("كلمة", "kilme", "word")) }
  for step in steps {
    end = made.clips.size
    match step {
      :teach(id) => made.insert_clip(end, :teaching(id))
      :link(id, word) => made.change_phrase(id, Phrase {
        ..made.phrase(id),
        builds_on: made.phrase(id).builds_on + [word],
      })
      :time(id, arabic_length, meaning_length) =>
        made.change_phrase(id, Phrase { ..made.phrase(id), arabic_length, meaning_length })
      :say(length) => made.insert_clip(end, talk(length * 5))
      :converse(one, other, student) => made.insert_clip(end, chat([one, other], student: student))
      :practice(length) => made.insert_clip(end, :practice(length * 20))
    }
  }

  made
}

// This follows the links by itself, so that it doesn't share a mistake with words_in.
fn is_taught_by(timeline: Timeline, id: PhraseId, time: Tenths, depth: Int = 5) -> Bool {
  timeline.blocks.any(
    block => block.span.end <= time and block.lines.any(line => line.says == :example(id))
  )
    and (depth == 0
      or Set.of(timeline.played.phrase(id).builds_on)
        .all(word => is_taught_by(timeline, word, time, depth: depth - 1)))
}

test "a student is only asked for what they've been taught" (steps: List<Step>, pace: Pace) {
  timeline = weave(generated(steps, pace))
  for line in timeline.blocks.flat_map(block => block.lines) {
    if line.says is :prompt(id) { expect is_taught_by(timeline, id, line.span.start) }
    if line.says is :turn_prompt(turn) {
      expect is_taught_by(timeline, turn.phrase, line.span.start)
    }
  }
}

test "a review is only missed if another review took each of its chances" (
  steps: List<Step>,
  pace: Pace,
) {
  timeline = weave(generated(steps, pace))
  for id, track in timeline.tracks {
    for review in track.reviews.filter(it => it.asked is none) {
      for block in timeline.blocks {
        start = block.span.start
        was_a_chance =
          review.opens() <= start <= review.closes() and is_taught_by(timeline, id, start)
        if was_a_chance { expect block.kind is not :clip(_) }
      }
    }
  }
}

test "the lesson pauses to save a review that its end would lose" {
  // The window opens at 0:17, two seconds into the last clip, and is open as the lesson ends.
  expect prompts([:teaching(want), talk(60), talk(30)]) == [(want, 170)]
}

test "a review that four seconds' pause would save is only lost to another review" (
  steps: List<Step>,
  pace: Pace,
) {
  timeline = weave(generated(steps, pace))
  for id, track in timeline.tracks {
    for review in track.reviews.filter(it => it.asked is none) {
      is_in_reach = timeline.blocks.any(block => {
        start = block.span.start
        block.kind is :clip(_)
          and start < review.opens() <= start + 40
          and is_taught_by(timeline, id, start)
      })

      is_crowded = timeline.blocks.any(
        block => block.kind is :review(_, _) and block.span.has(review.closes())
      )
      expect not is_in_reach or is_crowded
    }
  }
}
