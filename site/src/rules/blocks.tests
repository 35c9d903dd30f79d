import ./helpers { chat, coffee, lesson_of, want }
import ./later_words { with_later_words }
import ./phrases { Phrase }

fn timed(block: Block) -> List<(Says, Tenths, Tenths)> {
  block.lines.map(line => (line.says, line.span.start, line.span.end))
}

// The two lengths differ, so that a test notices if they're swapped.
fn with_slow_want(contents: [Content]) -> PlayedLesson {
  var made = lesson_of(contents)
  made.change_phrase(want, Phrase { ..made.phrase(want), arabic_length: 17, meaning_length: 6 })
  with_later_words(made)
}

test "a review is a prompt, time to think and speak, and the answer" {
  var made = with_slow_want([])
  made.pace.thinking_seconds = 3
  expect timed(Block.review(made, want, 0, 100))
    == [(:prompt(want), 100, 116), (:silence(want), 116, 163), (:answer(want), 163, 180)]
}

test "a teaching clip says the phrase twice, with time to repeat it" {
  made = with_slow_want([:teaching(want)])
  expect timed(Block.clip(made, made.clips[0], 0, [])) == [
    (:meaning(want), 0, 26),
    (:example(want), 26, 43),
    (:echo(want), 43, 70),
    (:example(want), 70, 87),
    (:echo(want), 87, 114),
  ]
}

test "a dialogue is its scene, and then each turn" {
  made = with_slow_want([chat([want, coffee])])
  expect timed(Block.clip(made, made.clips[0], 5, [])) == [
    (:narration("In a café."), 5, 25),
    (:turn(Turn { speaker: :a, phrase: want }), 25, 42),
    (:turn(Turn { speaker: :b, phrase: coffee }), 42, 52),
  ]
}

test "a line that's asked for is a prompt, time to think and speak, and the answer" {
  var made = with_slow_want([chat([want, want], student: :a)])
  made.pace.thinking_seconds = 3
  hers = Turn { speaker: :a, phrase: want }
  expect timed(Block.clip(made, made.clips[0], 80, [hers])) == [
    (:narration("In a café."), 80, 100),
    (:turn_prompt(hers), 100, 116),
    (:turn_silence(hers), 116, 163),
    (:turn_answer(hers), 163, 180),
    (:turn(Turn { speaker: :b, phrase: want }), 180, 197),
  ]
}
