// A block is a run of lines that play back to back, and that nothing can come between: one of the
// teacher's clips, a review, a recall of an earlier lesson's phrase, or a quiet wait.
import ./clips { Clip, Content, Dialogue, Turn }
import ./phrases { PhraseId }
import ./played_lesson { PlayedLesson }
import ./times { Span, Tenths, second }

// How long the narrator's own words take, before the phrase's meaning.
const teaching_lead = 2 * second
const prompt_lead = 1 * second

// Repeating takes less thought than recalling, so its silence has less to spare.
const echo_spare = 1 * second

const practice_words = "Keep walking, and answer when you’re asked."
const practice_lead = 3 * second

pub type Says =
  | narration(Text)
  // A line of a dialogue that the student only listens to.
  | turn(Turn)
  // These three are a line of a dialogue that the student is asked for.
  | turn_prompt(Turn)
  | turn_silence(Turn)
  | turn_answer(Turn)
  // A teaching clip gives a meaning, and then examples, each with a silence in which to echo it.
  | meaning(PhraseId)
  | example(PhraseId)
  | echo(PhraseId)
  // These three are a review or a recall.
  | prompt(PhraseId)
  | silence(PhraseId)
  | answer(PhraseId)
  | quiet

pub data Line { says: Says, span: Span }

pub type Kind = clip(Clip) | review(phrase: PhraseId, round: Size) | recall(PhraseId) | quiet

pub type Block { pub readonly kind: Kind, pub readonly span: Span, pub readonly lines: List<Line> }
  claim are_back_to_back(@lines, @span)
  // A review or a recall is just its prompt, its silence and its answer, which are nowhere else. A
  // dialogue's own three stay together too.
  claim has_right_lines(@kind, @lines.map(line => line.says))

// The lines fill the span, each beginning just as the one before it ends.
spec fn are_back_to_back(lines: [Line], span: Span) -> Bool {
  lines.size > 0
    and lines[0].span.start == span.start
    and lines[lines.size - 1].span.end == span.end
    and every at in 1..lines.size { lines[at - 1].span.end == lines[at].span.start }
    and every line in lines { span.start <= line.span.start < line.span.end <= span.end }
}

pub spec fn are_over_by(blocks: [Block], now: Tenths) -> Bool {
  every block in blocks { 0 <= block.span.start < block.span.end <= now }
}

spec fn has_right_lines(kind: Kind, said: [Says]) -> Bool {
  match kind {
    :review(phrase, _) | :recall(phrase) =>
      said == [:prompt(phrase), :silence(phrase), :answer(phrase)]
    else => every says in said { says is not :prompt(_) | :silence(_) | :answer(_) }
      and are_turns_whole(said)
  }
}

spec fn are_turns_whole(said: [Says]) -> Bool {
  every at, says in said {
    match says {
      :turn_prompt(turn) => is_asked_at(said, at, turn)
      :turn_silence(turn) => is_asked_at(said, at - 1, turn)
      :turn_answer(turn) => is_asked_at(said, at - 2, turn)
      else => true
    }
  }
}

spec fn is_asked_at(said: [Says], at: Int, turn: Turn) -> Bool {
  0 <= at
    and at + 2 < said.size
    and said[at] == :turn_prompt(turn)
    and said[at + 1] == :turn_silence(turn)
    and said[at + 2] == :turn_answer(turn)
}

// The line of a dialogue that its speaker says here, whether or not it's an answer.
pub spec fn spoken_turn(says: Says) -> Turn? {
  if says is :turn(turn) | :turn_answer(turn) { turn } else { none }
}

spec fn lasts(line: Line, says: Says, length: Tenths) -> Bool {
  line.says == says and line.span.end - line.span.start == length
}

// The block has the lines that the lesson calls for, and each takes as long as the teacher entered,
// plus the time for the narrator's own words or for the student to think. Those times are written
// out here, in tenths, so that a slip in a constant above is caught.
pub spec fn is_as_entered(lesson: PlayedLesson, block: Block) -> Bool {
  lines = block.lines
  match block.kind {
    :review(id, _) | :recall(id) => lesson.phrases.get(id) is some(phrase)
      and lines.size == 3
      and lasts(lines[0], :prompt(id), 10 + phrase.meaning_length)
      and lasts(lines[1], :silence(id), phrase.arabic_length + 10 * lesson.pace.thinking_seconds)
      and lasts(lines[2], :answer(id), phrase.arabic_length)
    :clip(clip) => is_clip_as_entered(lesson, clip.content, lines)
    :quiet => lines.size == 1 and lines[0].says == :quiet
  }
}

spec fn is_clip_as_entered(lesson: PlayedLesson, content: Content, lines: [Line]) -> Bool {
  match content {
    :teaching(id) => lesson.phrases.get(id) is some(phrase)
      and lines.size == 5
      and lasts(lines[0], :meaning(id), 20 + phrase.meaning_length)
      and every at in [1, 3] {
        lasts(lines[at], :example(id), phrase.arabic_length)
          and lasts(lines[at + 1], :echo(id), phrase.arabic_length + 10)
      }
    :dialogue(dialogue) => lines.size > 0
      and lasts(lines[0], :narration(dialogue.scene.text), dialogue.scene.length)
      and lines.filter_map(line => spoken_turn(line.says)) == dialogue.turns
      and every at in 1..lines.size {
        turn_length(lesson, lines[at].says) == lines[at].span.end - lines[at].span.start
      }
    :narration(narration) =>
      lines.size == 1 and lasts(lines[0], :narration(narration.text), narration.length)
    :practice(_) => lines.size == 1 and lasts(lines[0], :narration(practice_words), 30)
  }
}

// This is none for what can't follow a dialogue's scene.
spec fn turn_length(lesson: PlayedLesson, says: Says) -> Int? {
  match says {
    :turn(turn) | :turn_answer(turn) => (try lesson.phrases.get(turn.phrase)).arabic_length
    :turn_prompt(turn) => 10 + (try lesson.phrases.get(turn.phrase)).meaning_length
    :turn_silence(turn) =>
      (try lesson.phrases.get(turn.phrase)).arabic_length + 10 * lesson.pace.thinking_seconds
    else => none
  }
}

// A line that hasn't been given its place yet.
data Part { says: Says, length: Tenths } where length > 0

fn lay_out(kind: Kind, start: Tenths, parts: [Part]) -> Block {
  proved require parts.size > 0 and has_right_lines(kind, parts.map(part => part.says))
  claim result.kind == kind and result.span.start == start < result.span.end
  claim result.lines.size == parts.size
  claim every at, part in parts { lasts(result.lines[at], part.says, part.length) }
  claim result.lines.filter_map(line => spoken_turn(line.says))
    == parts.filter_map(part => spoken_turn(part.says))

  var lines = List<Line>(), now = start
  for at, part in parts {
    invariant lines.size == at
      and every done in 0..at { lasts(lines[done], parts[done].says, parts[done].length) }
    invariant if at == 0 { now == start } else { are_back_to_back(lines, Span { start, end: now }) }

    lines.push(Line { says: part.says, span: Span { start: now, end: now + part.length } })
    now += part.length
  }

  Block { kind, span: Span { start, end: now }, lines }
}

pub fn Block.review(lesson: PlayedLesson, id: PhraseId, round: Size, start: Tenths) -> Block {
  claim result.kind == :review(id, round) and result.span.start == start < result.span.end
  claim is_as_entered(lesson, result)

  lay_out(:review(id, round), start, review_parts(lesson, id))
}

pub fn Block.recall(lesson: PlayedLesson, id: PhraseId, start: Tenths) -> Block {
  claim result.kind == :recall(id) and result.span.start == start < result.span.end
  claim is_as_entered(lesson, result)

  lay_out(:recall(id), start, review_parts(lesson, id))
}

fn review_parts(lesson: PlayedLesson, id: PhraseId) -> List<Part> {
  asking_parts(lesson, id, :prompt(id), :silence(id), :answer(id))
}

fn asking_parts(
  lesson: PlayedLesson,
  id: PhraseId,
  prompt: Says,
  silence: Says,
  answer: Says,
) -> List<Part> {
  phrase = lesson.phrase(id)
  thinking = lesson.pace.thinking_seconds * second
  [
    Part { says: prompt, length: prompt_lead + phrase.meaning_length },
    Part { says: silence, length: phrase.arabic_length + thinking },
    Part { says: answer, length: phrase.arabic_length },
  ]
}

pub fn Block.quiet(start: Tenths, end: Tenths) -> Block {
  proved require start < end
  claim result.kind == :quiet and result.span == Span { start, end }
  claim result.lines == [Line { says: :quiet, span: result.span }]

  span = Span { start, end }
  Block { kind: :quiet, span, lines: [Line { says: :quiet, span }] }
}

// `asked` has the lines of a dialogue that the student is asked for.
pub fn Block.clip(lesson: PlayedLesson, clip: Clip, start: Tenths, asked: [Turn]) -> Block {
  claim result.kind == :clip(clip) and result.span.start == start < result.span.end
  claim is_as_entered(lesson, result)
  claim every line in result.lines { keeps_to(asked, line.says) }
  claim every line in result.lines {
    if line.says is :turn(turn) {
      clip.content is :dialogue(dialogue) and dialogue.turns.has(turn)
    }
  }

  lay_out(:clip(clip), start, parts_of(lesson, clip.content, asked))
}

spec fn keeps_to(asked: [Turn], says: Says) -> Bool {
  match says {
    :turn_prompt(turn) => asked.has(turn)
    :turn(turn) => not asked.has(turn)
    else => true
  }
}

fn parts_of(lesson: PlayedLesson, content: Content, asked: [Turn]) -> List<Part> {
  claim result.size > 0
  claim every part in result { part.says is not :prompt(_) | :silence(_) | :answer(_) }

  match content {
    :teaching(id) => {
      phrase = lesson.phrase(id)
      meaning = Part { says: :meaning(id), length: teaching_lead + phrase.meaning_length }
      example = Part { says: :example(id), length: phrase.arabic_length }
      echo = Part { says: :echo(id), length: phrase.arabic_length + echo_spare }
      [meaning, example, echo, example, echo]
    }
    :dialogue(dialogue) => dialogue_parts(lesson, dialogue, asked)
    :narration(narration) => [Part { says: :narration(narration.text), length: narration.length }]
    :practice(_) => [Part { says: :narration(practice_words), length: practice_lead }]
  }
}

fn dialogue_parts(lesson: PlayedLesson, dialogue: Dialogue, asked: [Turn]) -> List<Part> {
  claim result.size > 0 and are_turns_whole(result.map(part => part.says))
  claim result[0].says == :narration(dialogue.scene.text)
    and result[0].length == dialogue.scene.length
  claim result.filter_map(part => spoken_turn(part.says)) == dialogue.turns
  claim every at in 1..result.size { turn_length(lesson, result[at].says) == result[at].length }
  claim every part in result { keeps_to(asked, part.says) }

  scene = dialogue.scene
  var parts: List<Part> = [Part { says: :narration(scene.text), length: scene.length }]
  for turn in dialogue.turns {
    id = turn.phrase
    if asked.has(turn) {
      parts += asking_parts(lesson, id, :turn_prompt(turn), :turn_silence(turn), :turn_answer(turn))
    } else {
      parts.push(Part { says: :turn(turn), length: lesson.phrase(id).arabic_length })
    }
  }

  parts
}

pub fn Block.teaches(self, phrase: PhraseId) -> Bool {
  @kind is :clip(clip) and clip.content == :teaching(phrase)
}
