// A block is a run of lines that play back to back, and that nothing can come between: one of the
// teacher's clips, a review, a recall of an earlier lesson's phrase, or a quiet wait.
import ./clips { Clip, Content, Turn }
import ./lesson { Lesson }
import ./phrases { PhraseId, Phrases }
import ./times { Span, Tenths, second }

// How long the narrator's own words take, before the phrase's meaning.
const teaching_lead = 2 * second
const prompt_lead = 1 * second

// Repeating takes less thought than recalling, so its silence has less to spare.
const echo_spare = 1 * second

const practice_words = "Keep walking, and answer when you’re asked."
const practice_lead = 3 * second

pub type Says =
  | narration(Text)
  | turn(Turn)
  // A teaching clip gives a meaning, and then examples, each with a silence in which to echo it.
  | meaning(PhraseId)
  | example(PhraseId)
  | echo(PhraseId)
  // These three are a review or a recall.
  | prompt(PhraseId)
  | silence(PhraseId)
  | answer(PhraseId)
  | quiet

pub data Line { says: Says, span: Span }

pub type Kind = clip(Clip) | review(phrase: PhraseId, round: Size) | recall(PhraseId) | quiet

pub type Block { pub readonly kind: Kind, pub readonly span: Span, pub readonly lines: List<Line> }
  claim are_back_to_back(@lines, @span)
  // A prompt, its silence and its answer are the whole of a review or a recall, and are nowhere
  // else.
  claim has_right_lines(@kind, @lines.map(line => line.says))

// The lines fill the span, each beginning just as the one before it ends.
spec fn are_back_to_back(lines: [Line], span: Span) -> Bool {
  lines.size > 0
    and lines[0].span.start == span.start
    and lines[lines.size - 1].span.end == span.end
    and every at in 1..lines.size { lines[at - 1].span.end == lines[at].span.start }
    and every line in lines { span.start <= line.span.start < line.span.end <= span.end }
}

spec fn has_right_lines(kind: Kind, said: [Says]) -> Bool {
  match kind {
    :review(phrase, _) | :recall(phrase) =>
      said == [:prompt(phrase), :silence(phrase), :answer(phrase)]
    else => every says in said { says is not :prompt(_) | :silence(_) | :answer(_) }
  }
}

spec fn lasts(line: Line, says: Says, length: Tenths) -> Bool {
  line.says == says and line.span.end - line.span.start == length
}

// The block has the lines that the lesson calls for, and each takes as long as the teacher entered,
// plus the time for the narrator's own words or for the student to think. Those times are written
// out here, in tenths, so that a slip in a constant above is caught.
pub spec fn is_as_entered(lesson: Lesson, block: Block) -> Bool {
  lines = block.lines
  match block.kind {
    :review(id, _) | :recall(id) => lesson.phrases.get(id) is some(phrase)
      and lines.size == 3
      and lasts(lines[0], :prompt(id), 10 + phrase.meaning_length)
      and lasts(lines[1], :silence(id), phrase.arabic_length + 10 * lesson.pace.thinking_seconds)
      and lasts(lines[2], :answer(id), phrase.arabic_length)
    :clip(clip) => is_clip_as_entered(lesson.phrases, clip.content, lines)
    :quiet => lines.size == 1 and lines[0].says == :quiet
  }
}

spec fn is_clip_as_entered(phrases: Phrases, content: Content, lines: [Line]) -> Bool {
  match content {
    :teaching(id) => phrases.get(id) is some(phrase)
      and lines.size == 5
      and lasts(lines[0], :meaning(id), 20 + phrase.meaning_length)
      and every at in [1, 3] {
        lasts(lines[at], :example(id), phrase.arabic_length)
          and lasts(lines[at + 1], :echo(id), phrase.arabic_length + 10)
      }
    :dialogue(dialogue) => lines.size == 1 + dialogue.turns.size
      and lasts(lines[0], :narration(dialogue.scene.text), dialogue.scene.length)
      and every at, turn in dialogue.turns {
        phrases.get(turn.phrase) is some(phrase)
          and lasts(lines[at + 1], :turn(turn), phrase.arabic_length)
      }
    :narration(narration) =>
      lines.size == 1 and lasts(lines[0], :narration(narration.text), narration.length)
    :practice(_) => lines.size == 1 and lasts(lines[0], :narration(practice_words), 30)
  }
}

// A line that hasn't been given its place yet.
data Part { says: Says, length: Tenths } where length > 0

fn lay_out(kind: Kind, start: Tenths, parts: [Part]) -> Block {
  proved require parts.size > 0 and has_right_lines(kind, parts.map(part => part.says))
  claim result.kind == kind and result.span.start == start < result.span.end
  claim result.lines.size == parts.size
  claim every at, part in parts { lasts(result.lines[at], part.says, part.length) }

  var lines = List<Line>(), now = start
  for at, part in parts {
    invariant lines.size == at
      and every done in 0..at { lasts(lines[done], parts[done].says, parts[done].length) }
    invariant if at == 0 { now == start } else { are_back_to_back(lines, Span { start, end: now }) }

    lines.push(Line { says: part.says, span: Span { start: now, end: now + part.length } })
    now += part.length
  }

  Block { kind, span: Span { start, end: now }, lines }
}

pub fn Block.review(lesson: Lesson, id: PhraseId, round: Size, start: Tenths) -> Block {
  claim result.kind == :review(id, round) and result.span.start == start < result.span.end
  claim is_as_entered(lesson, result)

  lay_out(:review(id, round), start, asking_parts(lesson, id))
}

pub fn Block.recall(lesson: Lesson, id: PhraseId, start: Tenths) -> Block {
  claim result.kind == :recall(id) and result.span.start == start < result.span.end
  claim is_as_entered(lesson, result)

  lay_out(:recall(id), start, asking_parts(lesson, id))
}

fn asking_parts(lesson: Lesson, id: PhraseId) -> List<Part> {
  phrase = lesson.phrase(id)
  thinking = lesson.pace.thinking_seconds * second
  [
    Part { says: :prompt(id), length: prompt_lead + phrase.meaning_length },
    Part { says: :silence(id), length: phrase.arabic_length + thinking },
    Part { says: :answer(id), length: phrase.arabic_length },
  ]
}

pub fn Block.quiet(start: Tenths, end: Tenths) -> Block {
  proved require start < end
  claim result.kind == :quiet and result.span == Span { start, end }
  claim result.lines == [Line { says: :quiet, span: result.span }]

  span = Span { start, end }
  Block { kind: :quiet, span, lines: [Line { says: :quiet, span }] }
}

pub fn Block.clip(lesson: Lesson, clip: Clip, start: Tenths) -> Block {
  claim result.kind == :clip(clip) and result.span.start == start < result.span.end
  claim is_as_entered(lesson, result)

  lay_out(:clip(clip), start, parts_of(lesson, clip.content))
}

fn parts_of(lesson: Lesson, content: Content) -> List<Part> {
  claim result.size > 0
  claim every part in result { part.says is not :prompt(_) | :silence(_) | :answer(_) }

  match content {
    :teaching(id) => {
      phrase = lesson.phrase(id)
      meaning = Part { says: :meaning(id), length: teaching_lead + phrase.meaning_length }
      example = Part { says: :example(id), length: phrase.arabic_length }
      echo = Part { says: :echo(id), length: phrase.arabic_length + echo_spare }
      [meaning, example, echo, example, echo]
    }
    :dialogue(dialogue) => {
      turns = dialogue.turns.map(turn => Part {
        says: :turn(turn),
        length: lesson.phrase(turn.phrase).arabic_length,
      })

      [Part { says: :narration(dialogue.scene.text), length: dialogue.scene.length }] + turns
    }
    :narration(narration) => [Part { says: :narration(narration.text), length: narration.length }]
    :practice(_) => [Part { says: :narration(practice_words), length: practice_lead }]
  }
}

pub fn Block.teaches(self, phrase: PhraseId) -> Bool {
  @kind is :clip(clip) and clip.content == :teaching(phrase)
}
