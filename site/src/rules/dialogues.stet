// Which lines of a dialogue the student is asked for. Timeline claims this of itself.
import ./blocks { Block, are_over_by }
import ./clips { Turn }
import ./played_lesson { PlayedLesson }
import ./readiness { go_on, is_ready }
import ./times { Tenths }
import ./tracks { Tracks }

// The block is a dialogue, and the student plays this line's speaker.
pub spec fn is_students(block: Block, turn: Turn) -> Bool {
  block.kind is :clip(clip)
    and clip.content is :dialogue(dialogue)
    and dialogue.student == turn.speaker
}

// They're asked for each line of theirs whose words are taught as the dialogue begins, and no
// other.
pub spec fn asks_rightly(lesson: PlayedLesson, tracks: Tracks, block: Block) -> Bool {
  every line in block.lines {
    match line.says {
      :turn_prompt(turn) =>
        is_students(block, turn) and is_ready(lesson, tracks, turn.phrase, block.span.start)
      :turn(turn) =>
        not (is_students(block, turn) and is_ready(lesson, tracks, turn.phrase, block.span.start))
      else => true
    }
  }
}

pub spec fn all_ask_rightly(lesson: PlayedLesson, blocks: [Block], tracks: Tracks) -> Bool {
  every block in blocks { asks_rightly(lesson, tracks, block) }
}

pub proof fn asking_stays(
  lesson: PlayedLesson,
  blocks: [Block],
  before: Tracks,
  after: Tracks,
  now: Tenths,
) {
  require go_on(lesson, before, after, now) and are_over_by(blocks, now)
  require every phrase, _ in before { after.has(phrase) }
  require all_ask_rightly(lesson, blocks, before)
  claim all_ask_rightly(lesson, blocks, after)
}
