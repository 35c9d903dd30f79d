// The brief's rules, as a student would put them. Timeline's own claims speak of tracks and of
// words_in. These speak of what's heard, so a mistake in one of those can't hide here.
import ./blocks { Block, Line, Says, spoken_turn }
import ./clips { Dialogue, Turn }
import ./later_words { is_as_played, is_later_word }
import ./lesson { Lesson }
import ./links { is_linked }
import ./phrases { PhraseId, Phrases, is_complete, needs, words_in }
import ./played_lesson { PlayedLesson }
import ./readiness { is_ready }
import ./recalls { is_recall_due, recall_length }
import ./timeline { Timeline, has_no_hole, never_overlap }
import ./times { Tenths, second }
import ./tracks { Review }

// Each of these builds on the next.
spec fn is_chain(phrases: Phrases, chain: [PhraseId]) -> Bool {
  chain.size > 0 and every at in 1..chain.size {
    phrases.get(chain[at - 1]) is some(phrase) and phrase.builds_on.has(chain[at])
  }
}

spec fn is_from_earlier(lesson: PlayedLesson, word: PhraseId) -> Bool {
  lesson.taught_earlier.has(word) and every clip in lesson.clips { clip.content != :teaching(word) }
}

spec fn asks_for(says: Says, phrase: PhraseId) -> Bool {
  says == :prompt(phrase) or says is :turn_prompt(turn) and turn.phrase == phrase
}

// If I hear a prompt for a phrase, even in a dialogue, then I've heard the whole of a clip that
// teaches it, and of one for any word that it builds on, through however many other phrases. An
// earlier lesson's teaching will do, unless this lesson has a clip of its own for that word.
pub proof fn never_asked_too_soon(timeline: Timeline, block: Block, line: Line, chain: [PhraseId]) {
  require is_chain(timeline.played.phrases, chain)
  require timeline.blocks.has(block) and block.lines.has(line) and asks_for(line.says, chain[0])

  // words_in always ends, so this only leaves out a list that's too long for any memory.
  require words_in(timeline.played.phrases, chain[0]) returns _
  claim is_from_earlier(timeline.played, chain[chain.size - 1]) or any earlier in timeline.blocks {
    earlier.kind is :clip(clip)
      and clip.content == :teaching(chain[chain.size - 1])
      and earlier.span.end <= line.span.start
  }

  phrases = timeline.played.phrases
  chain_stays_in(phrases, words_in(phrases, chain[0]), chain, chain.size - 1)
  prove is_ready(timeline.played, timeline.tracks, chain[0], block.span.start)
  prove needs(phrases, chain[0], chain[chain.size - 1]) and block.span.start <= line.span.start
}

// Nor am I asked for an earlier lesson's phrase, or for one that builds on it, until I've heard the
// whole of this lesson's clip for any later word that's in it.
pub proof fn waits_for_later_words(
  written: Lesson,
  timeline: Timeline,
  block: Block,
  line: Line,
  asked: PhraseId,
  phrase: PhraseId,
  word: PhraseId,
) {
  require is_as_played(timeline.played, written) and is_later_word(written, phrase, word)
  require timeline.blocks.has(block) and block.lines.has(line) and asks_for(line.says, asked)
  require needs(timeline.played.phrases, asked, phrase)
  require words_in(timeline.played.phrases, asked) returns _
  claim any earlier in timeline.blocks {
    earlier.teaches(word) and earlier.span.end <= line.span.start
  }

  prove is_linked(timeline.played.phrases, phrase, word)
  prove needs(timeline.played.phrases, asked, word) and not timeline.played.is_known(word)
  prove is_ready(timeline.played, timeline.tracks, asked, block.span.start)
  prove block.span.start <= line.span.start
}

proof fn chain_stays_in(phrases: Phrases, words: [PhraseId], chain: [PhraseId], at: Size) {
  require is_chain(phrases, chain) and at < chain.size
  require is_complete(phrases, words) and words.has(chain[0])
  claim words.has(chain[at])

  if at > 0 { chain_stays_in(phrases, words, chain, at - 1) }
}

// If I hear a prompt, then straight after it there's a silence in which I can say the whole phrase
// with at least a second to spare, and straight after that I hear all of the answer.
pub proof fn has_time_to_answer(timeline: Timeline, block: Block, at: Size, id: PhraseId) {
  require timeline.blocks.has(block) and at < block.lines.size
  require block.lines[at].says == :prompt(id)
  claim at + 2 < block.lines.size

  spec (prompt, silence, answer) = (block.lines[at], block.lines[at + 1], block.lines[at + 2])
  claim silence.says == :silence(id) and silence.span.start == prompt.span.end
  claim answer.says == :answer(id) and answer.span.start == silence.span.end
  claim timeline.played.phrases.get(id)?.arabic_length == answer.span.length()
  claim silence.span.length() >= answer.span.length() + second
}

// So it is in a dialogue, where the line's own speaker gives the answer.
pub proof fn has_time_to_reply(timeline: Timeline, block: Block, at: Size, turn: Turn) {
  require timeline.blocks.has(block) and at < block.lines.size
  require block.lines[at].says == :turn_prompt(turn)
  claim at + 2 < block.lines.size

  spec (prompt, silence, answer) = (block.lines[at], block.lines[at + 1], block.lines[at + 2])
  claim silence.says == :turn_silence(turn) and silence.span.start == prompt.span.end
  claim answer.says == :turn_answer(turn) and answer.span.start == silence.span.end
  claim timeline.played.phrases.get(turn.phrase)?.arabic_length == answer.span.length()
  claim silence.span.length() >= answer.span.length() + second
}

// I've heard the whole of a teaching clip for the phrase, and for each of its words, by this time
// or in an earlier lesson.
spec fn have_learned(timeline: Timeline, phrase: PhraseId, time: Tenths) -> Bool {
  every word: PhraseId {
    if needs(timeline.played.phrases, phrase, word) {
      is_from_earlier(timeline.played, word)
        or any block in timeline.blocks { block.teaches(word) and block.span.end <= time }
    }
  }
}

// Whichever part I play, I hear each line of a dialogue once, from its own speaker and in order.
// I'm asked for no line but my own, and for each of those that I've learned.
pub proof fn plays_my_part(timeline: Timeline, block: Block, dialogue: Dialogue) {
  require timeline.blocks.has(block)
  require block.kind is :clip(clip) and clip.content == :dialogue(dialogue)
  claim block.lines.filter_map(line => spoken_turn(line.says)) == dialogue.turns
  claim every line in block.lines {
    if line.says is :turn_prompt(turn) | :turn_silence(turn) | :turn_answer(turn) {
      dialogue.student == turn.speaker
    }
  }

  claim every line in block.lines {
    if line.says is :turn(turn) and dialogue.student == turn.speaker {
      not have_learned(timeline, turn.phrase, block.span.start)
    }
  }
}

// If I play nobody, I hear just the scene, and then each line for as long as its Arabic takes.
pub proof fn only_listens(timeline: Timeline, block: Block, dialogue: Dialogue) {
  require timeline.blocks.has(block) and dialogue.student is none
  require block.kind is :clip(clip) and clip.content == :dialogue(dialogue)
  claim block.lines.size == 1 + dialogue.turns.size
  claim every at, turn in dialogue.turns {
    block.lines[at + 1].says == :turn(turn)
      and timeline.played.phrases.get(turn.phrase)?.arabic_length
        == block.lines[at + 1].span.length()
  }

  plays_my_part(timeline, block, dialogue)
  prove every at in 1..block.lines.size { block.lines[at].says is :turn(_) }
  all_are_spoken(block.lines, block.lines.size)
}

proof fn all_are_spoken(lines: [Line], count: Size) {
  require 1 <= count <= lines.size and lines[0].says is :narration(_)
  require every at in 1..lines.size { lines[at].says is :turn(_) }

  spec turns = lines[..count].filter_map(line => spoken_turn(line.says))
  claim turns.size == count - 1 and every at, turn in turns { lines[at + 1].says == :turn(turn) }

  if count > 1 { all_are_spoken(lines, count - 1) }
}

// If a clip begins inside the window of a review that I'm ready for, then I get that review.
pub proof fn asked_when_there_is_room(
  timeline: Timeline,
  phrase: PhraseId,
  round: Size,
  review: Review,
  block: Block,
) {
  require timeline.tracks.get(phrase)?.reviews.get(round) == review
  require timeline.blocks.has(block) and block.kind is :clip(_)
  require review.wait <= block.span.start - review.since <= 2 * review.wait
  require have_learned(timeline, phrase, block.span.start)
  claim any asked in timeline.blocks { asked.kind == :review(phrase, round) }

  prove is_ready(timeline.played, timeline.tracks, phrase, block.span.start)
}

// If a review that I'm ready for falls due during practice, then I get it, unless I'm busy with
// another as its window closes.
pub proof fn practice_is_used(
  timeline: Timeline,
  phrase: PhraseId,
  round: Size,
  review: Review,
  block: Block,
) {
  spec closes = review.since + 2 * review.wait

  require timeline.is_over and timeline.tracks.get(phrase)?.reviews.get(round) == review
  require timeline.blocks.has(block) and block.span.end <= closes
  require block.kind is :clip(clip)
    and clip.content is :practice(length)
    and review.since + review.wait <= block.span.end + length
  require have_learned(timeline, phrase, block.span.start)

  claim any asked in timeline.blocks {
    asked.kind == :review(phrase, round)
      or (asked.kind is :review(_, _) and asked.span.start <= closes < asked.span.end)
  }

  prove is_ready(timeline.played, timeline.tracks, phrase, block.span.start)
  if review.asked is none {
    has_no_hole(timeline, closes)
    never_overlap(timeline)
    prove every last in timeline.blocks {
      if last.span.start <= closes < last.span.end {
        is_ready(timeline.played, timeline.tracks, phrase, last.span.start)
          and last.kind is :review(_, _)
      }
    }
  }
}

// If I hear a recall, then it's due in this lesson, and I don't hear it again.
pub proof fn recalled_once(timeline: Timeline, phrase: PhraseId, at: Size, again: Size) {
  require at < timeline.blocks.size and timeline.blocks[at].kind == :recall(phrase)
  claim is_recall_due(timeline.played, phrase)
  claim if at < again < timeline.blocks.size { timeline.blocks[again].kind != :recall(phrase) }
}

// If I never hear a recall that's due, then I'm never left in quiet for as long as it would take,
// once I've learned its words.
pub proof fn quiet_is_used(timeline: Timeline, phrase: PhraseId, quiet: Block) {
  require is_recall_due(timeline.played, phrase)
  require every block in timeline.blocks { block.kind != :recall(phrase) }
  require timeline.blocks.has(quiet) and quiet.kind is :quiet
  require have_learned(timeline, phrase, quiet.span.start)
  claim quiet.span.end - quiet.span.start < recall_length(timeline.played, phrase)

  prove is_ready(timeline.played, timeline.tracks, phrase, quiet.span.start)
}
