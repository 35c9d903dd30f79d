// The brief's rules, as a student would put them. Timeline's own claims speak of tracks and of
// words_in. These speak of what's heard, so a mistake in one of those can't hide here.
import ./blocks { Block, Line }
import ./phrases { PhraseId, Phrases, is_complete, words_in }
import ./timeline { Timeline }
import ./times { second }

// Each of these builds on the next.
spec fn is_chain(phrases: Phrases, chain: [PhraseId]) -> Bool {
  chain.size > 0 and every at in 1..chain.size {
    phrases.get(chain[at - 1]) is some(phrase) and phrase.builds_on.has(chain[at])
  }
}

// If I hear a prompt for a phrase, then I've heard the whole of a clip that teaches it, and of one
// for any word that it builds on, through however many other phrases.
pub proof fn never_asked_too_soon(timeline: Timeline, block: Block, line: Line, chain: [PhraseId]) {
  require is_chain(timeline.lesson.phrases, chain)
  require timeline.blocks.has(block) and block.lines.has(line) and line.says == :prompt(chain[0])

  // words_in always ends, so this only leaves out a list that's too long for any memory.
  require words_in(timeline.lesson.phrases, chain[0]) returns _
  claim any earlier in timeline.blocks {
    earlier.kind is :clip(clip)
      and clip.content == :teaching(chain[chain.size - 1])
      and earlier.span.end <= line.span.start
  }

  phrases = timeline.lesson.phrases
  chain_stays_in(phrases, words_in(phrases, chain[0]), chain, chain.size - 1)
}

proof fn chain_stays_in(phrases: Phrases, words: [PhraseId], chain: [PhraseId], at: Size) {
  require is_chain(phrases, chain) and at < chain.size
  require is_complete(phrases, words) and words.has(chain[0])
  claim words.has(chain[at])

  if at > 0 { chain_stays_in(phrases, words, chain, at - 1) }
}

// If I hear a prompt, then straight after it there's a silence in which I can say the whole phrase
// with at least a second to spare, and straight after that I hear all of the answer.
pub proof fn has_time_to_answer(timeline: Timeline, block: Block, at: Size, id: PhraseId) {
  require timeline.blocks.has(block) and at < block.lines.size
  require block.lines[at].says == :prompt(id)
  claim at + 2 < block.lines.size

  spec (prompt, silence, answer) = (block.lines[at], block.lines[at + 1], block.lines[at + 2])
  claim silence.says == :silence(id) and silence.span.start == prompt.span.end
  claim answer.says == :answer(id) and answer.span.start == silence.span.end
  claim timeline.lesson.phrases.get(id)?.arabic_length == answer.span.length()
  claim silence.span.length() >= answer.span.length() + second
}
