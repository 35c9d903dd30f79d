// The brief's first rule, as a student would put it. Timeline's own claims speak of tracks and of
// words_in. This speaks of what's heard, so a mistake in one of those can't hide here.
import ./blocks { Block, Line }
import ./phrases { PhraseId, Phrases, is_complete, words_in }
import ./timeline { Timeline }

// Each of these builds on the next.
spec fn is_chain(phrases: Phrases, chain: [PhraseId]) -> Bool {
  chain.size > 0 and every at in 1..chain.size {
    phrases.get(chain[at - 1]) is some(phrase) and phrase.builds_on.has(chain[at])
  }
}

// If I hear a prompt for a phrase, then I've heard the whole of a clip that teaches it, and of one
// for any word that it builds on, through however many other phrases.
pub proof fn never_asked_too_soon(timeline: Timeline, block: Block, line: Line, chain: [PhraseId]) {
  require is_chain(timeline.lesson.phrases, chain)
  require timeline.blocks.has(block) and block.lines.has(line) and line.says == :prompt(chain[0])

  // words_in always ends, so this only leaves out a list that's too long for any memory.
  require words_in(timeline.lesson.phrases, chain[0]) returns _
  claim any earlier in timeline.blocks {
    earlier.kind is :clip(clip)
      and clip.content == :teaching(chain[chain.size - 1])
      and earlier.span.end <= line.span.start
  }

  phrases = timeline.lesson.phrases
  chain_stays_in(phrases, words_in(phrases, chain[0]), chain, chain.size - 1)
}

proof fn chain_stays_in(phrases: Phrases, words: [PhraseId], chain: [PhraseId], at: Size) {
  require is_chain(phrases, chain) and at < chain.size
  require is_complete(phrases, words) and words.has(chain[0])
  claim words.has(chain[at])

  if at > 0 { chain_stays_in(phrases, words, chain, at - 1) }
}
