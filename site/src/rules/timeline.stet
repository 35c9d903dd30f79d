// The timeline that a student hears. Its claims are the page's rules, and it can only grow by the
// methods here. So they hold whichever reviews weave.stet chooses to ask for.
import ./blocks { Block, is_as_entered }
import ./clips { Clip }
import ./lesson { Lesson }
import ./phrases { PhraseId, words_in }
import ./times { Tenths }
import ./tracks { Track }

pub type Timeline {
  pub readonly lesson: Lesson,
  pub readonly blocks: List<Block> = [],
  // There's a track for each phrase that has been taught, in that order.
  pub readonly tracks: Map<PhraseId, Track> = Map(),
  pub readonly end: Tenths = 0,
}
  // The blocks follow one another from 0:00, with no overlap and no hole.
  claim every at, block in @blocks { block.span.start == end_of_first(@blocks, at) }
  claim @end == end_of_first(@blocks, @blocks.size)
  // Every line is as long as the teacher said.
  claim every block in @blocks { is_as_entered(@lesson, block) }
  // No prompt asks for a word before the clip that teaches it has ended.
  claim every block in @blocks {
    if block.kind is :review(phrase, _) {
      every word in words_in(@lesson.phrases, phrase) {
        @tracks.get(word) is some(track) and track.taught.end <= block.span.start
      }
    }
  }
  // A track's `taught` is where its teaching clip really is, and each such clip has a track.
  claim every phrase, track in @tracks {
    track.taught.end <= @end
      and any block in @blocks { block.teaches(phrase) and block.span == track.taught }
  }
  claim every block in @blocks {
    every phrase: PhraseId {
      if block.teaches(phrase) { @tracks.has(phrase) }
    }
  }
  claim every _, track in @tracks { track.waits == @lesson.pace.waits() }
  // A track says that a review was asked if, and only if, it's on the timeline at that time.
  claim every phrase, track in @tracks {
    every round, review in track.reviews {
      if review.asked is some(asked) {
        any block in @blocks { block.kind == :review(phrase, round) and block.span == asked }
      }
    }
  }
  claim every block in @blocks {
    if block.kind is :review(phrase, round) {
      @tracks.get(phrase) is some(track)
        and round < track.reviews.size
        and track.reviews[round].asked == block.span
    }
  }

spec fn end_of_first(blocks: [Block], count: Int) -> Tenths {
  if count == 0 { 0 } else { blocks[count - 1].span.end }
}

pub fn Timeline.new(take lesson: Lesson) -> Timeline { Timeline { lesson } }

// The teacher's own clips, without what was woven between them.
pub fn Timeline.clips(self) -> List<Clip> {
  @blocks.filter_map(block => if block.kind is :clip(clip) { clip } else { none })
}

pub fn Timeline.asked_count(self) -> Int { @blocks.count(block => block.kind is :review(_, _)) }

pub fn Timeline.add_clip(edit self, clip: Clip) {
  claim identical(@lesson, old @lesson) and @clips() == old @clips() + [clip]

  block = Block.clip(@lesson, clip, @end)
  if clip.content is :teaching(phrase) and not @tracks.has(phrase) {
    @tracks[phrase] = Track(block.span, @lesson.pace)
  }

  @end = block.span.end
  @blocks.push(block)
}

// Whether the phrase has a review whose window hasn't closed, and all its words have been taught.
pub fn Timeline.can_ask(self, phrase: PhraseId) -> Bool {
  track = @tracks.get(phrase) else return false
  review = track.pending() else return false
  @end <= review.closes() and words_in(@lesson.phrases, phrase).all(word => @tracks.has(word))
}

// Asks for the phrase, after a quiet wait if its window isn't open yet.
pub fn Timeline.add_review(edit self, phrase: PhraseId) {
  proved require @can_ask(phrase)
  claim identical(@lesson, old @lesson) and @clips() == old @clips()

  var track = copy (@tracks.get(phrase) else never)
  review = track.pending() else never
  @wait_until(review.opens())
  block = Block.review(@lesson, phrase, track.reviews.size, @end)
  track.ask(block.span)
  @tracks[phrase] = track
  @end = block.span.end
  @blocks.push(block)
}

fn Timeline.wait_until(edit self, time: Tenths) {
  claim identical(@lesson, old @lesson) and @clips() == old @clips()
  claim identical(@tracks, old @tracks) and @end == max(old @end, time)

  if time <= @end { return }
  @blocks.push(Block.quiet(@end, time))
  @end = time
}

// Gives up the phrase's reviews whose windows have closed, or all that are left if it's over.
pub fn Timeline.give_up(edit self, phrase: PhraseId, is_over: Bool) {
  claim identical(@lesson, old @lesson) and @blocks == old @blocks
  claim every other: PhraseId { @tracks.has(other) == (old @tracks).has(other) }
  claim every other, track in @tracks {
    if other != phrase {
      (old @tracks).get(other) == track
    } else {
      not is_over or track.pending() is none
    }
  }

  var track = copy (@tracks.get(phrase) else return)
  track.give_up(if is_over { none } else { @end })
  @tracks[phrase] = track
}
