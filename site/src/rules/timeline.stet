// The timeline that a student hears. Its claims are the page's rules, and it can only grow by the
// methods here. So they hold whichever reviews weave.stet chooses to ask for.
import ./blocks { Block, are_over_by, is_as_entered }
import ./clips { Clip }
import ./dialogues { all_ask_rightly, asking_stays, asks_rightly }
import ./phrases { PhraseId, needs, words_in }
import ./played_lesson { PlayedLesson }
import ./readiness { go_on, is_ready }
import ./recalls {
  Recalled, due_recalls, has_no_room, is_recall_due, leaves_no_room, no_room_stays, recall_length,
}
import ./room { is_practice_done, past_stays, wastes_no_room, with_block }
import ./times { Tenths, second }
import ./tracks { Track, Tracks }

pub type Timeline {
  pub readonly played: PlayedLesson,
  pub readonly blocks: List<Block> = [],
  // There's a track for each phrase that has been taught, in that order.
  pub readonly tracks: Tracks = Map(),
  // The recalls that are due, in the order that they get room, and where those that got some are.
  pub readonly due_recalls: List<PhraseId>,
  pub readonly recalled: Recalled = Map(),
  pub readonly end: Tenths = 0,
  // If the last clip is practice, the lesson waits for the reviews that fall due by this time.
  pub readonly practice_until: Tenths = 0,
  pub readonly is_over: Bool = false,
}
  // The blocks follow one another from 0:00, with no overlap and no hole.
  claim every at, block in @blocks { block.span.start == end_of_first(@blocks, at) }
  claim @end == end_of_first(@blocks, @blocks.size) and @end >= 0 and are_over_by(@blocks, @end)
  // Every line is as long as the teacher said.
  claim every block in @blocks { is_as_entered(@played, block) }
  // No prompt asks for a word until an earlier lesson, or a clip that has ended, has taught it.
  claim every block in @blocks {
    if block.kind is :review(phrase, _) | :recall(phrase) {
      every word in words_in(@played.phrases, phrase) {
        @played.is_known(word)
          or @tracks.get(word) is some(track) and track.taught.end <= block.span.start
      }
    }
  }
  // Nor does a dialogue's, and that's the only reason to pass over one of the student's lines.
  claim all_ask_rightly(@played, @blocks, @tracks)
  // A track's `taught` is where its teaching clip really is, and each such clip has a track.
  claim every phrase, track in @tracks {
    track.taught.end <= @end
      and any block in @blocks { block.teaches(phrase) and block.span == track.taught }
  }
  claim every block in @blocks {
    every phrase: PhraseId {
      if block.teaches(phrase) {
        @tracks.get(phrase) is some(track) and track.taught.end <= block.span.end
      }
    }
  }
  // A phrase that's taught here is new, whatever an earlier lesson did.
  claim every phrase, _ in @tracks { not @played.is_known(phrase) }
  claim every _, track in @tracks { track.waits == @played.pace.waits() }
  // A track says that a review was asked if, and only if, it's on the timeline at that time.
  claim every phrase, track in @tracks {
    every round, review in track.reviews {
      if review.asked is some(asked) {
        any block in @blocks { block.kind == :review(phrase, round) and block.span == asked }
      }
    }
  }
  claim every block in @blocks {
    if block.kind is :review(phrase, round) {
      @tracks.get(phrase) is some(track)
        and round < track.reviews.size
        and track.reviews[round].asked == block.span
    }
  }
  // Only a recall that's due is heard, and `recalled` has the one place where it is.
  claim every phrase: PhraseId { @due_recalls.has(phrase) == is_recall_due(@played, phrase) }
  claim every phrase, span in @recalled {
    @due_recalls.has(phrase)
      and any block in @blocks { block.kind == :recall(phrase) and block.span == span }
  }
  claim every block in @blocks {
    if block.kind is :recall(phrase) { @recalled.get(phrase) == block.span }
  }
  // The lesson is never quiet for long enough to hold a recall that's still due and could be asked.
  claim leaves_no_room(@played, @blocks, @tracks, @recalled)
  // A review is placed when there's room for it.
  claim wastes_no_room(@played, @blocks, @tracks)
  claim is_practice_done(
    @played,
    @blocks,
    @tracks,
    @end,
    if @is_over { 0 } else { @practice_until },
  )
  // Until the lesson is over, a review is only given up once its window has closed.
  claim @is_over or every _, track in @tracks {
    every review in track.reviews {
      review.asked is not none or review.since + 2 * review.wait < @end
    }
  }

spec fn end_of_first(blocks: [Block], count: Int) -> Tenths {
  if count == 0 { 0 } else { blocks[count - 1].span.end }
}

// Of any two blocks, one ends before the other begins.
pub proof fn never_overlap(timeline: Timeline) {
  claim every one in timeline.blocks {
    every other in timeline.blocks {
      one == other or one.span.end <= other.span.start or other.span.end <= one.span.start
    }
  }

  prove every later in 0..timeline.blocks.size {
    every earlier in 0..later {
      timeline.blocks[earlier].span.end <= timeline.blocks[later].span.start
    }
  }
}

// Something is playing at every moment of the lesson.
pub proof fn has_no_hole(timeline: Timeline, time: Tenths) {
  require 0 <= time < timeline.end
  claim any block in timeline.blocks { block.span.start <= time < block.span.end }
}

// It opens with the warm-up.
pub fn Timeline.new(take played: PlayedLesson) -> Timeline {
  spec limit = 10 * (old played).pace.warm_up_seconds
  claim identical(result.played, old played) and result.clips() == [] and not result.is_over
  claim result.tracks.is_empty() and result.practice_until == 0

  // It has nothing but recalls, and stops short of its limit only if no other would fit.
  claim result.end <= limit and every block in result.blocks { block.kind is :recall(_) }
  claim has_no_room(result.played, result.tracks, result.recalled, result.end, limit)

  var timeline = Timeline { due_recalls: due_recalls(played), played }
  timeline.recall_until(timeline.played.pace.warm_up_seconds * second)
  timeline
}

// The teacher's own clips, without what was woven between them.
pub fn Timeline.clips(self) -> List<Clip> {
  @blocks.filter_map(block => if block.kind is :clip(clip) { clip } else { none })
}

pub fn Timeline.asked_count(self) -> Int { @blocks.count(block => block.kind is :review(_, _)) }

// Of the reviews still to come for phrases whose words have been taught, none opens by this time.
pub spec fn Timeline.has_no_review_due_by(self, time: Tenths) -> Bool {
  every phrase, track in @tracks {
    if is_ready(@played, @tracks, phrase, @end) and track.pending() is some(next) {
      time < next.since + next.wait
    }
  }
}

// None of those reviews has a window that closes before this time.
pub spec fn Timeline.can_wait_until(self, time: Tenths) -> Bool {
  every phrase, track in @tracks {
    if is_ready(@played, @tracks, phrase, @end) and track.pending() is some(next) {
      time <= next.since + 2 * next.wait
    }
  }
}

// The clip as it would play next. The student is only asked for a line whose words have all been
// taught, and listens to any other.
pub fn Timeline.block_for(self, clip: Clip) -> Block {
  claim result.kind == :clip(clip) and result.span.start == @end < result.span.end
  claim is_as_entered(@played, result) and asks_rightly(@played, @tracks, result)

  asked = clip.content.student_turns().filter(turn => @untaught_word(turn.phrase) is none)
  prove every turn in clip.content.student_turns() {
    asked.has(turn) == is_ready(@played, @tracks, turn.phrase, @end)
  }

  Block.clip(@played, clip, @end, asked)
}

pub fn Timeline.add_clip(edit self, clip: Clip) {
  proved require not @is_over and @has_no_review_due_by(max(@end, @practice_until))
  proved require @played.clips.has(clip)
  claim identical(@played, old @played) and @clips() == old @clips() + [clip] and not @is_over
  claim if clip.content is not :practice(_) { @practice_until == 0 }

  block = @block_for(clip)
  spec before = @tracks
  if clip.content is :teaching(phrase) and not @tracks.has(phrase) {
    @tracks[phrase] = Track(block.span, @played.pace)
  }

  proof blocks_stay_right(@played, @blocks, @recalled, before, @tracks, @end, @practice_until)
  proof with_block(@played, @blocks, @tracks, block, @practice_until)
  @end = block.span.end
  @practice_until = if clip.content is :practice(length) { @end + length } else { 0 }
  @blocks.push(block)
}

// Whether the phrase has a review whose window hasn't closed, and all its words have been taught.
pub fn Timeline.can_ask(self, phrase: PhraseId) -> Bool {
  track = @tracks.get(phrase) else return false
  review = track.pending() else return false
  @end <= review.closes() and @untaught_word(phrase) is none
}

// A word of the phrase that hasn't been taught so far, here or in an earlier lesson.
pub fn Timeline.untaught_word(self, phrase: PhraseId) -> PhraseId? {
  claim (result is none) == is_ready(@played, @tracks, phrase, @end)
  claim if result is some(word) {
    needs(@played.phrases, phrase, word) and not @tracks.has(word) and not @played.is_known(word)
  }

  words_in(@played.phrases, phrase)
    .first_where(word => not @tracks.has(word) and not @played.is_known(word))
}

// Asks for the phrase, after a quiet wait if its window isn't open yet.
pub fn Timeline.add_review(edit self, phrase: PhraseId) {
  proved require not @is_over and @can_ask(phrase)
  proved require @tracks.get(phrase)?.pending() is some(due)
    and @can_wait_until(due.since + due.wait)
  claim identical(@played, old @played) and @clips() == old @clips() and not @is_over

  var track = copy (@tracks.get(phrase) else never)
  review = track.pending() else never
  @wait_until(review.opens())
  block = Block.review(@played, phrase, track.reviews.size, @end)
  track.ask(block.span)
  spec before = @tracks
  @tracks[phrase] = track

  // Each review that's been asked is this one, or was on the timeline already.
  prove every id, its in @tracks {
    every round, heard in its.reviews {
      if heard.asked is some(asked) {
        (block.kind == :review(id, round) and block.span == asked)
          or any earlier in @blocks { earlier.kind == :review(id, round) and earlier.span == asked }
      }
    }
  }

  proof blocks_stay_right(@played, @blocks, @recalled, before, @tracks, @end, @practice_until)
  proof with_block(@played, @blocks, @tracks, block, @practice_until)
  @end = block.span.end
  @blocks.push(block)
}

fn Timeline.wait_until(edit self, time: Tenths) {
  proved require not @is_over and @can_wait_until(time)
  claim identical(@played, old @played) and @clips() == old @clips() and not @is_over
  claim identical(@tracks, old @tracks) and @end == max(old @end, time)

  if @end < time { @recall_until(time) }
  if time <= @end { return }
  block = Block.quiet(@end, time)
  proof with_block(@played, @blocks, @tracks, block, @practice_until)
  @blocks.push(block)
  @end = time
}

// Fills the room from now until this time with the recalls that are still due and that fit. Filling
// each room in turn comes to the same as giving each recall in turn the earliest room that it fits.
fn Timeline.recall_until(edit self, time: Tenths) {
  proved require not @is_over and @can_wait_until(time) and @end <= time
  claim identical(@played, old @played) and @clips() == old @clips() and not @is_over
  claim identical(@tracks, old @tracks) and @practice_until == old @practice_until
  claim old @end <= @end <= time and @can_wait_until(time)
  claim every block in @blocks { (old @blocks).has(block) or block.kind is :recall(_) }
  claim has_no_room(@played, @tracks, @recalled, @end, time)

  for at, phrase in copy @due_recalls {
    invariant every tried in @due_recalls[..at] {
      if not @recalled.has(tried) and is_ready(@played, @tracks, tried, @end) {
        time < @end + recall_length(@played, tried)
      }
    }

    @recall_by(phrase, time)
  }
}

// Adds the recall, unless it has been heard, has an untaught word, or wouldn't end by this time.
fn Timeline.recall_by(edit self, phrase: PhraseId, time: Tenths) {
  proved require not @is_over
    and @can_wait_until(time)
    and @due_recalls.has(phrase)
    and @end <= time
  claim identical(self, Timeline { ..old self, blocks: @blocks, recalled: @recalled, end: @end })
  claim @clips() == old @clips() and old @end <= @end <= time
  claim every block in @blocks { (old @blocks).has(block) or block.kind is :recall(_) }
  claim every heard, _ in old @recalled { @recalled.has(heard) }
  claim @recalled.has(phrase)
    or not is_ready(@played, @tracks, phrase, @end)
    or time < @end + recall_length(@played, phrase)

  if @recalled.has(phrase) or @untaught_word(phrase) is not none { return }
  block = Block.recall(@played, phrase, @end)
  if block.span.end > time { return }
  proof with_block(@played, @blocks, @tracks, block, @practice_until)
  @recalled[phrase] = block.span
  @end = block.span.end
  @blocks.push(block)
}

// Gives up the reviews whose windows have closed.
pub fn Timeline.give_up(edit self) {
  claim identical(@played, old @played) and @blocks == old @blocks and @is_over == old @is_over
  claim @can_wait_until(@end)

  spec before = @tracks
  spec under_way = if @is_over { 0 } else { @practice_until }
  give_up_each(edit @tracks, @end)
  proof blocks_stay_right(@played, @blocks, @recalled, before, @tracks, @end, under_way)
}

// Ends the lesson, and gives up all the reviews that are left.
pub fn Timeline.finish(edit self) {
  proved require @practice_until == 0 or @has_no_review_due_by(@practice_until)
  proved require not @is_over
  claim identical(@played, old @played) and @blocks == old @blocks and @is_over
  claim every _, track in @tracks { track.pending() is none }

  spec before = @tracks
  give_up_each(edit @tracks, none)
  @is_over = true
  proof blocks_stay_right(@played, @blocks, @recalled, before, @tracks, @end, 0)
}

fn give_up_each(edit tracks: Tracks, now: Tenths?) {
  claim every phrase: PhraseId { tracks.has(phrase) == (old tracks).has(phrase) }
  claim every phrase, track in old tracks {
    tracks.get(phrase) is some(after) and after.has_given_up(track, now)
  }

  for _, edit track in tracks { track.give_up(now) }
}

// All that a timeline claims of the blocks that it already has stays true as its tracks go on.
proof fn blocks_stay_right(
  played: PlayedLesson,
  blocks: [Block],
  recalled: Recalled,
  before: Tracks,
  after: Tracks,
  now: Tenths,
  under_way: Tenths,
) {
  require go_on(played, before, after, now) and are_over_by(blocks, now)
  require every phrase, _ in before { after.has(phrase) }
  require are_right(played, blocks, recalled, before, now, under_way)
  claim are_right(played, blocks, recalled, after, now, under_way)

  asking_stays(played, blocks, before, after, now)
  no_room_stays(played, blocks, before, after, recalled, now)
  past_stays(played, blocks, before, after, now, under_way)
}

spec fn are_right(
  played: PlayedLesson,
  blocks: [Block],
  recalled: Recalled,
  tracks: Tracks,
  now: Tenths,
  under_way: Tenths,
) -> Bool {
  all_ask_rightly(played, blocks, tracks)
    and leaves_no_room(played, blocks, tracks, recalled)
    and wastes_no_room(played, blocks, tracks)
    and is_practice_done(played, blocks, tracks, now, under_way)
}
