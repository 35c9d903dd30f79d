// What it means for a timeline to waste no room for reviews. Timeline claims this of itself.
import ./blocks { Block, are_over_by }
import ./played_lesson { PlayedLesson }
import ./readiness { go_on, is_ready }
import ./times { Span, Tenths }
import ./tracks { Tracks }

// No clip begins while a review that's missed could have been asked in its place, or before the
// practice ahead of it is done. And no window closes while the lesson is quiet, or during a recall.
pub spec fn wastes_no_room(lesson: PlayedLesson, blocks: [Block], tracks: Tracks) -> Bool {
  every block in blocks {
    start = block.span.start
    match block.kind {
      :clip(_) => is_no_review_due(lesson, tracks, start, start, start)
        and is_practice_done(lesson, blocks, tracks, start, 0)
      :quiet | :recall(_) => does_nothing_close(lesson, tracks, block.span)
      :review(_, _) => true
    }
  }
}

// No phrase that was ready by `ready_by` goes without a review that's due from `now` to `until`.
pub spec fn is_no_review_due(
  lesson: PlayedLesson,
  tracks: Tracks,
  ready_by: Tenths,
  now: Tenths,
  until: Tenths,
) -> Bool {
  every phrase, track in tracks {
    if is_ready(lesson, tracks, phrase, ready_by) { track.is_clear(now, until) }
  }
}

pub spec fn does_nothing_close(lesson: PlayedLesson, tracks: Tracks, span: Span) -> Bool {
  every phrase, track in tracks {
    if is_ready(lesson, tracks, phrase, span.start) { track.loses_none(span) }
  }
}

// No practice clip before `now` leaves a review that falls due in its time, and whose window is
// still to close. Practice that ends by `under_way` is let off.
pub spec fn is_practice_done(
  lesson: PlayedLesson,
  blocks: [Block],
  tracks: Tracks,
  now: Tenths,
  under_way: Tenths,
) -> Bool {
  every block in blocks {
    if block.kind is :clip(clip) and clip.content is :practice(length) and block.span.end <= now {
      block.span.end + length <= under_way
        or is_no_review_due(lesson, tracks, block.span.start, now, block.span.end + length)
    }
  }
}

// What was true of these blocks stays true as the tracks go on.
pub proof fn past_stays(
  lesson: PlayedLesson,
  blocks: [Block],
  before: Tracks,
  after: Tracks,
  now: Tenths,
  under_way: Tenths,
) {
  require go_on(lesson, before, after, now) and are_over_by(blocks, now)
  require wastes_no_room(lesson, blocks, before)
    and is_practice_done(lesson, blocks, before, now, under_way)
  claim wastes_no_room(lesson, blocks, after)
    and is_practice_done(lesson, blocks, after, now, under_way)

  prove every block in blocks {
    every phrase, track in after {
      if is_ready(lesson, after, phrase, block.span.start) {
        is_ready(lesson, before, phrase, block.span.start)
          and before.get(phrase) is some(earlier)
          and track.follows(earlier)
      }
    }
  }
}

// A block can be added if it wastes no room itself.
pub proof fn with_block(
  lesson: PlayedLesson,
  blocks: [Block],
  tracks: Tracks,
  block: Block,
  under_way: Tenths,
) {
  require are_over_by(blocks, block.span.start) and block.span.start < block.span.end
  require wastes_no_room(lesson, blocks, tracks)
  require is_practice_done(lesson, blocks, tracks, block.span.start, under_way)
  require if block.kind is :clip(_) {
    is_no_review_due(
      lesson,
      tracks,
      block.span.start,
      block.span.start,
      max(block.span.start, under_way),
    )
  }

  require if block.kind is :quiet | :recall(_) { does_nothing_close(lesson, tracks, block.span) }
  claim wastes_no_room(lesson, blocks + [block], tracks)
  claim is_practice_done(
    lesson,
    blocks + [block],
    tracks,
    block.span.end,
    under_way_after(block, under_way),
  )
}

spec fn under_way_after(block: Block, under_way: Tenths) -> Tenths {
  :clip(clip) = block.kind else return under_way
  if clip.content is :practice(length) { block.span.end + length } else { 0 }
}
