// A track follows one phrase through the lesson, from its teaching clip to its last review.
import ./pace { Pace, are_widening, longest_wait }
import ./phrases { PhraseId }
import ./times { Span, Tenths }

pub data Review {
  // When the phrase was last taught or reviewed.
  since: Tenths,
  wait: Tenths,
  // Where the review is on the timeline. This is none if it didn't fit its window.
  asked: Span? = none,
}

// The review's prompt may begin at any time from `opens` to `closes`, both included.
pub fn Review.opens(self) -> Tenths { @since + @wait }
pub fn Review.closes(self) -> Tenths { @since + longest_wait(@wait) }

pub type Track {
  pub readonly taught: Span,
  // There's one of these for each round that has been asked or given up.
  pub readonly reviews: List<Review> = [],
  pub readonly waits: List<Tenths>,
}
  claim are_widening(@waits) and @reviews.size <= @waits.size
  // Each wait is counted from the end of the last review that was really asked.
  claim every round, review in @reviews {
    review.wait == @waits[round] and review.since == heard_before(@taught, @reviews, round)
  }
  // A review that's asked begins inside its window.
  claim every review in @reviews {
    if review.asked is some(asked) { review.wait <= asked.start - review.since <= 2 * review.wait }
  }

pub type Tracks = Map<PhraseId, Track>

fn heard_before(taught: Span, reviews: [Review], round: Size) -> Tenths {
  if round == 0 { return taught.end }
  previous = reviews[round - 1]
  previous.asked?.end else previous.since
}

pub fn Track.new(taught: Span, pace: Pace) -> Track { Track { taught, waits: pace.waits() } }

// The review that the phrase is waiting for, or none if it has had all its rounds.
pub fn Track.pending(self) -> Review? {
  round = @reviews.size
  Review { since: heard_before(@taught, @reviews, round), wait: try @waits.get(round) }
}

pub fn Track.asked_count(self) -> Int { @reviews.count(review => review.asked is not none) }

// No window of a review that was missed, or that's still to come, is open at any time from `now` to
// `until`.
pub spec fn Track.is_clear(self, now: Tenths, until: Tenths) -> Bool {
  every review in @reviews {
    review.asked is not none
      or review.since + 2 * review.wait < now
      or until < review.since + review.wait
  } and if @pending() is some(next) { until < next.since + next.wait }
}

// No such window closes during this span.
pub spec fn Track.loses_none(self, span: Span) -> Bool {
  every review in @reviews {
    review.asked is not none or not (span.start <= review.since + 2 * review.wait < span.end)
  } and if @pending() is some(next) { span.end <= next.since + 2 * next.wait }
}

// This is a later state of the same track. Its windows only move on, so none is put in the past.
pub spec fn Track.follows(self, earlier: Track) -> Bool {
  @taught == earlier.taught
    and every review in @reviews {
      review.asked is not none
        or earlier.reviews.has(review)
        or is_no_sooner(review, earlier.pending())
    }
    and if @pending() is some(next) { is_no_sooner(next, earlier.pending()) }
}

spec fn is_no_sooner(review: Review, than: Review?) -> Bool {
  than is some(other) and review.since >= other.since and review.wait >= other.wait
}

pub fn Track.ask(edit self, asked: Span) {
  proved require @pending() is some(due) and due.opens() <= asked.start <= due.closes()
  proved require asked.start < asked.end
  claim @follows(old self)

  if @pending() is some(review) { @reviews.push(Review { ..review, asked }) }
}

// Gives up each review whose window closed before `now`, or all that are left if that's none. The
// phrase keeps its later rounds, whose windows are counted from the same last hearing.
pub fn Track.give_up(edit self, now: Tenths?) {
  claim @has_given_up(old self, now)

  while @pending() is some(review) {
    if now is some(time) and time <= review.closes() { return }
    @reviews.push(review)
  }
}

pub spec fn Track.has_given_up(self, earlier: Track, now: Tenths?) -> Bool {
  @follows(earlier)
    and @waits == earlier.waits
    and @reviews.size >= earlier.reviews.size
    and every round, review in @reviews {
      if round < earlier.reviews.size {
        review == earlier.reviews[round]
      } else {
        review.asked is none and if now is some(time) { review.since + 2 * review.wait < time }
      }
    }
    and if @pending() is some(next) { now is some(time) and time <= next.since + 2 * next.wait }
}

// The time that a student goes without a phrase is longer before each review than before any
// earlier one, whichever reviews were missed.
pub proof fn gaps_widen(track: Track, earlier: Size, later: Size) {
  require earlier < later < track.reviews.size

  spec first = track.reviews[earlier]
  spec second = track.reviews[later]
  claim if first.asked is some(one) and second.asked is some(other) {
    0 < one.start - first.since < other.start - second.since
  }
}

// That time is counted from when the phrase was last heard, which is the end of its teaching clip
// or of the latest review that was asked. This doesn't use heard_before, as Track's claims do.
pub proof fn counts_from_last_hearing(track: Track, round: Size) {
  require round < track.reviews.size

  spec since = track.reviews[round].since
  claim (since == track.taught.end and are_missed(track, 0, round)) or any last in 0..round {
    track.reviews[last].asked is some(asked)
      and since == asked.end
      and are_missed(track, last + 1, round)
  }

  if round > 0 { counts_from_last_hearing(track, round - 1) }
}

spec fn are_missed(track: Track, from: Int, to: Int) -> Bool {
  every round in from..to { track.reviews[round].asked is none }
}
