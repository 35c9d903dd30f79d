// A track follows one phrase through the lesson, from its teaching clip to its last review.
import ./pace { Pace, are_widening, longest_wait }
import ./times { Span, Tenths }

pub data Review {
  // When the phrase was last taught or reviewed.
  since: Tenths,
  wait: Tenths,
  // Where the review is on the timeline. This is none if it didn't fit its window.
  asked: Span? = none,
}

// The review's prompt may begin at any time from `opens` to `closes`, both included.
pub fn Review.opens(self) -> Tenths { @since + @wait }
pub fn Review.closes(self) -> Tenths { @since + longest_wait(@wait) }

pub type Track {
  pub readonly taught: Span,
  // There's one of these for each round that has been asked or given up.
  pub readonly reviews: List<Review> = [],
  pub readonly waits: List<Tenths>,
}
  claim are_widening(@waits) and @reviews.size <= @waits.size
  // Each wait is counted from the end of the last review that was really asked.
  claim every round, review in @reviews {
    review.wait == @waits[round] and review.since == heard_before(@taught, @reviews, round)
  }
  // A review that's asked begins inside its window.
  claim every review in @reviews {
    if review.asked is some(asked) { review.wait <= asked.start - review.since <= 2 * review.wait }
  }

fn heard_before(taught: Span, reviews: [Review], round: Size) -> Tenths {
  if round == 0 { return taught.end }
  previous = reviews[round - 1]
  previous.asked?.end else previous.since
}

pub fn Track.new(taught: Span, pace: Pace) -> Track { Track { taught, waits: pace.waits() } }

// The review that the phrase is waiting for, or none if it has had all its rounds.
pub fn Track.pending(self) -> Review? {
  round = @reviews.size
  Review { since: heard_before(@taught, @reviews, round), wait: try @waits.get(round) }
}

pub fn Track.asked_count(self) -> Int { @reviews.count(review => review.asked is not none) }

pub fn Track.ask(edit self, asked: Span) {
  proved require @pending() is some(due) and due.opens() <= asked.start <= due.closes()

  if @pending() is some(review) { @reviews.push(Review { ..review, asked }) }
}

// Gives up each review whose window closed before `now`, or all that are left if that's none. The
// phrase keeps its later rounds, whose windows are counted from the same last hearing.
pub fn Track.give_up(edit self, now: Tenths?) {
  claim @taught == old @taught and @waits == old @waits
  claim @reviews.size >= old @reviews.size
  claim every round, review in @reviews {
    if round < old @reviews.size { review == (old @reviews)[round] } else { review.asked is none }
  }

  claim if now is none { @reviews.size == @waits.size }

  while @pending() is some(review) {
    if now is some(time) and time <= review.closes() { return }
    @reviews.push(review)
  }
}

// The time that a student goes without a phrase is longer before each review than before any
// earlier one, whichever reviews were missed.
pub proof fn gaps_widen(track: Track, earlier: Size, later: Size) {
  require earlier < later < track.reviews.size

  spec first = track.reviews[earlier]
  spec second = track.reviews[later]
  claim if first.asked is some(one) and second.asked is some(other) {
    0 < one.start - first.since < other.start - second.since
  }
}
