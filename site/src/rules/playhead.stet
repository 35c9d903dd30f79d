// What's going on at one moment of a lesson.
import ./blocks { Block, Line }
import ./phrases { PhraseId }
import ./timeline { Timeline }
import ./times { Span, Tenths }
import ./tracks { Review, Track }

pub data Heard { block: Block, line: Line }

// The line that's playing. There's one at every moment from the start of the lesson to its end.
pub fn heard_at(timeline: Timeline, time: Tenths) -> Heard? {
  claim if 0 <= time < timeline.end { result is not none }
  claim if result is some(heard) {
    timeline.blocks.has(heard.block)
      and heard.block.lines.has(heard.line)
      and heard.line.span.start <= time < heard.line.span.end
  }

  if time < 0 { return none }
  block = timeline.blocks[try timeline.blocks.find_where(it => time < it.span.end)]
  line = block.lines[try block.lines.find_where(it => time < it.span.end)]
  Heard { block, line }
}

// A review is `due` from when its window opens, until it's asked or the window closes.
pub type Urgency = asking | due | later

pub data Upcoming { key phrase: PhraseId, round: Size, review: Review, urgency: Urgency }

// The next review of each phrase that has been taught by this time, most urgent first.
pub fn upcoming_at(timeline: Timeline, time: Tenths) -> List<Upcoming> {
  claim every it in result {
    timeline.tracks.get(it.phrase) is some(track) and is_next(track, it, time)
  }

  claim every phrase, track in timeline.tracks {
    if track.taught.end <= time and any review in track.reviews { not has_passed(review, time) } {
      any it in result { it.phrase == phrase }
    }
  }

  var found = List<Upcoming>()
  for phrase, track in timeline.tracks {
    if time < track.taught.end { continue }
    round = track.reviews.find_where(it => not is_over(it, time)) else continue
    review = track.reviews[round]
    found.push(Upcoming { phrase, round, review, urgency: urgency_of(review, time) })
  }

  found.sorted_by(
    it => (Int(it.urgency), if it.urgency == :due { it.review.closes() } else { it.review.opens() })
  )
}

// The recalls that are playing or still to come, in the order that they're heard.
pub fn recalls_from(timeline: Timeline, time: Tenths) -> Map<PhraseId, Span> {
  timeline.recalled.filter((_, span) => time < span.end)
}

// Its answer has ended, or it wasn't asked and its window has closed.
spec fn has_passed(review: Review, time: Tenths) -> Bool {
  if review.asked is some(asked) {
    asked.end <= time
  } else {
    review.since + 2 * review.wait < time
  }
}

// It's the first review of a taught phrase that hasn't passed, and its urgency is right.
spec fn is_next(track: Track, it: Upcoming, time: Tenths) -> Bool {
  review = it.review
  is_playing = review.asked is some(asked) and asked.start <= time
  track.taught.end <= time
    and it.round < track.reviews.size
    and track.reviews[it.round] == review
    and not has_passed(review, time)
    and every earlier in 0..it.round { has_passed(track.reviews[earlier], time) }
    and (it.urgency == :asking) == is_playing
    and (it.urgency == :due) == (not is_playing and review.since + review.wait <= time)
}

fn is_over(review: Review, time: Tenths) -> Bool {
  if review.asked is some(asked) { time >= asked.end } else { time > review.closes() }
}

fn urgency_of(review: Review, time: Tenths) -> Urgency {
  if review.asked is some(asked) and asked.has(time) { return :asking }
  if time >= review.opens() { :due } else { :later }
}
