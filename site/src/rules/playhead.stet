// What's going on at one moment of a lesson.
import ./blocks { Block, Line }
import ./phrases { PhraseId }
import ./timeline { Timeline }
import ./times { Tenths }
import ./tracks { Review }

pub data Heard { block: Block, line: Line }

// The line that's playing. There's one at every moment from the start of the lesson to its end.
pub fn heard_at(timeline: Timeline, time: Tenths) -> Heard? {
  claim if 0 <= time < timeline.end { result is not none }
  claim if result is some(heard) {
    timeline.blocks.has(heard.block)
      and heard.block.lines.has(heard.line)
      and heard.line.span.start <= time < heard.line.span.end
  }

  if time < 0 { return none }
  block = timeline.blocks[try timeline.blocks.find_where(it => time < it.span.end)]
  line = block.lines[try block.lines.find_where(it => time < it.span.end)]
  Heard { block, line }
}

// A review is `due` from when its window opens, until it's asked or the window closes.
pub type Urgency = asking | due | later

pub data Upcoming { key phrase: PhraseId, round: Size, review: Review, urgency: Urgency }

// The next review of each phrase that has been taught by this time, most urgent first.
pub fn upcoming_at(timeline: Timeline, time: Tenths) -> List<Upcoming> {
  var found = List<Upcoming>()
  for phrase, track in timeline.tracks {
    if time < track.taught.end { continue }
    round = track.reviews.find_where(it => not is_over(it, time)) else continue
    review = track.reviews[round]
    found.push(Upcoming { phrase, round, review, urgency: urgency_of(review, time) })
  }

  found.sorted_by(
    it => (Int(it.urgency), if it.urgency == :due { it.review.closes() } else { it.review.opens() })
  )
}

fn is_over(review: Review, time: Tenths) -> Bool {
  if review.asked is some(asked) { time >= asked.end } else { time > review.closes() }
}

fn urgency_of(review: Review, time: Tenths) -> Urgency {
  if review.asked is some(asked) and asked.has(time) { return :asking }
  if time >= review.opens() { :due } else { :later }
}
