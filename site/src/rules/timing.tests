// A lesson is saved without its reviews, so any change to the weaving retimes those that she has
// already recorded. This is a slow model of it, from README.md, that shares no code with
// weave.stet.
import random
import ./borrowing { without_unused }
import ./clips { Content, Dialogue, Speaker, Turn }
import ./helpers { chat, talk }
import ./lesson { LastTaught, Lesson }
import ./pace { Pace }
import ./phrases { Phrase, PhraseId }
import ./sample
import ./weave { weave }

// What plays, and the time in tenths that it begins.
type Event = clip(Int) | prompt(PhraseId, Int) | recall(PhraseId, Int) | say(PhraseId, Int)

// A phrase that has been taught, with the waits that it has still to go through.
data Taught { id: PhraseId, heard: Int, waits: List<Int> }

data Window { id: PhraseId, opens: Int, closes: Int }

// Time that recalls may fill, and the phrases that have been taught here by then.
data Room { start: Int, end: Int, taught: List<PhraseId>, used: Int = 0 }

data Model {
  lesson: Lesson,
  now: Int = 0,
  practice_ends: Int = 0,
  taught: List<Taught> = [],
  events: List<Event> = [],
  quiet: List<Room> = [],
}

fn Model.clip_length(self, content: Content) -> Int {
  match content {
    :teaching(id) =>
      20 + @lesson.phrase(id).meaning_length + 2 * (2 * @lesson.phrase(id).arabic_length + 10)
    :dialogue(dialogue) =>
      dialogue.scene.length + dialogue.turns.sum(turn => @turn_length(dialogue, turn))
    :narration(narration) => narration.length
    :practice(_) => 30
  }
}

fn Model.asks_for(self, dialogue: Dialogue, turn: Turn) -> Bool {
  dialogue.student == turn.speaker and @knows(turn.phrase, @taught.map(it => it.id))
}

fn Model.turn_length(self, dialogue: Dialogue, turn: Turn) -> Int {
  if @asks_for(dialogue, turn) { return @review_length(turn.phrase) }
  @lesson.phrase(turn.phrase).arabic_length
}

fn Model.review_length(self, id: PhraseId) -> Int {
  phrase = @lesson.phrase(id)
  10 + phrase.meaning_length + 2 * phrase.arabic_length + 10 * @lesson.pace.thinking_seconds
}

// These lessons have no circles of links.
fn Model.knows(self, id: PhraseId, taught: [PhraseId]) -> Bool {
  is_taught = if @teaches(id) { taught.has(id) } else { @lesson.taught_earlier.has(id) }
  is_taught and @lesson.phrase(id).builds_on.all(word => @knows(word, taught))
}

fn Model.teaches(self, id: PhraseId) -> Bool {
  @lesson.clips.any(it => it.content == :teaching(id))
}

// `clip_length` is none before a clip that ends the lesson.
fn Model.next_review(self, clip_length: Int?) -> Window? {
  taught = @taught.map(it => it.id)
  windows = @taught
    .filter(it => @knows(it.id, taught) and not it.waits.is_empty())
    .map(it => Window {
      id: it.id,
      opens: it.heard + it.waits[0],
      closes: it.heard + 2 * it.waits[0],
    })

  // The sorts are stable, so a tie goes to the phrase that was taught first.
  by_closing = windows.sorted_by(it => it.closes)
  due = by_closing.first_where(it => it.opens <= @now)
  delay: Int? = if due is some(first) { @review_length(first.id) } else { clip_length }
  for window in by_closing {
    would_be_lost = if delay is some(time) { window.closes < @now + time } else { true }
    if would_be_lost and window.opens - @now <= 40 { return window }
  }

  if due is some(first) { return first }
  soonest = try windows.sorted_by(it => it.opens).first()
  if soonest.opens <= @practice_ends { soonest } else { none }
}

fn Model.review(edit self, clip_length: Int?) {
  loop {
    now = @now
    for edit phrase in @taught { phrase.waits.retain(wait => now <= phrase.heard + 2 * wait) }
    window = copy (@next_review(clip_length) else return)
    start = max(@now, window.opens)
    if @now < start {
      @quiet.push(Room { start: @now, end: start, taught: @taught.map(it => it.id) })
    }

    @events.push(:prompt(window.id, start))
    end = start + @review_length(window.id)
    @now = end
    for edit phrase in @taught {
      if phrase.id == window.id { (phrase.heard, phrase.waits) = (end, phrase.waits[1..]) }
    }
  }
}

fn modeled(lesson: Lesson) -> List<Event> {
  var waits: List<Int> = [10 * lesson.pace.first_wait_seconds]
  for round in 1..lesson.pace.rounds { waits.push(waits[round - 1] * lesson.pace.growth / 10) }

  var model = Model { lesson }
  for at, clip in lesson.clips {
    length = model.clip_length(clip.content)
    ends_lesson = at == lesson.clips.size - 1 and clip.content is not :practice(_)
    model.review(if ends_lesson { none } else { length })
    model.events.push(:clip(model.now))
    model.now += length
    model.practice_ends = 0
    match clip.content {
      :teaching(id) => model.taught.push(Taught { id, heard: model.now, waits })
      :practice(time) => {
        model.practice_ends = model.now + time
        model.review(0)
      }
      :dialogue(dialogue) => {
        var start = model.now - length + dialogue.scene.length
        for turn in dialogue.turns {
          if model.asks_for(dialogue, turn) { model.events.push(:say(turn.phrase, start)) }
          start += model.turn_length(dialogue, turn)
        }
      }
      :narration(_) => {}
    }
  }

  model.with_recalls()
}

// The clips and reviews were placed as if there were no recalls, and only move by the warm-up.
fn Model.with_recalls(self) -> List<Event> {
  var rooms = [Room { start: 0, end: 10 * @lesson.pace.warm_up_seconds, taught: [] }] + @quiet
  var placed = List<(PhraseId, Size, Int)>()
  for id, taught in @lesson.taught_earlier {
    if not [1, 3, 7, 15].has(taught.lessons_ago) or @teaches(id) { continue }
    length = @review_length(id)
    at = rooms.find_where(it => it.start + it.used + length <= it.end and @knows(id, it.taught))
      else continue
    placed.push((id, at, rooms[at].start + rooms[at].used))
    rooms[at].used += length
  }

  warm_up = rooms[0].used
  moved = @events.map(event => match event {
    :clip(time) => Event.clip(time + warm_up)
    :prompt(id, time) | :recall(id, time) => Event.prompt(id, time + warm_up)
    :say(id, time) => Event.say(id, time + warm_up)
  })

  recalls = placed.map(
    ((id, room, time)) => Event.recall(id, if room == 0 { time } else { time + warm_up })
  )
  (moved + recalls).sorted_by(event => match event {
    :clip(time) | :prompt(_, time) | :recall(_, time) | :say(_, time) => time
  })
}

fn woven(lesson: Lesson) -> List<Event> {
  var events = List<Event>()
  for block in weave(lesson).blocks {
    match block.kind {
      :clip(_) => events.push(:clip(block.span.start))
      :review(id, _) => events.push(:prompt(id, block.span.start))
      :recall(id) => events.push(:recall(id, block.span.start))
      :quiet => {}
    }

    for line in block.lines {
      if line.says is :turn_prompt(turn) { events.push(:say(turn.phrase, line.span.start)) }
    }
  }

  events
}

// Times that are whole seconds often tie, and those in tenths try each side of a limit.
fn drawn_lesson(edit rng: random.Rng, phrase_count: Int = 6) -> Lesson {
  step = if rng.below(2) == 0 { 10 } else { 1 }
  var made = Lesson("Drawn")
  made.pace = Pace {
    first_wait_seconds: 5 + rng.below(if rng.below(4) == 0 { 26 } else { 6 }),
    growth: 25 + 5 * rng.below(6),
    rounds: 1 + rng.below(6),
    thinking_seconds: 1 + rng.below(6),
  }

  for _ in 0..phrase_count {
    _ = made.add_phrase(Phrase {
      arabic: "كلمة",
      meaning: "word",
      arabic_length: step * (1 + rng.below(30 / step)),
      meaning_length: step * (1 + rng.below(30 / step)),
      builds_on: made.phrases.keys().filter(_ => rng.below(6) == 0),
    })
  }

  for _ in 0..rng.below(20) {
    made.insert_clip(made.clips.size, match rng.below(8) {
      0..=3 => :teaching(1 + rng.below(6))
      4 | 5 => talk(step * (1 + rng.below(200 / step)))
      6 => chat(
        List.filled_by(rng.below(6), _ => 1 + rng.below(6)),
        student: Speaker.all.get(rng.below(3)),
      )
      else => :practice(step * (1 + rng.below(1200 / step)))
    })
  }

  made
}

test "every clip and prompt begins when the model says" (seed: u64) {
  var rng = random.new(seed)
  for _ in 0..25 {
    lesson = drawn_lesson(edit rng)
    expect woven(lesson) == modeled(lesson)
  }
}

test "every recall begins when the model says, and moves the rest only by the warm-up" (seed: u64) {
  var rng = random.new(seed)
  for _ in 0..10 {
    var lesson = drawn_lesson(edit rng, phrase_count: 14)
    var ids = lesson.phrases.keys()
    var lessons_ago = 1, taught_earlier = Map<PhraseId, LastTaught>()
    lesson.pace.warm_up_seconds = 10 * rng.below(4)
    rng.shuffle(edit ids)
    for id in ids[..rng.below(15)] {
      if rng.below(5) == 0 { lessons_ago += 1 + rng.below(4) }
      taught_earlier[id] = LastTaught { lesson: 1, lessons_ago }
    }

    later = Lesson.in_course(without_unused(lesson), lesson.phrases, Map(), Map(), taught_earlier)
    expect woven(later) == modeled(later)
  }
}

test "the sample begins each clip and prompt when the model says" {
  expect woven(sample.coffee_lesson()) == modeled(sample.coffee_lesson())
}
