// What the page calls the parts of a lesson.
import ./blocks { Block, Kind }
import ./clips { Content }
import ./cues { Voice }
import ./lesson { LessonId, Source }
import ./misses { Obstacle, RecallObstacle }
import ./phrases { PhraseId }
import ./played_lesson { PlayedLesson }
import ./shelf { Shelf }
import ./timeline { Timeline }
import ./times { clock, in_words, second }
import ./tracks { Review }

pub table ClipKind | label: Str {
  teaching         | "Teach"
  dialogue         | "Dialogue"
  narration        | "Narration"
  practice         | "Practice"
}

pub fn kind_of(content: Content) -> ClipKind {
  match content {
    :teaching(_) => :teaching
    :dialogue(_) => :dialogue
    :narration(_) => :narration
    :practice(_) => :practice
  }
}

pub fn clip_title(lesson: PlayedLesson, content: Content) -> Text {
  label = kind_of(content).label
  if content is :teaching(id) { "{label} {lesson.phrase(id).name()}" } else { label }
}

pub fn clip_detail(lesson: PlayedLesson, content: Content) -> Text {
  match content {
    :teaching(id) => lesson.phrase(id).meaning
    :dialogue(dialogue) => dialogue.scene.text
    :narration(narration) => narration.text
    :practice(length) => "Reviews for up to {in_words(length)}"
  }
}

// Whom the student plays in this block, and how many of their lines they can't be asked for.
pub fn part_notes(block: Block) -> List<Text> {
  :clip(clip) = block.kind else return []
  :dialogue(dialogue) = clip.content else return []
  student = dialogue.student else return []
  var notes: List<Text> = ["The student plays {Voice.of(student).label}"]
  unasked = block.lines.count(line => line.says is :turn(turn) and turn.speaker == student)
  if unasked > 0 {
    notes.push(
      "{unasked.with_noun("line isn’t", "lines aren’t")} asked for, as a word isn’t taught yet"
    )
  }

  notes
}

pub fn block_title(lesson: PlayedLesson, kind: Kind) -> Text {
  match kind {
    :clip(clip) => clip_title(lesson, clip.content)
    :review(id, round) => "Review {round + 1} of {lesson.phrase(id).name()}"
    :recall(id) => "Recall of {lesson.phrase(id).name()}"
    :quiet => "Quiet"
  }
}

pub fn window_of(review: Review) -> Text { "{clock(review.opens())}–{clock(review.closes())}" }

pub fn explain(lesson: PlayedLesson, obstacle: Obstacle) -> Text {
  match obstacle {
    :untaught(word) => "“{lesson.phrase(word).name()}” hasn’t been taught by then."
    :lesson_ends => "The lesson ends first."
    :covered(clip) => "“{clip_title(lesson, clip.content)}” plays right through it."
    :crowded => "Other reviews take all the room."
  }
}

pub fn explain_recall(lesson: PlayedLesson, obstacle: RecallObstacle) -> Text {
  match obstacle {
    :untaught(word) => "“{lesson.phrase(word).name()}” hasn’t been taught."
    :no_room => "There’s no room for it in the warm-up or the quiet."
  }
}

// The offer to link a word of this lesson to the phrases that have it.
pub fn link_offer(shelf: Shelf, id: LessonId, wholes: [Source]) -> Text {
  names = wholes.map(whole => {
    lesson = shelf.lesson(whole.lesson)
    name = "“{lesson.phrases[whole.phrase].name()}”"
    if whole.lesson == id { name } else { "{name} in {lesson.title}" }
  })

  "Make {names.join(" and ")} build on this"
}

// What else changes if this phrase is deleted. This is empty if nothing does. An earlier phrase
// that waits for it as a later word counts too, so this takes the lesson as it's played.
pub fn what_goes_with(lesson: PlayedLesson, id: PhraseId) -> Text {
  dialogues = lesson.clips.filter(clip => clip.content is :dialogue(_))
  lines = dialogues.sum(clip => clip.content.phrases().count(spoken => spoken == id))
  emptied = dialogues.count(clip => clip.without(id) is none)
  builders = lesson.phrases.count((_, phrase) => phrase.builds_on.has(id))

  var sentences = List<Text>()
  if lesson.teaches(id) { sentences.push("Its teaching clip goes too.") }
  if lines > 0 {
    sentences.push("Dialogues lose {lines.with_noun("line", "lines")}.")
  }

  if emptied > 0 {
    go = if emptied == 1 { "goes" } else { "go" }
    sentences.push("That’s all of {emptied.with_noun("dialogue", "dialogues")}, which {go} too.")
  }

  if builders > 0 {
    sentences.push("{builders.with_noun("phrase", "phrases")} will no longer build on it.")
  }

  sentences.join(" ")
}

// What the later lessons keep if this phrase is deleted. This is empty if none uses it.
pub fn what_is_kept_of_phrase(shelf: Shelf, id: LessonId, phrase: PhraseId) -> Text {
  source = Source { lesson: id, phrase }
  if not shelf.later_ids(id).any(later => shelf.lesson(later).has_copy_of(source)) { return "" }
  "Later lessons that use it keep it, untaught until one of them teaches it."
}

// What they keep if this lesson is deleted. This is empty if none follows it.
pub fn what_is_kept_of_lesson(shelf: Shelf, id: LessonId) -> Text {
  if shelf.later_ids(id).is_empty() { return "" }
  "Later lessons keep the phrases that they use, but its teaching no longer counts."
}

pub fn totals(timeline: Timeline) -> Text {
  planned = (timeline.tracks.size * timeline.played.pace.rounds).with_noun("review", "reviews")
  quiet = timeline.blocks.sum(block => if block.kind is :quiet { block.span.length() } else { 0 })
  var text = "{clock(timeline.end)} long · {timeline.asked_count()} of {planned} woven in"
  if not timeline.due_recalls.is_empty() {
    text.add(
      " · {timeline.recalled.size} of {timeline.due_recalls.size.with_noun("recall", "recalls")}"
    )
  }

  if quiet < second { text } else { "{text} · {in_words(quiet)} of quiet" }
}

// This is none for a lesson that follows none.
pub fn what_it_follows(shelf: Shelf, id: LessonId) -> Text? {
  "Follows {shelf.lesson(try shelf.earlier_ids(id).first()).title}"
}
