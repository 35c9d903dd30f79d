// Small lessons for the tests, with round lengths that are easy to add up by hand.
import json
import ./borrowing { without_unused }
import ./clips { Content, Dialogue, Narration, Speaker, Turn }
import ./lesson { Lesson, LessonId }
import ./misses { missed_recalls }
import ./phrase_drafts { PhraseDraft }
import ./phrases { Phrase, PhraseId }
import ./saved_lesson { SavedLesson }
import ./script
import ./shelf { Shelf }
import ./times { Length, clock }
import ./weave { weave }
import ./wording { block_title }

pub const want = 1
pub const coffee = 2
pub const want_coffee = 3

// Both its Arabic and its English take a second to say.
pub fn phrase(arabic: Str, sound: Str, meaning: Str, builds_on: List<PhraseId> = []) -> Phrase {
  Phrase {
    arabic,
    sound,
    meaning,
    arabic_length: 10,
    meaning_length: 10,
    builds_on,
    is_arabic_timed: true,
    is_meaning_timed: true,
  }
}

// A lesson with the three phrases above. Its clips' ids count from 4.
pub fn lesson_of(contents: [Content]) -> Lesson {
  var made = Lesson("Coffee")
  _ = made.add_phrase(phrase("بدي", "biddi", "I want"))
  _ = made.add_phrase(phrase("قهوة", "gahwe", "coffee"))
  _ = made.add_phrase(phrase("بدي قهوة", "biddi gahwe", "I want coffee", [want, coffee]))
  for content in contents { made.insert_clip(made.clips.size, content) }
  made
}

pub fn talk(length: Length) -> Content { :narration(Narration { text: "A story.", length }) }

// The two speakers take turns.
pub fn chat(lines: [PhraseId], student: Speaker? = none) -> Content {
  turns = List.filled_by(lines.size, at => Turn {
    speaker: if at % 2 == 0 { :a } else { :b },
    phrase: lines[at],
  })

  :dialogue(Dialogue { scene: Narration { text: "In a café.", length: 20 }, turns, student })
}

pub fn contents(made: Lesson) -> List<Content> { made.clips.map(clip => clip.content) }

// The first two lessons of a course.
pub const one = 1
pub const two = 2

// "One" teaches the three phrases above, and "Two" follows it and is empty.
pub fn course() -> Shelf {
  var first = lesson_of([:teaching(want), :teaching(coffee), :teaching(want_coffee)])
  first.title = "One"
  var shelf = Shelf(first)
  shelf.last_opened = add_after(edit shelf, one, "Two")
  shelf
}

// Two also teaches "shāy" and "biddi shāy", and then has a minute's practice.
pub fn course_with_tea() -> Shelf {
  var shelf = course()
  shelf.change(two, lesson => {
    enter(edit lesson, "شاي", "shāy", "tea")
    enter(edit lesson, "بدي شاي", "biddi shāy", "I want tea")
    lesson.insert_clip(2, :practice(600))
  })

  shelf
}

// One teaches six more words, and not "biddi". Two has room for just four of its eight recalls.
pub fn course_with_misses() -> Shelf {
  var shelf = course_with_tea()
  shelf.change(one, lesson => {
    lesson.remove_clip(lesson.clips[0].id)
    for sound in ["a", "b", "c", "d", "e", "f"] {
      enter(edit lesson, "كلمة", sound, "word {sound}")
    }
  })

  shelf.change(two, lesson => lesson.pace.warm_up_seconds = 10)
  shelf
}

// "One" teaches "ahla w sahla". "Two" teaches "shāy" and then "ahla", and has a minute's practice.
pub fn course_with_later_word() -> Shelf {
  var first = Lesson("One")
  enter(edit first, "أهلا وسهلا", "ahla w sahla", "welcome")
  var shelf = Shelf(first)
  shelf.last_opened = add_after(edit shelf, one, "Two")
  shelf.change(two, lesson => {
    enter(edit lesson, "شاي", "shāy", "tea")
    enter(edit lesson, "أهلا", "ahla", "hi")
    lesson.insert_clip(2, :practice(600))
  })

  shelf
}

pub fn add_after(edit shelf: Shelf, previous: LessonId, title: Str) -> LessonId {
  shelf.add(SavedLesson(title, follows: previous))
}

// "One" teaches "marhaba" and "shukran", and then has the dialogue below and a minute's practice.
pub fn greetings(student: Speaker?) -> Lesson {
  var made = Lesson("One")
  enter(edit made, "مرحبا", "marhaba", "hello")
  enter(edit made, "شكراً", "shukran", "thank you")
  made.insert_clip(2, greeting(made, student))
  made.insert_clip(3, :practice(600))
  made
}

pub fn greeting(lesson: Lesson, student: Speaker?) -> Content {
  (hello, thanks) = (id_of(lesson, "marhaba"), id_of(lesson, "shukran"))
  :dialogue(Dialogue {
    scene: Narration { text: "At the door.", length: 30 },
    turns: [
      Turn { speaker: :a, phrase: hello },
      Turn { speaker: :b, phrase: hello },
      Turn { speaker: :a, phrase: thanks },
    ],
    student,
  })
}

// Enters a phrase and teaches it, as its form would.
pub fn enter(edit lesson: Lesson, arabic: Str, sound: Str, meaning: Str) {
  _ = PhraseDraft { arabic, sound, meaning, arabic_length: 10, meaning_length: 10 }.save(
    edit lesson
  )
}

pub fn id_of(lesson: Lesson, sound: Str) -> PhraseId {
  found = lesson.phrases.keys().filter(id => lesson.phrase(id).sound == sound)
  [id] = found else panic("just one phrase has this sound")
  id
}

pub fn sounds(lesson: Lesson, ids: [PhraseId]) -> List<Text> {
  ids.map(id => lesson.phrase(id).sound)
}

pub fn script_of(shelf: Shelf, id: LessonId) -> Text { script.as_text(weave(shelf.open(id))) }

// All that's heard but the quiet, then the end, and then the recalls that didn't fit.
pub fn heard(shelf: Shelf, id: LessonId) -> List<Text> {
  lesson = shelf.open(id)
  timeline = weave(lesson)
  blocks = timeline.blocks.filter(block => block.kind is not :quiet)
  missed = missed_recalls(timeline).map((phrase, cause) => match cause {
    :untaught(word) => "{lesson.phrase(phrase).sound} needs {lesson.phrase(word).sound}"
    :no_room => "No room for {lesson.phrase(phrase).sound}"
  })

  blocks.map(block => "{clock(block.span.start)} {block_title(timeline.played, block.kind)}")
    + ["{clock(timeline.end)} End"]
    + missed
}

pub fn without_clips(lines: [Text]) -> List<Text> {
  lines.filter(line => not line.contains("Teach") and not line.contains("Practice"))
}

pub fn just_recalls(lines: [Text]) -> List<Text> {
  without_clips(lines).filter(line => not line.contains("Review"))
}

// The page can't make this lesson, so it's as if someone had edited a file by hand.
pub fn taught_twice() -> Text {
  json.encode(without_unused(lesson_of([:teaching(want), talk(10), :teaching(coffee)])))
    .replace(`"teaching":2`, `"teaching":1`)
}
