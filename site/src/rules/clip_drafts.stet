// A clip while it's being typed.
import unicode
import ./clips { ClipId, Content, Dialogue, Narration }
import ./lesson { Lesson }
import ./merging { merged }
import ./remedies { end_position }
import ./times { Length, guess_english }

// A length that's left out is guessed from the text.
pub data NarrationDraft { text: Text, length: Length? }

pub fn NarrationDraft.of(narration: Narration) -> NarrationDraft {
  NarrationDraft { text: narration.text, length: narration.entered_length() }
}

pub fn NarrationDraft.is_complete(self) -> Bool { not unicode.trim(@text).is_empty() }

// A line of the script has to stay on one line, so line breaks become spaces.
pub fn NarrationDraft.finish(self) -> Narration {
  // The length that she entered is kept, and the form next opens with it as she left it.
  claim @length is none or @length == result.length
  claim NarrationDraft.of(result).length == @length

  text = unicode.words(@text).join(" ")
  Narration { text, length: @length else guess_english(text), is_timed: @length is not none }
}

// Saves a form that began with `opened`. If another tab has removed the clip meanwhile, it's added
// again, so that no typing is lost.
pub fn save_clip(edit lesson: Lesson, id: ClipId?, opened: Content, typed: Content) {
  if id is some(clip) and lesson.position_of(clip) is some(at) {
    content = merged_content(opened, typed, lesson.clips[at].content)
    lesson.change_clip(clip, content)
  } else {
    lesson.insert_clip(end_position(lesson), typed)
  }
}

fn merged_content(opened: Content, typed: Content, latest: Content) -> Content {
  match (opened, typed, latest) {
    (:narration(was), :narration(hers), :narration(now)) =>
      :narration(merged_narration(was, hers, now))
    (:dialogue(was), :dialogue(hers), :dialogue(now)) => :dialogue(Dialogue {
      scene: merged_narration(was.scene, hers.scene, now.scene),
      turns: merged(was.turns, hers.turns, now.turns),
      student: merged(was.student, hers.student, now.student),
    })
    else => merged(opened, typed, latest)
  }
}

fn merged_narration(opened: Narration, typed: Narration, latest: Narration) -> Narration {
  NarrationDraft {
    text: merged(opened.text, typed.text, latest.text),
    length: merged(opened.entered_length(), typed.entered_length(), latest.entered_length()),
  }.finish()
}
