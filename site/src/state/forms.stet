// Which form, or other dialog, is open.
import ../rules/clips { Clip, ClipId, Dialogue, Narration }
import ../rules/phrases { PhraseId }
import ../rules/times { Length }
import ./studio

// An id that's none stands for something new.
pub type Form =
  | phrase(PhraseId?)
  | dialogue(ClipId?, Dialogue)
  | narration(ClipId?, Narration)
  | practice(ClipId?, Length)
  | lessons
  | new_lesson
  | rename
  | help

pub var showing: Form? = none

pub fn open(form: Form) { @showing = form }

pub fn open_clip(clip: Clip) {
  match clip.content {
    :teaching(phrase) => open(:phrase(phrase))
    :dialogue(dialogue) => open(:dialogue(clip.id, dialogue))
    :narration(narration) => open(:narration(clip.id, narration))
    :practice(length) => open(:practice(clip.id, length))
  }
}

pub fn close() { @showing = none }

// Another tab can delete the open lesson, and a form's ids mean nothing in the one that follows.
task close_with_lesson {
  restart on studio.open_id

  close()
}
