// Which form is open.
import ../rules/phrases { PhraseId }
import ./studio

// An id that's none stands for something new.
pub type Form = phrase(PhraseId?)

pub var showing: Form? = none

pub fn open(form: Form) { @showing = form }

pub fn close() { @showing = none }

// Another tab can delete the open lesson, and a form's ids mean nothing in the one that follows.
task close_with_lesson {
  restart on studio.open_id

  close()
}
