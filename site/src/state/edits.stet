// The changes to a lesson that take more than a line, or that several views make.
import widgets/dialog
import ../rules/clip_drafts
import ../rules/clips { ClipId, Content }
import ../rules/lesson { LessonId }
import ../rules/phrase_drafts { PhraseDraft }
import ../rules/phrases { PhraseId }
import ../rules/remedies { end_position }
import ../rules/wording { what_goes_with, what_is_kept_of_lesson, what_is_kept_of_phrase }
import ./studio

pub fn add_clip(content: Content) {
  studio.change(lesson => lesson.insert_clip(end_position(lesson), content))
}

pub fn save_clip(id: ClipId?, opened: Content, typed: Content) {
  studio.change(lesson => clip_drafts.save_clip(edit lesson, id, opened, typed))
}

pub fn save_phrase(draft: PhraseDraft) {
  studio.change_onward((shelf, id) => phrase_drafts.save_phrase(edit shelf, id, draft))
}

// This asks first if the deletion would change anything that isn't in the phrase's own row.
pub action delete_phrase(id: PhraseId) {
  skip if running

  name = (studio.current.phrases.get(id) else return).name()
  kept = what_is_kept_of_phrase(studio.shelf, studio.open_id, id)
  detail: Text = "{what_goes_with(studio.timeline.played, id)} {kept}".trim()
  asked_about = copy studio.open_id
  if not detail.is_empty() {
    is_sure = await dialog.confirm(
      "Delete “{name}”?",
      detail: detail,
      accept: "Delete",
      is_destructive: true,
    )
    if not is_sure or studio.open_id != asked_about { return }
  }

  // While she was being asked, another tab may have given it back to an earlier lesson.
  studio.change(lesson => if lesson.owns(id) { lesson.remove_phrase(id) })
}

pub action delete_lesson(id: LessonId, title: Text) {
  skip if running

  if await dialog.confirm(
    "Delete “{title}”?",
    detail: "{what_is_kept_of_lesson(studio.shelf, id)} This can’t be undone.".trim(),
    accept: "Delete",
    is_destructive: true,
  ) {
    studio.remove_lesson(id)
  }
}
