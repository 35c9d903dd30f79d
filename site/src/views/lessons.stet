// The dialog that lists a teacher's lessons, and the form that names one.
import icons { Icon }
import unicode
import uploads
import widgets/dialog
import ../rules/lesson { Lesson }
import ../rules/shelf { LessonId }
import ../state/edits
import ../state/forms
import ../state/lesson_files
import ../state/studio
import ./form_parts { FormDialog }
import ./parts { IconButton }

pub view LessonsDialog() {
  <dialog.Dialog class="lessons" aria-labelledby="lessons-title" on.close={forms.close()}>
    <h2 id="lessons-title">"Your lessons"</h2>
    <p class="hint">
      "They’re kept in this browser only. Download one to keep it safe, or to share it."
    </p>
    <ul tabindex="-1">
      for id, saved in studio.lessons { <LessonRow id={id} saved={saved}/> }
    </ul>
    <div class="row">
      <button class="primary" on.click={forms.open(:new_lesson)}>
        <Icon name={icons.plus}/>"New lesson"
      </button>
      <uploads.FileButton accept=".json" on.files={for file in value { lesson_files.open(file) }}>
        "Open a file"
      </uploads.FileButton>
      <button class="ghost end" on.click={forms.close()}>"Close"</button>
    </div>
  </dialog.Dialog>
}

view LessonRow(id: LessonId, saved: Lesson) {
  fn open() {
    studio.open_lesson(id)
    forms.close()
  }

  <li class.open={id == studio.open_id}>
    <button
      class="plain"
      aria-label="Open {saved.title}"
      aria-current={id == studio.open_id}
      on.click={open()}
    >
      <strong>{saved.title}</strong>
      <small class="muted">
        "{saved.phrases.size.with_noun("phrase", "phrases")} · {saved.clips.size.with_noun("clip", "clips")}"
      </small>
    </button>
    <IconButton
      icon={icons.download}
      label="Download {saved.title}"
      on.click={lesson_files.download(saved)}
    />
    <IconButton
      icon={icons.trash_2}
      label="Delete {saved.title}"
      on.click={edits.delete_lesson(id, saved.title)}
    />
  </li>
}

pub view TitleForm(is_new: Bool) {
  var opened: Text = if is_new { "" } else { studio.current.title }
  var typed = @opened

  fn save() {
    title: Text = unicode.trim(@typed)
    if is_new {
      studio.add_lessons([Lesson(title)])
    } else if title != @opened {
      studio.change(it => it.title = copy title)
    }
  }

  <FormDialog
    title={if is_new { "New lesson" } else { "Rename the lesson" }}
    can_save={not unicode.trim(@typed).is_empty()}
    on.save={save()}
  >
    <label>"Title" <input dir="auto" autofocus value={edit @typed}/></label>
  </FormDialog>
}
