// The dialog that lists a teacher's lessons, and the form that names one and says which it follows.
import icons { Icon }
import unicode
import uploads
import widgets/dialog
import ../rules/lesson { Lesson, LessonId }
import ../rules/merging { merged }
import ../rules/saved_lesson { SavedLesson }
import ../rules/wording { what_it_follows }
import ../state/edits
import ../state/forms
import ../state/lesson_files
import ../state/studio
import ./form_parts { FormDialog }
import ./parts { IconButton }

pub view LessonsDialog() {
  <dialog.Dialog class="lessons" aria-labelledby="lessons-title" on.close={forms.close()}>
    <h2 id="lessons-title">"Your lessons"</h2>
    <p class="hint">
      "They’re kept in this browser only. Download one, with its earlier lessons, to keep it safe or to share it."
    </p>
    <ul tabindex="-1">
      for id, saved in studio.lessons { <LessonRow id={id} saved={saved}/> }
    </ul>
    <div class="row">
      <button class="primary" on.click={forms.open(:new_lesson)}>
        <Icon name={icons.plus}/>"New lesson"
      </button>
      <uploads.FileButton accept=".json" on.files={for file in value { lesson_files.open(file) }}>
        "Open a file"
      </uploads.FileButton>
      <button class="ghost end" on.click={forms.close()}>"Close"</button>
    </div>
  </dialog.Dialog>
}

view LessonRow(id: LessonId, saved: SavedLesson) {
  fn open() {
    studio.open_lesson(id)
    forms.close()
  }

  <li class.open={id == studio.open_id}>
    <button
      class="plain"
      aria-label="Open {saved.title}"
      aria-current={id == studio.open_id}
      on.click={open()}
    >
      <strong>{saved.title}</strong>
      <small class="muted">
        "{saved.own_ids().size.with_noun("phrase", "phrases")} · {saved.clips.size.with_noun("clip", "clips")}"
      </small>
      if what_it_follows(studio.shelf, id) is some(follows) {
        <small class="follows muted">{follows}</small>
      }
    </button>
    <IconButton
      icon={icons.download}
      label="Download {saved.title}"
      on.click={lesson_files.download(id)}
    />
    <IconButton
      icon={icons.trash_2}
      label="Delete {saved.title}"
      on.click={edits.delete_lesson(id, saved.title)}
    />
  </li>
}

data Heading { title: Text = "", follows: LessonId? = none }

fn heading_of(lesson: Lesson) -> Heading {
  Heading { title: lesson.title, follows: lesson.follows }
}

pub view TitleForm(is_new: Bool) {
  var opened = if is_new { Heading {} } else { heading_of(studio.current) }
  var typed = @opened
  live choices =
    studio.lessons.keys().filter(other => is_new or studio.shelf.can_follow(studio.open_id, other))

  // Another tab may delete the one that she chose, or make it follow this one.
  live is_choice_left = @typed.follows == @opened.follows
    or @typed.follows is none
    or @choices.any(it => it == @typed.follows)

  fn save() {
    was = copy @opened
    title: Text = unicode.trim(@typed.title)
    follows = @typed.follows
    if is_new {
      studio.add_lesson(SavedLesson(title, follows: follows))
    } else {
      studio.change(it => {
        it.title = merged(was.title, title, it.title)
        it.follows = merged(was.follows, follows, it.follows)
      })
    }
  }

  <FormDialog
    title={if is_new { "New lesson" } else { "Rename the lesson" }}
    can_save={not unicode.trim(@typed.title).is_empty() and @is_choice_left}
    on.save={save()}
  >
    <label>"Title" <input dir="auto" autofocus value={edit @typed.title}/></label>
    <label>
      "Follows"
      <select value={edit @typed.follows}>
        <option value="">"None"</option>
        for id in @choices {
          lesson = studio.lessons.get(id) else continue
          <option value={id}>{lesson.title}</option>
        }
      </select>
    </label>
    <p class="hint">
      "A lesson can use the phrases of those before it, and recalls what they taught."
    </p>
  </FormDialog>
}
