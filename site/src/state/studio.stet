// The lesson that's being written. Every change goes through here, to be saved and to be undone.
import storage
import extra/undo { History }
import ../rules/lesson { Lesson, LessonId }
import ../rules/sample
import ../rules/saved_lesson { SavedLesson }
import ../rules/shelf { Lessons, Shelf }
import ../rules/weave { weave }

pub const shelf_key = "lessons"

live saved = storage.slot(
  shelf_key,
  Shelf(sample.coffee_lesson()),
  area: :unsent,
  on.outside_change: hear_other_tab(),
)

// Each step has the open lesson and the later ones, since a change may be passed on to those.
var history = History<Lessons>.new(max_steps: 200)
var is_adjusting = false

// The lessons as this tab last saved them or heard of them.
var known = @saved.value.lessons

// Each tab has a lesson of its own open.
var wanted_id = @saved.value.last_opened

pub live shelf = @saved.value
pub live lessons = @saved.value.lessons
pub live is_unreadable = @saved.is_unreadable
pub live open_id = @saved.value.nearest(@wanted_id)

// Forms and edits begin from this, which has only the links that are saved.
pub live current = @saved.value.open(@open_id)

// All that's heard comes from this. Its `played` lesson also has the links to later words.
pub live timeline = weave(@current)

pub live can_undo = @history.can_undo()
pub live can_redo = @history.can_redo()

// Undo would erase another tab's edit, so that clears the history. It also saves when it only opens
// a lesson, which doesn't.
fn hear_other_tab() {
  if @lessons != @known { @history.clear() }
  @known = @lessons
}

fn change_shelf<R: Owned>(make_change: pure fn(edit Shelf) -> R) -> R {
  answer = @saved.change(make_change)
  @known = @lessons
  answer
}

pub fn change(make_change: pure fn(edit Lesson)) {
  change_onward((all, id) => all.change(id, make_change))
}

// This may change the open lesson, whose id it's given, and the later ones.
pub fn change_onward(make_change: pure fn(edit Shelf, LessonId)) {
  if save_change(make_change) is some(before) { @history.record(before) }
  finish_adjusting()
}

// A run of these changes, as from one drag of a slider, is undone as a single step.
pub fn adjust(make_change: pure fn(edit Lesson)) {
  before = save_change((all, id) => all.change(id, make_change)) else return
  if not @is_adjusting { @history.record(before) }
  @is_adjusting = true
}

pub fn finish_adjusting() { @is_adjusting = false }

// Returns the lessons as they were before, or none if nothing changed.
fn save_change(make_change: pure fn(edit Shelf, LessonId)) -> Lessons? {
  id = copy @open_id
  change_shelf(all => {
    if not all.lessons.has(id) { return none }
    before = all.with_later(id)
    make_change(edit all, id)
    if all.with_later(id) == before { none } else { some(before) }
  })
}

pub fn undo_change() {
  var versions = @shelf.with_later(@open_id)
  if @history.undo(edit versions) { restore(versions) }
}

pub fn redo_change() {
  var versions = @shelf.with_later(@open_id)
  if @history.redo(edit versions) { restore(versions) }
}

// Saves a step of the history. A frozen tab can miss another's save, and then its history is of a
// lesson that has moved on.
fn restore(versions: Lessons) {
  (id, seen) = (copy @open_id, @shelf.with_later(@open_id))
  is_saved = change_shelf(all => {
    is_as_seen = all.with_later(id) == seen
    if is_as_seen { all.put_all(id, versions) }
    is_as_seen
  })

  if not is_saved { @history.clear() }
  finish_adjusting()
}

pub fn open_lesson(id: LessonId) {
  if id != @open_id { @history.clear() }
  @wanted_id = id
  change_shelf(all => all.last_opened = id)
}

pub fn add_lesson(added: SavedLesson) {
  proved require added.has_ids_to_spare()

  open_lesson(change_shelf(all => all.add(copy added)))
}

// These follow one another, and none that's already here. It opens the last of them.
pub fn add_lessons(added: Lessons) {
  proved require every _, lesson in added { lesson.has_ids_to_spare() }

  open_lesson(change_shelf(all => all.add_all(added)) else return)
}

// Deleting can't be undone, so neither can what came before it in the same course.
pub fn remove_lesson(id: LessonId) {
  if (@shelf.earlier_ids(@open_id) + @shelf.with_later_ids(@open_id)).has(id) { @history.clear() }
  change_shelf(all => all.remove(id))
}

// Erases what's saved, so that it isn't set aside, and saves the lessons that are showing, which
// may be nowhere else.
pub fn save_afresh() {
  showing = copy @shelf
  if Storage.set(:unsent, shelf_key, none) { @saved.set(showing) }
}
