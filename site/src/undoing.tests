// Undo and Redo while another tab looks at the lessons and edits them, against a plain model.
import json
import test_tabs { BrowserTab }
import ./rules/helpers { course, one, two }
import ./rules/lesson { Lesson }
import ./state/speech { Speech }
import ./visits { FakeSpeech, delete_lesson, open_lesson, open_shelf, save_text, saved_shelf }

with test_tabs
with Speech = FakeSpeech { has_arabic: true }

// A tab that's frozen doesn't hear of the other's save until it next saves.
type Move =
  | slide
  | undo
  | redo
  | open_the_same
  | delete_unrelated
  | other_opens(is_heard: Bool)
  | other_edits(is_heard: Bool)

type Moves = List<Move> where it.size <= 6

// The open lesson's time to think, with what Undo and Redo would make it.
data Model { seconds: Int = 2, undos: List<Int> = [], redos: List<Int> = [], title: Text = "Two" }

fn make_move(tab: BrowserTab, edit model: Model, move: Move) {
  var shelf = saved_shelf(tab)
  match move {
    :slide => {
      model.undos.push(model.seconds)
      model.redos.clear()
      model.seconds = model.seconds % 6 + 1
      tab.type("Time to think", "{model.seconds}")
      tab.focus("Lessons")
    }
    :undo => {
      tab.press("ctrl+z")
      model.redos.push(replace(edit model.seconds, model.undos.pop() else return))
    }
    :redo => {
      tab.press("ctrl+shift+z")
      model.undos.push(replace(edit model.seconds, model.redos.pop() else return))
    }
    :open_the_same => open_lesson(tab, "One")
    :delete_unrelated => if shelf.lessons.has(3) { delete_lesson(tab, "Apart") }
    :other_opens(is_heard) => {
      shelf.last_opened = if shelf.last_opened == one { two } else { one }
      save_text(tab, json.encode(shelf), is_heard: is_heard)
    }
    :other_edits(is_heard) => {
      model = Model { seconds: model.seconds, title: "{model.title}!" }
      shelf.change(two, lesson => lesson.title = copy model.title)
      save_text(tab, json.encode(shelf), is_heard: is_heard)
    }
  }
}

test "Undo and Redo last until another tab edits, and never erase its edit" (moves: Moves) {
  set_time_limit(2m)
  var shelf = course(), model = Model {}
  shelf.last_opened = one
  _ = shelf.add(Lesson("Apart"))
  tab = open_shelf(shelf)
  for move in [Move.slide, :slide, :undo] + moves + [:redo, :undo, :undo] {
    make_move(tab, edit model, move)
    saved = saved_shelf(tab)
    expect saved.lesson(one).pace.thinking_seconds == model.seconds
    expect saved.lesson(two).title == model.title
  }
}
