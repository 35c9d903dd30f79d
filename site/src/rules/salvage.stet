// Gets what it can out of a saved shelf that can't be read as a whole.
import json
import ./lesson { LessonId }
import ./saved_lesson { SavedLesson, UnmendedLesson }
import ./shelf { Lessons, spare_key }

// The lessons have the ids that they were saved with, since that's how they follow one another.
pub data Salvage { lessons: Lessons, unread_count: Int }

data Entry { id: LessonId?, text: Text }

pub fn salvage(shelf: Str) -> Salvage {
  claim every _, lesson in result.lessons { lesson.has_ids_to_spare() }

  // The first layout had no version, and its lessons are mended as they would be in the browser.
  is_first_layout = not shelf.contains(`"stet_version":`)

  // A text that has been laid out has to be parsed. One that's damaged may be JSON even so.
  parsed = read_all(entries_of(shelf), is_first_layout)
  cut_out = read_all(cut_out_lessons(shelf), is_first_layout)
  is_parsed_better =
    (parsed.lessons.size, parsed.unread_count) > (cut_out.lessons.size, cut_out.unread_count)
  if is_parsed_better { parsed } else { cut_out }
}

fn read_all(entries: [Entry], is_first_layout: Bool) -> Salvage {
  claim every _, lesson in result.lessons { lesson.has_ids_to_spare() }

  var lessons: Lessons = Map()
  for entry in entries {
    lesson = read_lesson(entry.text, is_first_layout) else continue

    // If its id is garbled, or is another's too, there's no telling which lessons followed it.
    is_clear = entries.count(other => other.id == entry.id) == 1
    key = if is_clear and entry.id is some(id) and id >= 0 { id } else { spare_key(lessons) }
    lessons[key] = lesson
  }

  Salvage { lessons, unread_count: entries.size - lessons.size }
}

fn read_lesson(text: Str, is_first_layout: Bool) -> SavedLesson? {
  found = if is_first_layout {
    (try json.try_decode<UnmendedLesson>(text)).mended()
  } else {
    try json.try_decode<SavedLesson>(text)
  }

  if found.has_ids_to_spare() { found } else { none }
}

// Each entry of a shelf is an id and a lesson.
fn entries_of(shelf: Str) -> List<Entry> {
  parsed = json.parse(shelf) catch _ { return [] }
  var entries = List<Entry>()
  for entry in parsed.at("lessons").as_list() else json.no_items {
    entries.push(Entry { id: entry.item(0).as_int(), text: entry.item(1).json() })
  }

  entries
}

// A text that's cut short or garbled may still have whole lessons. The page writes each from its
// title to its next_id, and no marker here can be in a string, where quotes are escaped.
fn cut_out_lessons(shelf: Str) -> List<Entry> {
  // Other JSON has no lessons, and a lesson's own file is opened whole or not at all.
  if not shelf.contains(`"phrases":[`) or shelf.contains(`"listen_and_repeat_lesson":`) {
    return []
  }

  pieces = shelf.split_text(`{"title":`).list()
  var entries = List.filled_by(pieces.size - 1, at => {
    (fields, rest) = pieces[at + 1].cut_text(`"next_id":`)
    (next_id, after) = (rest else "").cut('}')
    text: Text = if after is none {
      ""
    } else {
      `{"title":` + fields + `"next_id":` + next_id + "}"
    }

    Entry { id: id_at_end(pieces[at]) else id_ahead_of(after else ""), text }
  })

  // A lesson that has lost its start is known by its pace, and counts as one that can't be read.
  pace_count = shelf.split_text(`"pace":`).list().size - 1
  while entries.size < pace_count { entries.push(Entry { id: none, text: "" }) }

  // One that has lost its pace too has left the end of an entry.
  if pieces[0].cut_text(`"pace":`).0.contains("],[") { entries.push(Entry { id: none, text: "" }) }
  entries
}

// What comes before a lesson ends with its id, as in "[7,".
fn id_at_end(before: Str) -> LessonId? {
  (_, id) = (try before.strip_suffix(",")).cut_last('[')
  (try id).to_int()
}

// What comes after a lesson has the next one's id, as in "],[8,". Lessons are saved in the order of
// their ids, so if any follows lesson 7, it's this one.
fn id_ahead_of(after: Str) -> LessonId? {
  next = try (try after.strip_prefix("],[")).strip_suffix(",")
  (try next.to_int()).checked_sub(1)
}
