// Gets what it can out of a saved shelf that can't be read as a whole. The lessons' texts are found
// in two ways, by parsing and by cutting, and whichever gives more is kept.
import json
import ./file_format { is_lesson_file }
import ./saved_lesson { SavedLesson, UnmendedLesson }
import ./shelf { Lessons, spare_key }
import ./shelf_text { Found, cut_out, parse_out }

// The lessons have the ids that they were saved with, since that's how they follow one another.
pub data Salvage { lessons: Lessons, unread_count: Int }

pub fn salvage(shelf: Str) -> Salvage {
  claim every _, lesson in result.lessons { lesson.has_ids_to_spare() }

  // The first layout had no version, and its lessons are mended as they would be in the browser.
  is_first_layout = not shelf.contains(`"stet_version":`)

  // A text that has been laid out has to be parsed. One that's damaged may be JSON even so.
  parsed = read_all(parse_out(shelf), is_first_layout)
  if not may_be_cut_up(shelf) { return parsed }
  cut = read_all(cut_out(shelf), is_first_layout)
  is_parsed_better =
    (parsed.lessons.size, parsed.unread_count) > (cut.lessons.size, cut.unread_count)
  if is_parsed_better { parsed } else { cut }
}

// Other JSON has no lessons, and a lesson's own file is opened whole or not at all.
fn may_be_cut_up(text: Str) -> Bool { text.contains(`"phrases":[`) and not is_lesson_file(text) }

fn read_all(found: Found, is_first_layout: Bool) -> Salvage {
  claim every _, lesson in result.lessons { lesson.has_ids_to_spare() }

  var lessons: Lessons = Map()
  for entry in found.entries {
    text = entry.text else continue
    lesson = read_lesson(text, is_first_layout) else continue

    // If its id is garbled, or is another's too, there's no telling which lessons followed it.
    is_clear = found.entries.count(other => other.id == entry.id) == 1
    key = if is_clear and entry.id is some(id) and id >= 0 { id } else { spare_key(lessons) }
    lessons[key] = lesson
  }

  Salvage { lessons, unread_count: found.lesson_count - lessons.size }
}

fn read_lesson(text: Str, is_first_layout: Bool) -> SavedLesson? {
  lesson = if is_first_layout {
    (try json.try_decode<UnmendedLesson>(text)).mended()
  } else {
    try json.try_decode<SavedLesson>(text)
  }

  if lesson.has_ids_to_spare() { lesson } else { none }
}
