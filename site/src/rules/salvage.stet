// Gets what it can out of a saved shelf that can't be read as a whole.
import json
import ./lesson { Lesson, LessonV1 }

pub data Salvage { lessons: List<Lesson>, unread_count: Int }

pub fn salvage(shelf: Str) -> Salvage {
  claim every lesson in result.lessons { lesson.has_ids_to_spare() }

  // The first layout had no version, and its lessons are mended as they would be in the browser.
  is_first_layout = not shelf.contains(`"stet_version":`)
  texts = lesson_texts(shelf)
  lessons = texts.filter_map(text => read_lesson(text, is_first_layout))
  Salvage { lessons, unread_count: texts.size - lessons.size }
}

fn read_lesson(text: Str, is_first_layout: Bool) -> Lesson? {
  found = if is_first_layout {
    (try json.try_decode<LessonV1>(text)).upgraded()
  } else {
    try json.try_decode<Lesson>(text)
  }

  if found.has_ids_to_spare() { found } else { none }
}

// Each entry of a shelf is an id and a lesson.
fn lesson_texts(shelf: Str) -> List<Text> {
  parsed = json.parse(shelf) catch _ { return cut_out_lessons(shelf) }
  var texts = List<Text>()
  for entry in parsed.at("lessons").as_list() else json.no_items {
    texts.push(entry.item(1).json())
  }

  texts
}

// A text that's cut short or garbled isn't JSON, but may still have whole lessons. The page writes
// each from its title to its next_id, and neither marker can be in a string, where quotes are
// escaped.
fn cut_out_lessons(shelf: Str) -> List<Text> {
  (_, some(entries)) = shelf.cut_text(`"lessons":[`) else return []
  var texts = entries.split_text(`{"title":`).list()[1..].map(piece => {
    (fields, rest) = piece.cut_text(`"next_id":`)
    (next_id, after) = (rest else "").cut('}')
    if after is none { "" } else { `{"title":` + fields + `"next_id":` + next_id + "}" }
  })

  // A lesson that has lost its start is known by its pace, and counts as one that can't be read.
  pace_count = entries.split_text(`"pace":`).list().size - 1
  while texts.size < pace_count { texts.push("") }
  texts
}
