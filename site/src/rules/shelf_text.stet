// Finds the text of each lesson in that of a saved shelf, which may be damaged. The page writes
//
//   "lessons":[[7,{"title":…,"pace":…,"next_id":12}],[8,{"title":…}]]
import json
import ./lesson { LessonId }

// These can't be in a string, where quotes are escaped.
const first_field = `{"title":`
const pace_field = `"pace":`
const last_field = `"next_id":`

const between_entries = "],["

// The id that a lesson was saved under, and its text. Either may have been lost.
pub data Entry { id: LessonId?, text: Text? }

// `lesson_count` also counts those that have left too little to make an entry.
pub data Found { entries: List<Entry> = [], lesson_count: Int = 0 }

// This finds nothing unless the whole text is JSON.
pub fn parse_out(shelf: Str) -> Found {
  parsed = json.parse(shelf) catch _ { return Found {} }
  var entries = List<Entry>()
  for entry in parsed.at("lessons").as_list() else json.no_items {
    entries.push(Entry { id: entry.item(0).as_int(), text: entry.item(1).json() })
  }

  Found { lesson_count: entries.size, entries }
}

// This goes by each lesson's first and last fields, so what's around a lesson doesn't matter.
pub fn cut_out(shelf: Str) -> Found {
  // The first piece is what's ahead of the lessons, and each other has one of them.
  pieces = shelf.split_text(first_field).list()
  Found {
    entries: List.filled_by(pieces.size - 1, at => entry_after(pieces[at], pieces[at + 1])),
    lesson_count: count_lessons(shelf, pieces),
  }
}

fn entry_after(before: Str, piece: Str) -> Entry {
  id = id_at_end(before)
  after = after_lesson(piece) else return Entry { id, text: none }
  Entry { id: id else id_ahead_of(after), text: first_field + piece[..piece.size - after.size] }
}

// What's in the piece after its lesson, or none if that has lost its end.
fn after_lesson(piece: Str) -> Str? { (try piece.cut_text(last_field).1).cut('}').1 }

// What comes before a lesson ends with its id, as in "[7,".
fn id_at_end(before: Str) -> LessonId? {
  (_, id) = (try before.strip_suffix(",")).cut_last('[')
  (try id).to_int()
}

// What comes after a lesson has the next one's id, as in "],[8,". Lessons are saved in the order of
// their ids, so if any follows lesson 7, it's this one.
fn id_ahead_of(after: Str) -> LessonId? {
  next = try (try after.strip_prefix(between_entries)).strip_suffix(",")
  (try next.to_int()).checked_sub(1)
}

// How many lessons have left a trace. Each has one title and one pace, so there were as many as
// there are of either. One that was cut off after both has left just the end of its entry.
fn count_lessons(shelf: Str, pieces: [Str]) -> Int {
  titles = pieces.size - 1
  paces = shelf.split_text(pace_field).list().size - 1
  bare_ends = if pieces[0].cut_text(pace_field).0.contains(between_entries) { 1 } else { 0 }
  max(titles, paces) + bare_ends
}
