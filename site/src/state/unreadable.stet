// Saved lessons that the page can't read. Such a text stays under the shelf's own key until the
// next save, which sets it aside as "lessons.unread", then "lessons.unread.2", and so on.
import browser
import json
import storage
import widgets/dialog
import ../rules/shelf { Shelf }
import ./studio { shelf_key }

// A text is listed once, however many keys have it.
pub var texts = find_texts()

live other_tabs = storage.watch(shelf_key, on.outside_change: @texts = find_texts())

// This tab's own save can set aside a text that it hadn't heard of.
task follow_saves {
  restart on studio.shelf, studio.is_unreadable

  @texts = find_texts()
}

// They're in the order of their numbers.
fn aside_keys() -> List<Text> {
  Storage.keys(:unsent)
    .filter(key => key.starts_with("{shelf_key}.unread"))
    .sorted_by(key => key.size)
}

fn find_texts() -> List<Text> {
  var found = Set.of(aside_keys().filter_map(key => Storage.get(:unsent, key)))

  // The studio may not have heard yet that another tab has saved over it.
  if studio.is_unreadable
      and Storage.get(:unsent, shelf_key) is some(text)
      and json.try_decode<Shelf>(text) is none {
    found.add(text)
  }

  found.keys()
}

pub fn download(text: Str, number: Int) {
  Files.download(File([text], "Unreadable lessons {number}.json"))
}

pub action discard(text: Text, number: Int) {
  skip if running

  if await dialog.confirm(
    "Discard unreadable text {number}?",
    detail: "Any lessons in it go too, unless you’ve downloaded it. This can’t be undone.",
    accept: "Discard",
    is_destructive: true,
  ) {
    erase(text)
  }
}

// It goes by the text, since a save may have moved that to another key while she was being asked.
pub fn erase(text: Str) {
  for key in aside_keys() {
    if Storage.get(:unsent, key) == text { _ = Storage.set(:unsent, key, none) }
  }

  if Storage.get(:unsent, shelf_key) == text { studio.save_afresh() }
  @texts = find_texts()
}
