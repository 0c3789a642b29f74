// Saved cellars that couldn't be read, any of which may be the family's only copy. They're kept
// under the keys where the book's slot puts such a text itself, as it did in earlier versions.
import ./store { book_key }

const first_key = "{book_key}.unread"

// The sort puts "unread.9" before "unread.10".
fn copy_keys() -> List<Text> {
  Storage.keys(:unsent).filter(key => key.starts_with(first_key)).sorted_by(key => key.size)
}

// Each text that has been put aside, once.
pub fn copies() -> List<Text> {
  var texts = List<Text>()
  for key in copy_keys() {
    if Storage.get(:unsent, key) is some(text) and not texts.has(text) { texts.push(text) }
  }

  texts
}

// This does nothing if there's no room.
pub fn put_aside(text: Str) {
  var key = first_key, number = 1
  while Storage.get(:unsent, key) is not none {
    number += 1
    key = "{first_key}.{number}"
  }

  _ = Storage.set(:unsent, key, text)
}

// The book's own key goes first, or another tab could put the text aside again.
pub fn erase(text: Str) {
  for key in [Text(book_key)] + copy_keys() {
    if Storage.get(:unsent, key) == text { _ = Storage.set(:unsent, key, none) }
  }
}
