// Finds a row from the letters that are typed.
import text_search
import unicode
import ./ring

// The form in which a label is searched: composed, and without case, accents or indentation.
pub fn search_key(label: Str) -> Text { fold(unicode.trim(label)) }

// The same for a typed character. One may become several, as ß does, or none, as a lone accent
// does.
pub fn letter_of(typed: Char) -> Text { fold("{typed}") }

fn fold(text: Str) -> Text { text_search.fold(unicode.nfc(text)) }

// The letters typed so far. `repeated` is the letter that they all are, if they're all the same.
pub data Search { prefix: Text, repeated: Text? }

// Whether a letter moves on to the next row that starts with it, whatever else the labels hold.
pub fn is_cycling(search: Search?, letter: Str) -> Bool {
  if search is some(so_far) {
    so_far.repeated is some(repeated) and repeated == letter
  } else {
    true
  }
}

// Adds a letter to a search, or starts one. Returns the new search and the row to go to.
// `keys` has each row's search key, or none if the row isn't enabled.
pub fn advance(search: Search?, letter: Str, highlight: Size?, keys: [Str?]) -> (Search, Size?) {
  require if highlight is some(row) { row < keys.size }

  // A run of one letter is kept in the prefix too, so that "aar" goes on to find Aardvark.
  typed: Text = "{search?.prefix else ""}{letter}"
  if is_cycling(search, letter) {
    return (
      Search { prefix: typed, repeated: letter },
      ring.next(matching(keys, letter), highlight),
    )
  }

  // The labels are composed, and a letter may be typed in parts.
  prefix = unicode.nfc(typed)
  matches = matching(keys, prefix)
  is_still_matching = highlight is some(row) and matches[row]
  found = if is_still_matching { highlight } else { ring.next(matches, highlight) }
  if found is not none { return (Search { prefix, repeated: none }, found) }

  // Starting over keeps one stray letter from blocking all that follow it.
  (Search { prefix: letter, repeated: letter }, ring.next(matching(keys, letter), highlight))
}

// Whether the search would match a row with a space added. `keys` is as for `advance`.
pub fn takes_space(search: Search, keys: [Str?]) -> Bool {
  matching(keys, "{search.prefix} ").has(true)
}

fn matching(keys: [Str?], prefix: Str) -> List<Bool> {
  keys.map(key => key is some(text) and text.starts_with(prefix))
}
