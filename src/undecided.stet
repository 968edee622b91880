// How notes say that she hasn't decided yet. An entry among the dancers has to be undecided as a
// whole, so "Ava?" is still Ava. In a costume any part will do, so "blue, hat TBD" is undecided.
import unicode
import ./entries

// Whether an entry among the dancers only stands in for one.
pub fn is_placeholder(entry: Str) -> Bool {
  key = key_of(entry)
  is_abbreviation(key) or key == "to be decided" or (key.is_empty() and entry.has('?'))
}

pub fn has_placeholder(costume: Str) -> Bool {
  key = key_of(costume)
  costume.has('?')
    or unicode.words(key).any(word => is_abbreviation(word) or word is "decided" | "undecided")
}

fn is_abbreviation(key: Str) -> Bool { key is "tba" | "tbc" | "tbd" }

// The full stops go first, so that "T.B.D." is one word.
fn key_of(text: Str) -> Text { entries.spelling(text.replace(".", "")) }
