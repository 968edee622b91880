// The entries of a list, such as "Ava, Bea & Cleo": where each ends, and which name it is.
import unicode
import ./markup

// A dancer or a group. Two spellings with the same `key` are the same name.
pub data Name { text: Text, key: Text }

fn Name.new(take text: Text) -> Name { Name { key: spelling(text), text } }

// Reads all that's written as one name. Returns none if it has nothing but marks.
pub fn Name.read(written: Str) -> Name? { Name(try markup.plain_text(written)) }

// Only the letters and digits of a name say who it is, so "Ava?" is Ava and D’Arcy is D'Arcy.
pub fn spelling(name: Str) -> Text {
  var words =
    unicode.split_where(name, char => unicode.category(char).label[0] is not 'L' | 'M' | 'N')
  words.retain(word => not word.is_empty())
  unicode.name_key(words.join(" "))
}

pub spec fn is_named(dancers: [Name], key: Text) -> Bool {
  any dancer in dancers { dancer.key == key }
}

pub fn add_new(edit names: List<Name>, take name: Name) {
  if not names.any(known => known.key == name.key) { names.push(name) }
}

// Whatever follows is ignored, so "everyone but Ava" and "all seniors" count too.
pub fn means_everyone(key: Str) -> Bool {
  match unicode.words(key.trim_prefix("the ")) {
    ["all" | "everybody" | "everyone", ..] => true
    ["entire" | "full" | "whole", ..] =>
      unicode.words(key).any(word => word is "cast" | "company" | "squad" | "team")
    else => false
  }
}

// Whether it says no more than that, as "everyone exits" does.
pub fn is_just_everyone(key: Str) -> Bool {
  means_everyone(key)
    and unicode.words(key.trim_prefix("the ")) is [_] | ["entire" | "full" | "whole", _]
}

pub fn is_exception(key: Str) -> Bool { key is "but" | "except" }

// Returns the names on one line of a list of dancers, as they're read without a roster.
pub fn plain_names(line: Str) -> List<Name> {
  split_plainly(with_commas(markup.without_bullet(line))).map(text => Name(text))
}

// Splits any list at its separators, and takes off each entry's bullet or number.
pub fn split_plainly(list: Str) -> List<Text> {
  split_at_separators(markup.without_bullet(list))
    .filter_map(entry => markup.plain_text(markup.without_bullet(entry)))
}

// Splits a line of dancers as `plain_names` does, but leaves the numbers for the roster to judge.
pub fn split_keeping_numbers(line: Str) -> List<Text> { split_at_separators(with_commas(line)) }

const separators = ascii_set(",;&/+")  // So is a colon, unless it's part of a time.

fn split_at_separators(list: Str) -> List<Text> {
  var found = List<Text>()
  for piece in list.split_in(separators).flat_map(part => markup.split_at_headings(part)) {
    for words in unicode.words(piece).split_where(is_joining_word) { found.push(words.join(" ")) }
  }

  found
}

fn is_joining_word(word: Str) -> Bool { word.lower_ascii() is "and" | "or" | "-" | "–" | "—" }

pub fn ends_in_separator(line: Str) -> Bool {
  last_word = unicode.words(line).last() else return false
  last_word.lower_ascii() == "and"
    or last_word.ends_with(":")
    or separators.has(last_word[last_word.size - 1])
}

// Puts a comma wherever else a dancer's name ends: at a tab, a symbol, the end of a sentence or the
// heading of a costume.
fn with_commas(list: Str) -> Text {
  pieces = unicode.split_where(list, char => {
    char is '\t' | '•' | '·' | '—' or unicode.category(char) is :math_symbol | :other_symbol
  })

  unicode.words(pieces.join(", "))
    .map(word => {
      if spelling(word) is "costume" | "costumes" { return "," }
      if ends_sentence(word) { "{word}," } else { "{word}" }
    })
    .join(" ")
}

// An initial doesn't, and nor does a list's number.
fn ends_sentence(word: Str) -> Bool { word.bytes is [.., _, last, '.'] and not last.is_digit() }
