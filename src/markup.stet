// What surrounds the words on a line of notes or of the roster: remarks in brackets, headings,
// bullets, a list's numbers and bold type.
import unicode

pub const opening_brackets = ascii_set("([")

// "Ava (solo)" is Ava. A bracket that's never closed hides no names, and nor does "[Ava, Bea]".
pub fn without_remarks(line: Str) -> Text {
  (opening, rest) = line.cut('[')
  if without_marks(opening).ends_with(":") and rest is some(list) and list.trim().ends_with("]") {
    if not list.has('[') { return without_remarks(opening + list.replace("]", "")) }
  }

  var kept = ""
  for index, piece in line.split_in(opening_brackets).list() {
    remark_end = piece.find_in(ascii_set(")]"))
    if index == 0 {
      kept.add(piece)
    } else {
      kept.add(remark_end.map(end => "{piece[end + 1..]}") else ",{piece}")
    }
  }

  kept
}

// Cuts the text at its first colon that isn't part of a time, such as 1:30.
pub fn cut_heading(text: Str) -> (Str, Str?) {
  for at, byte in text.bytes {
    if byte != ':' or (at > 0 and text.bytes[at - 1..] is ['0'..='9', _, '0'..='9', ..]) {
      continue
    }

    return (text[..at], text[at + 1..])
  }

  (text, none)
}

pub fn split_at_headings(text: Str) -> List<Str> {
  var pieces = List<Str>(), rest = text
  while cut_heading(rest) is (heading, some(value)) {
    pieces.push(heading)
    rest = value
  }

  pieces.push(rest)
  pieces
}

pub fn indent(line: Str) -> Size { line.skip(0, ascii_set(" \t")) }

pub fn has_bullet(line: Str) -> Bool {
  text = unicode.trim(line)
  first = text.char_list().first() else return false
  is_symbol = first == '+' or unicode.category(first) is :other_symbol | :private_use
  (is_bullet(first) and not text.starts_with("**")) or is_symbol or number_size(text) > 0
}

fn is_bullet(char: Char) -> Bool { char is '*' | '-' | '–' | '—' | '•' | '◦' | '·' | '>' }

// Takes off spaces, a full stop, and the marks of a Markdown heading, list or bold type.
pub fn without_marks(text: Str) -> Str {
  unicode.trim_where(text, char => char.is_space() or is_bullet(char) or char is '#' | '_' | '.')
}

// Also leaves just one space between words. Returns none if there's nothing but marks.
pub fn plain_text(written: Str) -> Text? {
  text = unicode.words(without_marks(written)).join(" ")
  if text.is_empty() { none } else { text }
}

// A "+" is a bullet too, but only at the start.
pub fn without_plus_or_marks(text: Str) -> Str {
  without_marks(unicode.trim(text).trim_prefix("+"))
}

// Also takes off a list's number, as in "1. Ava" or "a) Ava". A number alone may be a dancer's.
pub fn without_bullet(text: Str) -> Str {
  bare = without_plus_or_marks(text)
  rest = without_marks(bare[number_size(bare)..])
  if rest.is_empty() { bare } else { rest }
}

// Returns the size of the list's number that the text starts with, or 0 if there's none.
fn number_size(text: Str) -> Size {
  if text.bytes is ['a'..='z' | 'A'..='Z', ')', ..] { return 2 }
  end = leading_digits(text).size
  if end > 0 and text.get(end) is some(' ' | '\t' | '.' | ')' | '-') { end + 1 } else { 0 }
}

pub fn leading_digits(text: Str) -> Str { text[..text.skip(0, ascii_set("0123456789"))] }

// Whether the text starts with an open number, which is one that no "." or ")" closes. The point of
// 2.5 doesn't. Only an open number can be part of a name.
pub fn has_open_number(text: Str) -> Bool {
  number = leading_digits(text)
  after = text.bytes[number.size..]
  not number.is_empty() and (after is ['.', '0'..='9', ..] or after is not ['.' | ')', ..])
}

// Takes off the bullets and the list's numbers that the text starts with, however many there are.
pub fn without_all_numbers(written: Str) -> Str { without_numbers_before(written, _ => false) }

// Stops at the first open number, so "1. 2027 Class" leaves "2027 Class".
pub fn without_closed_numbers(written: Str) -> Str { without_numbers_before(written, _ => true) }

// Stops at the first open number that starts a name, as `starts_name` says of the text from there
// on.
pub fn without_numbers_before(written: Str, starts_name: fn(Str) -> Bool) -> Str {
  var rest = written
  loop {
    bare = without_plus_or_marks(rest)
    if has_open_number(bare) and starts_name(bare) { return bare }
    if without_bullet(rest).size == rest.size { return rest }
    rest = without_bullet(rest)
  }
}
