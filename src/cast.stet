// Who dances in a track and what they wear, as its notes say, and who has to change in a hurry.
import unicode

// Two spellings with the same `key` are the same dancer, or the same costume.
pub data Name { text: Text, key: Text }

pub data Cast {
  dancers: List<Name> = [],
  lines: List<Text> = [],  // the list of dancers as it's written, to be read against a roster
  is_everyone: Bool = false,
  has_undecided_dancer: Bool = false,
  costumes: List<Name> = [],
  is_costume_unsure: Bool = false,  // Part of it is undecided, or goes on to another line.
}

// Whether the only entry among the dancers is "none".
pub fn Cast.is_nobody(self) -> Bool {
  not @is_everyone and @dancers is [only] and only.key == "none"
}

// Whether it says who dances, even if that's nobody.
pub fn Cast.has_known_dancers(self) -> Bool {
  (@is_everyone or not @dancers.is_empty()) and not @has_undecided_dancer
}

const words_for_undecided: List<Text> = ["decided", "tba", "tbc", "tbd", "undecided"]

const separators = ascii_set(",;&/+")  // So is a colon, unless it's part of a time.
const opening_brackets = ascii_set("([")

// How far a list of dancers has got. Where it's unclear whether the list goes on, it does, since a
// needless flag does less harm than a missing one.
type ListState =
  | closed
  | awaiting_names  // It has no names yet, or its last line ended in a separator.
  | plain           // It's below its heading, without bullets, and goes on until a blank line.
  | plain_with_gap  // After that, it goes on with any short line, as it may be double-spaced.
  | bulleted        // It has bullets or numbers, and goes on until a blank line.
  | likely_over     // It only goes on with a bullet, or a line that looks like names.

// Returns the text of a file of notes. Notepad may have saved it as UTF-16, or in an older
// encoding.
pub fn decode(bytes: [u8]) -> Text {
  if bytes is [0xff, 0xfe, ..] | [0xfe, 0xff, ..] {
    units = bytes[2..].chunks(2)
      .filter_map(pair => if bytes[0] == 0xff { pair.le16(0) } else { pair.be16(0) })
    return Text.from_utf16(units)
  }

  lines = (bytes.strip_prefix("\u{feff}") else bytes).split('\n')
  lines.map(line => line.utf8().map(text => "{text}") else from_windows_1252(line)).join("\n")
}

// It's Latin-1, but for the bytes from 0x80 to 0x9f.
fn from_windows_1252(bytes: [u8]) -> Text {
  extras = "€\u{81}‚ƒ„…†‡ˆ‰Š‹Œ\u{8d}Ž\u{8f}\u{90}‘’“”•–—˜™š›œ\u{9d}žŸ".char_list()
  Text.from_chars(bytes.map(byte => if byte is 0x80..=0x9f {
    extras[byte - 0x80]
  } else {
    Char(byte)
  }))
}

// Adds what these notes say. They can have anything else in them too. `is_on_roster` says whether a
// line has only the roster's names.
pub fn Cast.add_notes(edit self, notes: Str, is_on_roster: fn(Str) -> Bool) {
  var state = ListState.closed, list_heading = "", costume_above = ""
  for line in notes.replace("\r\n", "\n").split_in(ascii_set("\r\n")) {
    text = without_remarks(line)
    (heading, value) = cut_heading(text)
    word = without_bullet(heading).lower_ascii()
    is_costume = word is "costume" | "costumes"
    if is_costume { @add_costumes(line, is_plural: word == "costumes") }

    is_item = continues_list(state, list_heading, text, is_on_roster)

    // "2027 Dancers" may be a group, and not a heading with a list's number.
    may_be_group = is_item and value is none and has_open_number(without_plus_or_marks(text))
    new_list: Str? = if word is "dancer" | "dancers" and not (may_be_group and is_on_roster(text)) {
      value else ""
    } else if is_item and not is_costume {
      none
    } else {
      list_within(text)
    }

    starts_afresh = new_list is not none or (is_costume and value is not none)
    if not starts_afresh and continues_costume(costume_above, line) { @is_costume_unsure = true }
    costume_above = if is_costume { line } else { "" }

    if new_list.map(list => without_marks(list)) is some(list) {
      @add_dancers(list)
      list_heading = line
      state = if list.is_empty() or ends_in_separator(list) {
        :awaiting_names
      } else {
        :likely_over
      }
    } else if is_costume {
      if indent(line) <= indent(list_heading) { state = :closed }
    } else if without_marks(text).is_empty() {
      if state is :plain { state = :plain_with_gap }
      if state is :bulleted { state = :likely_over }
    } else if is_item {
      @add_dancers(text)
      if ends_in_separator(text) {
        state = :awaiting_names
      } else if state is :awaiting_names {
        state = if has_bullet(text) { :bulleted } else { :plain }
      }
    } else {
      state = :closed
    }
  }
}

// Cuts the text at its first colon that isn't part of a time, such as 1:30.
pub fn cut_heading(text: Str) -> (Str, Str?) {
  for at, byte in text.bytes {
    if byte != ':' or (at > 0 and text.bytes[at - 1..] is ['0'..='9', _, '0'..='9', ..]) {
      continue
    }

    return (text[..at], text[at + 1..])
  }

  (text, none)
}

// Returns what follows a heading that isn't first on its line, as in "Tango. Dancers: Ava" or "Lead
// dancer: Ava". "Notes for dancers:" is no such heading.
fn list_within(line: Str) -> Str? {
  var rest = line
  while cut_heading(rest) is (heading, some(value)) {
    key = spelling(heading)
    words = unicode.words(key)
    if words is [.., "dancer" | "dancers"] and words is not [.., "for" | "of" | "to", _] {
      return value
    }

    rest = value
  }

  none
}

fn continues_list(
  state: ListState,
  list_heading: Str,
  line: Str,
  is_on_roster: fn(Str) -> Bool,
) -> Bool {
  if state is :closed { return false }

  // "- Ava: solo" is an item of the list, unless the heading is an item on the same level. So is
  // "Front: Ava" or "Ava - enters at 1:30", if it's indented.
  if line.has(':') and indent(line) > indent(list_heading) { return true }
  if cut_heading(line).1 is not none { return has_bullet(line) and not has_bullet(list_heading) }

  if has_bullet(line) or state is not :plain_with_gap | :likely_over { return true }
  max_words = if state is :plain_with_gap { 2 } else { 1 }
  not line.starts_with("#") and (looks_like_names(line, max_words) or is_on_roster(line))
}

// A name of more than `max_words` needs its capitals, as "Mary Jo" has and "Enter left" hasn't.
fn looks_like_names(line: Str, max_words: Size) -> Bool {
  split_names(line).all(name => {
    words = unicode.words(name.text)
    words.size <= max_words or words.all(word => not unicode.is_lower(word.char_list()[0]))
  })
}

fn Cast.add_dancers(edit self, list: Str) {
  @lines.push(list)
  for dancer in entries(list) {
    if is_placeholder(dancer.text) { @has_undecided_dancer = true }
    if means_everyone(dancer.key) { @is_everyone = true } else { add_new(edit @dancers, dancer) }
  }
}

// Splits one line of a list of dancers.
pub fn entries(list: Str) -> List<Name> {
  split_names(with_commas(without_bullet(list)))
    .map(name => Name { ..name, key: spelling(name.text) })
}

// Splits it in the same places, but leaves the numbers for the roster to judge.
pub fn numbered_entries(list: Str) -> List<Text> { split_list(with_commas(list)) }

// Reads the text as one name, whatever is in it, after any list's numbers.
pub fn named(written: Str, starts_name: fn(Str) -> Bool) -> Name? {
  name = try name_of(without_list_numbers(written, starts_name))
  Name { ..name, key: spelling(name.text) }
}

// Takes off every list's number, as far as one where `starts_name` is true of the text from there
// on. It isn't asked about "1." or "1)".
pub fn without_list_numbers(written: Str, starts_name: fn(Str) -> Bool) -> Str {
  var rest = written
  loop {
    bare = without_plus_or_marks(rest)
    if has_open_number(bare) and starts_name(bare) { return bare }
    if without_bullet(rest).size == rest.size { return rest }
    rest = without_bullet(rest)
  }
}

// Whether the text starts with a number that no "." or ")" closes. The point of 2.5 doesn't.
fn has_open_number(text: Str) -> Bool {
  number = leading_digits(text)
  after = text.bytes[number.size..]
  not number.is_empty() and (after is ['.', '0'..='9', ..] or after is not ['.' | ')', ..])
}

pub fn leading_digits(text: Str) -> Str { text[..text.skip(0, ascii_set("0123456789"))] }

// Unlike a costume, an entry has to be undecided as a whole, so "Ava?" is still Ava.
pub fn is_placeholder(entry: Str) -> Bool {
  key = spelling(entry.replace(".", ""))
  key is "tba" | "tbc" | "tbd" | "to be decided" or (key.is_empty() and entry.has('?'))
}

// Whatever follows is ignored, so "everyone but Ava" and "all seniors" count too.
pub fn means_everyone(key: Str) -> Bool {
  match unicode.words(key.trim_prefix("the ")) {
    ["all" | "everybody" | "everyone", ..] => true
    ["entire" | "full" | "whole", ..] =>
      unicode.words(key).any(word => word is "cast" | "company" | "squad" | "team")
    else => false
  }
}

// Whether it says no more than that, as "everyone exits" does.
pub fn is_just_everyone(key: Str) -> Bool {
  means_everyone(key)
    and unicode.words(key.trim_prefix("the ")) is [_] | ["entire" | "full" | "whole", _]
}

// Puts a comma wherever else a dancer's name ends: at a tab, a symbol, the end of a sentence or the
// heading of a costume.
fn with_commas(list: Str) -> Text {
  pieces = unicode.split_where(list, char => {
    char is '\t' | '•' | '·' | '—' or unicode.category(char) is :math_symbol | :other_symbol
  })

  unicode.words(pieces.join(", "))
    .map(word => {
      if spelling(word) is "costume" | "costumes" { return "," }
      if ends_sentence(word) { "{word}," } else { "{word}" }
    })
    .join(" ")
}

// An initial doesn't, and nor does a list's number.
fn ends_sentence(word: Str) -> Bool { word.bytes is [.., _, last, '.'] and not last.is_digit() }

// Only the letters and digits of a name say who it is, so "Ava?" is Ava and D’Arcy is D'Arcy.
pub fn spelling(name: Str) -> Text {
  words = unicode.split_where(name, char => unicode.category(char).label[0] is not 'L' | 'M' | 'N')
  unicode.name_key(words.filter(word => not word.is_empty()).join(" "))
}

// Remarks count here, since "red (with hat)" isn't "red", and "Costume (Ava): red" isn't
// everyone's.
fn Cast.add_costumes(edit self, line: Str, is_plural: Bool) {
  (heading, value) = cut_heading(line)
  remark = heading[heading.find_in(opening_brackets) else heading.size..]
  written = "{remark} {without_marks(value else "")}"
  if is_undecided(written) { @is_costume_unsure = true }
  costumes = if is_plural { split_names(written) } else { [name_of(written) else return] }
  for costume in costumes { add_new(edit @costumes, costume) }
}

fn is_undecided(costume: Str) -> Bool {
  key = spelling(costume.replace(".", ""))
  costume.has('?') or unicode.words(key).any(word => words_for_undecided.has(word))
}

// `above` is the line before this one if that gave a costume, and is empty otherwise.
fn continues_costume(above: Str, line: Str) -> Bool {
  if above.is_empty() or line.is_blank() { return false }
  ending = above.trim().trim_chars(ascii_set("*_"))  // It may be in bold type.
  ends_in_separator(ending)
    or (unicode.words(ending).last() is some(word)
      and word.lower_ascii() is "with" | "|" | "-" | "–" | "—")
    or indent(line) > indent(above)
    or (has_bullet(line) and not has_bullet(above))
}

fn split_names(list: Str) -> List<Name> {
  split_list(without_bullet(list)).filter_map(entry => name_of(without_bullet(entry)))
}

fn split_list(list: Str) -> List<Text> {
  var found = List<Text>()
  for piece in list.split_in(separators).flat_map(part => split_at_headings(part)) {
    for words in unicode.words(piece).split_where(is_joining_word) { found.push(words.join(" ")) }
  }

  found
}

fn split_at_headings(text: Str) -> List<Str> {
  var pieces = List<Str>(), rest = text
  while cut_heading(rest) is (heading, some(value)) {
    pieces.push(heading)
    rest = value
  }

  pieces.push(rest)
  pieces
}

fn is_joining_word(word: Str) -> Bool { word.lower_ascii() is "and" | "or" | "-" | "–" | "—" }

fn ends_in_separator(line: Str) -> Bool {
  last_word = unicode.words(line).last() else return false
  last_word.lower_ascii() == "and"
    or last_word.ends_with(":")
    or separators.has(last_word[last_word.size - 1])
}

pub fn add_new(edit names: List<Name>, name: Name) {
  if not names.any(known => known.key == name.key) { names.push(name) }
}

fn name_of(written: Str) -> Name? {
  text = unicode.words(without_marks(written)).join(" ")
  if text.is_empty() { none } else { Name { key: unicode.name_key(text), text } }
}

// Takes off spaces, a full stop, and the marks of a Markdown heading, list or bold type.
fn without_marks(text: Str) -> Str {
  unicode.trim_where(text, char => char.is_space() or is_bullet(char) or char is '#' | '_' | '.')
}

fn is_bullet(char: Char) -> Bool { char is '*' | '-' | '–' | '—' | '•' | '◦' | '·' | '>' }

// A "+" is a bullet too, but only at the start.
fn without_plus_or_marks(text: Str) -> Str { without_marks(unicode.trim(text).trim_prefix("+")) }

// Also takes off a list's number, as in "1. Ava" or "a) Ava". A number alone may be a dancer's.
fn without_bullet(text: Str) -> Str {
  bare = without_plus_or_marks(text)
  rest = without_marks(bare[number_size(bare)..])
  if rest.is_empty() { bare } else { rest }
}

// Returns the size of the list's number that the text starts with, or 0 if there's none.
fn number_size(text: Str) -> Size {
  if text.bytes is ['a'..='z' | 'A'..='Z', ')', ..] { return 2 }
  end = leading_digits(text).size
  if end > 0 and text.get(end) is some(' ' | '\t' | '.' | ')' | '-') { end + 1 } else { 0 }
}

fn has_bullet(line: Str) -> Bool {
  text = unicode.trim(line)
  first = text.char_list().first() else return false
  is_symbol = first == '+' or unicode.category(first) is :other_symbol | :private_use
  (is_bullet(first) and not text.starts_with("**")) or is_symbol or number_size(text) > 0
}

fn indent(line: Str) -> Size { line.skip(0, ascii_set(" \t")) }

// "Ava (solo)" is Ava. A bracket that's never closed hides no names, and nor does "[Ava, Bea]".
pub fn without_remarks(line: Str) -> Text {
  (opening, rest) = line.cut('[')
  if without_marks(opening).ends_with(":") and rest is some(list) and list.trim().ends_with("]") {
    if not list.has('[') { return without_remarks(opening + list.replace("]", "")) }
  }

  var kept = ""
  for index, piece in line.split_in(opening_brackets).list() {
    remark_end = piece.find_in(ascii_set(")]"))
    if index == 0 {
      kept.add(piece)
    } else {
      kept.add(remark_end.map(end => "{piece[end + 1..]}") else ",{piece}")
    }
  }

  kept
}

// The dancers who have to change between two tracks that play one after the other.
pub data QuickChange { dancers: List<Name>, is_everyone: Bool }

pub spec fn is_named(dancers: [Name], key: Text) -> Bool {
  any dancer in dancers { dancer.key == key }
}

spec fn dances(cast: Cast, key: Text) -> Bool {
  cast.is_everyone
    or (is_named(cast.dancers, key) and not (cast.dancers.size == 1 and key == "none"))
}

// Whether the two have one and the same costume. Unless the notes rule a change out, there may be
// one.
pub spec fn keeps_costume(first: Cast, second: Cast) -> Bool {
  first.costumes.size == 1
    and second.costumes.size == 1
    and first.costumes[0].key == second.costumes[0].key
    and not first.is_costume_unsure
    and not second.is_costume_unsure
}

pub spec fn may_have_to_change(first: Cast, second: Cast, key: Text) -> Bool {
  dances(first, key) and dances(second, key) and not keeps_costume(first, second)
}

pub fn has_same_costume(first: Cast, second: Cast) -> Bool {
  is_sure = not (first.is_costume_unsure or second.is_costume_unsure)
  is_sure and first.costumes is [worn] and second.costumes is [next] and worn.key == next.key
}

pub fn quick_change(first: Cast, second: Cast) -> QuickChange? {
  // Exactly those dancers are flagged, each as one of the two tracks spells the name.
  claim every key: Text {
    is_flagged = result is some(change) and (change.is_everyone or is_named(change.dancers, key))
    is_flagged == may_have_to_change(first, second, key)
  }

  claim if result is some(change) {
    every dancer in change.dancers { first.dancers.has(dancer) or second.dancers.has(dancer) }
  }

  if first.is_nobody() or second.is_nobody() { return none }
  if has_same_costume(first, second) { return none }
  if first.is_everyone and second.is_everyone {
    return QuickChange { dancers: [], is_everyone: true }
  }

  dancers = if second.is_everyone {
    copy first.dancers
  } else {
    second.dancers.filter(dancer => {
      first.is_everyone or first.dancers.any(other => other.key == dancer.key)
    })
  }

  if dancers.is_empty() { none } else { QuickChange { dancers, is_everyone: false } }
}
