// Finds the roster's names in text. Without a roster "Kick & Pom" would be two names, and the 10 of
// "10 and Under" a list's number, so this remembers the names that have to be read whole.
import unicode
import ./entries { Name }
import ./markup

// A name's parts are the entries that notes would split it into.
pub type NameFinder {
  group_keys: Set<Text> = Set(),
  // for each number, the groups' parts that it starts
  numbered_parts: Map<Text, Set<Text>> = Map(),
  by_parts: Map<List<Text>, Name> = Map(),  // the names with several parts, by those parts' keys
  most_parts: Size = 1,
}

pub fn NameFinder.new() -> NameFinder { NameFinder {} }

// Returns the group's key. Its name keeps its numbers, even the one in "Tap - 2027 Class".
pub fn NameFinder.add_group(edit self, written: Str) -> Text? {
  whole = try Name.read(markup.without_closed_numbers(written))
  parts = split(whole.text).filter_map(part => Name.read(markup.without_closed_numbers(part)))
  name = keyed_by(whole, parts)
  if name.key.is_empty() { return none }
  for part in parts + [name] {
    number = markup.leading_digits(part.key)
    if not number.is_empty() { @numbered_parts.get_or_insert(number, Set()).add(part.key) }
  }

  @group_keys.add(name.key)
  @add_name(name)
  @add_name(Name { text: "all {name.text}", key: "all {name.key}" })
  name.key
}

pub fn NameFinder.add_name(edit self, name: Name) {
  keys = @parts_of(name.text).map(part => part.key)
  if keys.size < 2 { return }
  @most_parts = max(@most_parts, keys.size)
  @by_parts[keys] = name
}

// Splits a line of notes, but not within a name on the roster, such as "Ava St. Clair".
pub fn NameFinder.names_in(self, line: Str) -> List<Name> {
  var found = List<Name>()
  for piece in line.split(',') {
    parts = @parts_of(@without_list_numbers(piece))
    var at = 0
    while at < parts.size {
      (name, size) = @longest_name(parts[at..])
      found.push(name)
      at += size
    }
  }

  found
}

// Reads a list on the roster, where only commas separate names.
pub fn NameFinder.read_names(self, list: Str) -> List<Name> {
  list.split(',').filter_map(written => @read_name(written))
}

// Reads the text as one name, whatever is in it.
pub fn NameFinder.read_name(self, written: Str) -> Name? {
  name = try Name.read(@without_list_numbers(written))
  keyed_by(name, @parts_of(name.text))
}

// Returns the key of the group that's meant by a name's key, which may start with a list's numbers.
pub fn NameFinder.group_in(self, key: Str) -> Text? {
  name = try Name.read(markup.without_numbers_before(key, rest => @group_keys.has(rest)))
  if @group_keys.has(name.key) { name.key } else { none }
}

// A number stays if it starts a group's name.
fn NameFinder.without_list_numbers(self, written: Str) -> Str {
  markup.without_numbers_before(written, rest => @starts_with_group(rest))
}

// Whether the number that the text starts with starts a group's name there.
fn NameFinder.starts_with_group(self, text: Str) -> Bool {
  number = markup.leading_digits(text)
  if not @numbered_parts.has(number) { return false }
  parts = @parts_of(text)
  if parts.is_empty() { return false }
  (name, _) = @longest_name(parts)
  @group_keys.has(name.key) and markup.leading_digits(name.key) == number
}

// Returns the name that those parts start with, and how many of them it has.
fn NameFinder.longest_name(self, parts: [Name]) -> (Name, Size) {
  for size in reverse 2..=min(@most_parts, parts.size) {
    if @by_parts.get(parts[..size].map(part => part.key)) is some(name) { return (name, size) }
  }

  (parts[0], 1)
}

// A part only keeps a number at its start if a group's name has that part.
fn NameFinder.parts_of(self, line: Str) -> List<Name> {
  split(line).filter_map(part => {
    Name.read(markup.without_numbers_before(part, rest => @is_numbered_part(rest)))
  })
}

fn NameFinder.is_numbered_part(self, text: Str) -> Bool {
  @numbered_parts.get(markup.leading_digits(text)) is some(keys)
    and keys.has(entries.spelling(text))
}

// A name's key comes from what notes would make of it, so "Kick & Pom" is "Kick and Pom".
fn keyed_by(name: Name, parts: [Name]) -> Name {
  if parts.is_empty() { name } else { Name { ..name, key: parts.map(part => part.key).join(" ") } }
}

// Splits a line of notes as usual, but gives each "but" or "except" an entry of its own.
fn split(line: Str) -> List<Text> {
  entries.split_keeping_numbers(line).flat_map(entry => {
    words = unicode.words(entry)
    words.chunks_by(word => is_exception_word(word)).map(part => part.join(" "))
  })
}

fn is_exception_word(word: Str) -> Bool {
  Name.read(markup.without_all_numbers(word)) is some(name) and entries.is_exception(name.key)
}
