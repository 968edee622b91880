// The team's dancers, their other names and their groups, as Roster.txt lists them.
import unicode
import ./entries { Name, is_named }
import ./markup

// For each name's key, the names that it leads straight to.
type Links = Map<Text, List<Name>>

// A dancer is known by her position in `dancers`, which has the name that starts her line.
pub type Roster {
  pub readonly dancers: List<Name> = [],
  holders: Map<Text, List<Size>> = Map(),  // the dancers who go by each name
  groups: Links = Map(),
  unshared_groups: Links = Map(),              // those whose name no dancer has
  known: Set<Text> = Set(),                    // the names that lead to a dancer
  split_names: Map<List<Text>, Name> = Map(),  // those that notes would split, by their parts' keys
  most_parts: Size = 1,
  // by each number, the groups' keys and parts that it starts
  numbered: Map<Text, Set<Text>> = Map(),
}

pub fn parse(text: Str) -> Roster {
  lines = text.split_in(ascii_set("\r\n"))
    .filter(written => not unicode.trim(written).starts_with("#"))
    .map(written => markup.without_remarks(written))

  // The groups' names come first, since they say which numbers are part of a name.
  var roster = Roster {}, members = List<(Text, Text)>()
  for line in lines.filter(line => line.has(':')) {
    (start, rest) = cut_group(line)
    members.push((roster.add_group(start) else continue, rest else ""))
  }

  for (key, list) in members { roster.groups[key].extend(roster.read_names(list)) }

  var positions = Map<Text, Size>(), own_names = List<Name>()
  for line in lines.filter(line => not line.has(':')) {
    (start, rest) = line.cut('=')
    name = roster.read_name(start) else continue
    if name.key.is_empty() { continue }  // A line of marks names nobody.
    dancer = positions.get_or_insert(name.key, roster.dancers.size)
    if dancer == roster.dancers.size { roster.dancers.push(name) }
    for own in [name] + roster.read_names(rest else "").filter(other => not other.key.is_empty()) {
      roster.holders.get_or_insert(own.key, []).push_unique(dancer)
      roster.note_parts(own)
      own_names.push(own)
    }
  }

  roster.link_groups(own_names)
  roster
}

// A group's name can have a time in it, as in "4:30 Class: Ava". But "Row 1:7, 8" is a group too.
fn cut_group(line: Str) -> (Str, Str?) {
  if markup.cut_heading(line) is (name, some(members)) { (name, members) } else { line.cut(':') }
}

// Returns the group's key. Its name keeps its numbers, even the one in "Tap - 2027 Class".
fn Roster.add_group(edit self, written: Str) -> Text? {
  whole = try named(written, _ => true)
  parts = split(whole.text).filter_map(part => named(part, _ => true))
  name = keyed_by(whole, parts)
  if name.key.is_empty() { return none }
  for part in parts + [name] {
    number = markup.leading_digits(part.key)
    if not number.is_empty() { @numbered.get_or_insert(number, Set()).add(part.key) }
  }

  if not @groups.has(name.key) { @groups[name.key] = [] }
  @note_parts(name)
  @note_parts(Name { text: "all {name.text}", key: "all {name.key}" })
  name.key
}

fn Roster.read_names(self, list: Str) -> List<Name> {
  list.split(',').filter_map(written => @read_name(written))
}

fn Roster.read_name(self, written: Str) -> Name? {
  name = try named(written, rest => @starts_with_group(rest))
  keyed_by(name, @parts_of(name.text))
}

// Reads the text as one name, whatever is in it, after any list's numbers.
fn named(written: Str, starts_name: fn(Str) -> Bool) -> Name? {
  Name.read(markup.without_list_numbers(written, starts_name))
}

// A name's key comes from what notes would make of it, so "Kick & Pom" is "Kick and Pom".
fn keyed_by(name: Name, parts: [Name]) -> Name {
  if parts.is_empty() { name } else { Name { ..name, key: parts.map(part => part.key).join(" ") } }
}

// Whether the number that the text starts with starts a group's name there.
fn Roster.starts_with_group(self, text: Str) -> Bool {
  number = markup.leading_digits(text)
  if not @numbered.has(number) { return false }
  parts = @parts_of(text)
  if parts.is_empty() { return false }
  (name, _) = @longest_name(parts)
  @groups.has(name.key) and markup.leading_digits(name.key) == number
}

fn Roster.note_parts(edit self, name: Name) {
  keys = @parts_of(name.text).map(part => part.key)
  if keys.size < 2 { return }
  @most_parts = max(@most_parts, keys.size)
  @split_names[keys] = name
}

// Splits a line of notes, but not within a name on the roster, such as "Ava St. Clair".
pub fn Roster.entries(self, line: Str) -> List<Name> {
  var found = List<Name>()
  for piece in line.split(',') {
    parts = @parts_of(markup.without_list_numbers(piece, rest => @starts_with_group(rest)))
    var at = 0
    while at < parts.size {
      (name, size) = @longest_name(parts[at..])
      found.push(name)
      at += size
    }
  }

  found
}

// Whether a line of notes has nothing but its names, "everyone", "but" and "except".
pub fn Roster.has_all_of(self, line: Str) -> Bool {
  @entries(line).all(name => {
    @has(@without_all(name).key) or entries.is_just_everyone(name.key) or is_exception(name)
  })
}

// Returns the name that those parts start with, and how many of them it has.
fn Roster.longest_name(self, parts: [Name]) -> (Name, Size) {
  for size in reverse 2..=min(@most_parts, parts.size) {
    if @split_names.get(parts[..size].map(part => part.key)) is some(name) { return (name, size) }
  }

  (parts[0], 1)
}

// A part only keeps a number at its start if a group's name has that part.
fn Roster.parts_of(self, line: Str) -> List<Name> {
  split(line).filter_map(part => named(part, rest => {
    @numbered.get(markup.leading_digits(rest)) is some(keys) and keys.has(entries.spelling(rest))
  }))
}

// Splits a line of notes as usual, but gives each "but" or "except" an entry of its own.
fn split(line: Str) -> List<Text> {
  entries.split_keeping_numbers(line).flat_map(entry => {
    words = unicode.words(entry)
    words
      .chunks_by(word => named(word, _ => false) is some(name) and is_exception(name))
      .map(part => part.join(" "))
  })
}

pub fn is_exception(entry: Name) -> Bool { entry.key is "but" | "except" }

// A group can use names from further down, so this waits until every line has been read.
fn Roster.link_groups(edit self, own_names: [Name]) {
  var groups_with = Links()
  for key in @groups.keys() {
    members = @groups[key].map(member => @without_all(member))
    for member in members {
      groups_with.get_or_insert(member.key, []).push(Name { text: key, key })
    }

    @groups[key] = members
    if not @holders.has(key) { @unshared_groups[key] = members }
  }

  @known = Set.of(reach(groups_with, own_names).map(name => name.key))
}

fn Roster.has(self, key: Str) -> Bool { @holders.has(key) or @groups.has(key) }

// "all Varsity" is Varsity, unless it's a name itself.
fn Roster.without_all(self, name: Name) -> Name {
  rest = name.key.strip_prefix("all ") else return name
  key = named(rest, numbered => @groups.has(numbered))?.key else return name
  if @has(name.key) or not @groups.has(key) { return name }
  Name { text: name.text.cut(' ').1 else name.text, key }
}

// A name on the roster never does, even "All Stars".
pub fn Roster.means_everyone(self, name: Name) -> Bool {
  entries.means_everyone(name.key) and not @has(@without_all(name).key)
}

pub fn Roster.everyone(self) -> Set<Size> {
  Set.of(List.filled_by(@dancers.size, dancer => dancer))
}

// Returns those names and the ones in the groups that they use, each once, in the order met.
fn Roster.expand(self, names: [Name]) -> List<Name> {
  reach(@groups, names.map(name => @without_all(name)))
}

// Returns those among them that lead to no dancer.
pub fn Roster.unknown_among(self, names: [Name]) -> List<Name> {
  @expand(names).filter(name => not @known.has(name.key))
}

// Returns the dancers that those names lead to.
pub fn Roster.meant_by(self, names: [Name]) -> Set<Size> {
  claim every dancer: Size {
    result.has(dancer) == any name in @expand(names) {
      @holders.get(name.key) is some(holders) and holders.has(dancer)
    }
  }

  var dancers = Set<Size>()
  for name in @expand(names) {
    if @holders.get(name.key) is some(holders) { dancers.extend(holders) }
  }

  dancers
}

// Returns the dancers that a name on the command line means, or none if it's unknown.
pub fn Roster.look_up(self, written: Str) -> Set<Size>? {
  plain = markup.without_remarks(written)
  name = try @read_name(plain)
  if @means_everyone(name) and @entries(plain).size == 1 { return @everyone() }
  dancers = @meant_by([name])
  if dancers.is_empty() { none } else { dancers }
}

// Like `meant_by`, but not by way of a shared name. That may mean someone else, and taking out the
// wrong dancer would lose her flags.
pub fn Roster.surely_meant_by(self, name: Name) -> Set<Size> {
  // It takes a name that's hers alone.
  claim every dancer: Size {
    result.has(dancer) == any met in reach(@unshared_groups, [@without_all(name)]) {
      @holders.get(met.key) is some(holders) and holders == [dancer] and not @groups.has(met.key)
    }
  }

  var dancers = Set<Size>()
  for met in reach(@unshared_groups, [@without_all(name)]) {
    if @holders.get(met.key) is some([only]) and not @groups.has(met.key) { dancers.add(only) }
  }

  dancers
}

// Whether the keys include those names', and all that any of them leads straight to.
spec fn is_closed(keys: Set<Text>, links: Links, starts: [Name]) -> Bool {
  (every start in starts { keys.has(start.key) }) and every key in keys {
    if links.get(key) is some(next) {
      every name in next { keys.has(name.key) }
    }
  }
}

// Follows the links depth first, and comes to each name once, even in a circle.
fn reach(links: Links, starts: [Name]) -> List<Name> {
  claim result.all_distinct(name => name.key)

  // It misses no name that those lead to, however far away.
  claim every start in starts { is_named(result, start.key) }
  claim every name in result {
    if links.get(name.key) is some(next) {
      every other in next { is_named(result, other.key) }
    }
  }

  // It has no other name.
  claim every keys: Set<Text> {
    if is_closed(keys, links, starts) {
      every name in result { keys.has(name.key) }
    }
  }

  var met = List<Name>(), seen = Set<Text>(), waiting = starts.reversed()
  while waiting.pop() is some(name) {
    invariant every key: Text { seen.has(key) == is_named(met, key) }
    invariant every start in starts { seen.has(start.key) or waiting.has(start) }
    invariant every done in met {
      if links.get(done.key) is some(next) {
        every other in next { seen.has(other.key) or waiting.has(other) }
      }
    }

    invariant every keys: Set<Text> {
      if is_closed(keys, links, starts) {
        (every done in met { keys.has(done.key) })
          and every other in waiting { keys.has(other.key) }
      }
    }

    if not seen.add(name.key) { continue }
    if links.get(name.key) is some(next) { waiting.extend(next.reversed()) }
    met.push(name)
  }

  met
}
