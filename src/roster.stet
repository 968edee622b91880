// The team's dancers, their other names and their groups, as Roster.txt lists them.
import unicode
import ./entries { Name, is_named }
import ./markup
import ./name_finder { NameFinder }

// For each name's key, the names that it leads straight to.
type Links = Map<Text, List<Name>>

// A dancer is known by her position in `dancers`, which has the name that starts her line.
pub type Roster {
  pub readonly dancers: List<Name> = [],
  holders: Map<Text, List<Size>> = Map(),  // the dancers who go by each name
  groups: Links = Map(),
  unshared_groups: Links = Map(),  // those whose name no dancer has
  known: Set<Text> = Set(),        // the names that lead to a dancer
  pub readonly finder: NameFinder = NameFinder(),
}

pub fn parse(text: Str) -> Roster {
  lines = text.split_in(ascii_set("\r\n"))
    .filter(written => not unicode.trim(written).starts_with("#"))
    .map(written => markup.without_remarks(written))

  // The groups' names come first, since they say which numbers are part of a name.
  var roster = Roster {}, members = List<(Text, Text)>()
  for line in lines.filter(line => line.has(':')) {
    (start, rest) = cut_group(line)
    members.push((roster.finder.add_group(start) else continue, rest else ""))
  }

  for (key, list) in members {
    roster.groups.get_or_insert(key, []).extend(roster.finder.read_names(list))
  }

  var positions = Map<Text, Size>(), own_names = List<Name>()
  for line in lines.filter(line => not line.has(':')) {
    (start, rest) = line.cut('=')
    name = roster.finder.read_name(start) else continue
    if name.key.is_empty() { continue }  // A line of marks names nobody.
    dancer = positions.get_or_insert(name.key, roster.dancers.size)
    if dancer == roster.dancers.size { roster.dancers.push(name) }
    others = roster.finder.read_names(rest else "").filter(other => not other.key.is_empty())
    for own in [name] + others {
      roster.holders.get_or_insert(own.key, []).push_unique(dancer)
      roster.finder.add_name(own)
      own_names.push(own)
    }
  }

  roster.link_groups(own_names)
  roster
}

// A group's name can have a time in it, as in "4:30 Class: Ava". But "Row 1:7, 8" is a group too.
fn cut_group(line: Str) -> (Str, Str?) {
  if markup.cut_heading(line) is (name, some(members)) { (name, members) } else { line.cut(':') }
}

// Whether a line of notes has nothing but its names, "everyone", "but" and "except".
pub fn Roster.has_all_of(self, line: Str) -> Bool {
  @finder.names_in(line).all(name => {
    @has(@without_all(name).key)
      or entries.is_just_everyone(name.key)
      or entries.is_exception(name.key)
  })
}

// A group can use names from further down, so this waits until every line has been read.
fn Roster.link_groups(edit self, own_names: [Name]) {
  var groups_with = Links()
  for key in @groups.keys() {
    members = @groups[key].map(member => @without_all(member))
    for member in members {
      groups_with.get_or_insert(member.key, []).push(Name { text: key, key })
    }

    @groups[key] = members
    if not @holders.has(key) { @unshared_groups[key] = members }
  }

  @known = Set.of(reach(groups_with, own_names).map(name => name.key))
}

fn Roster.has(self, key: Str) -> Bool { @holders.has(key) or @groups.has(key) }

// "all Varsity" is Varsity, unless it's a name itself.
fn Roster.without_all(self, name: Name) -> Name {
  rest = name.key.strip_prefix("all ") else return name
  key = @finder.group_in(rest) else return name
  if @has(name.key) { return name }
  Name { text: name.text.cut(' ').1 else name.text, key }
}

// A name on the roster never does, even "All Stars".
pub fn Roster.means_everyone(self, name: Name) -> Bool {
  entries.means_everyone(name.key) and not @has(@without_all(name).key)
}

pub fn Roster.everyone(self) -> Set<Size> {
  Set.of(List.filled_by(@dancers.size, dancer => dancer))
}

// Returns those names and the ones in the groups that they use, each once, in the order met.
fn Roster.expand(self, names: [Name]) -> List<Name> {
  reach(@groups, names.map(name => @without_all(name)))
}

// Returns those among them that lead to no dancer.
pub fn Roster.unknown_among(self, names: [Name]) -> List<Name> {
  @expand(names).filter(name => not @known.has(name.key))
}

// Returns the dancers that those names lead to.
pub fn Roster.meant_by(self, names: [Name]) -> Set<Size> {
  claim every dancer: Size {
    result.has(dancer) == any name in @expand(names) {
      @holders.get(name.key) is some(holders) and holders.has(dancer)
    }
  }

  var dancers = Set<Size>()
  for name in @expand(names) {
    if @holders.get(name.key) is some(holders) { dancers.extend(holders) }
  }

  dancers
}

// Returns the dancers that a name on the command line means, or none if it's unknown.
pub fn Roster.look_up(self, written: Str) -> Set<Size>? {
  plain = markup.without_remarks(written)
  name = try @finder.read_name(plain)
  if @means_everyone(name) and @finder.names_in(plain).size == 1 { return @everyone() }
  dancers = @meant_by([name])
  if dancers.is_empty() { none } else { dancers }
}

// Like `meant_by`, but not by way of a shared name. That may mean someone else, and taking out the
// wrong dancer would lose her flags.
pub fn Roster.surely_meant_by(self, name: Name) -> Set<Size> {
  // It takes a name that's hers alone.
  claim every dancer: Size {
    result.has(dancer) == any met in reach(@unshared_groups, [@without_all(name)]) {
      @holders.get(met.key) is some(holders) and holders == [dancer] and not @groups.has(met.key)
    }
  }

  var dancers = Set<Size>()
  for met in reach(@unshared_groups, [@without_all(name)]) {
    if @holders.get(met.key) is some([only]) and not @groups.has(met.key) { dancers.add(only) }
  }

  dancers
}

// Whether the keys include those names', and all that any of them leads straight to.
spec fn is_closed(keys: Set<Text>, links: Links, starts: [Name]) -> Bool {
  (every start in starts { keys.has(start.key) }) and every key in keys {
    if links.get(key) is some(next) {
      every name in next { keys.has(name.key) }
    }
  }
}

// Follows the links depth first, and comes to each name once, even in a circle.
fn reach(links: Links, starts: [Name]) -> List<Name> {
  claim result.all_distinct(name => name.key)

  // It misses no name that those lead to, however far away.
  claim every start in starts { is_named(result, start.key) }
  claim every name in result {
    if links.get(name.key) is some(next) {
      every other in next { is_named(result, other.key) }
    }
  }

  // It has no other name.
  claim every keys: Set<Text> {
    if is_closed(keys, links, starts) {
      every name in result { keys.has(name.key) }
    }
  }

  var met = List<Name>(), seen = Set<Text>(), waiting = starts.reversed()
  while waiting.pop() is some(name) {
    invariant every key: Text { seen.has(key) == is_named(met, key) }
    invariant every start in starts { seen.has(start.key) or waiting.has(start) }
    invariant every done in met {
      if links.get(done.key) is some(next) {
        every other in next { seen.has(other.key) or waiting.has(other) }
      }
    }

    invariant every keys: Set<Text> {
      if is_closed(keys, links, starts) {
        (every done in met { keys.has(done.key) })
          and every other in waiting { keys.has(other.key) }
      }
    }

    if not seen.add(name.key) { continue }
    if links.get(name.key) is some(next) { waiting.extend(next.reversed()) }
    met.push(name)
  }

  met
}
