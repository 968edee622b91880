// Who dances in a track, by its list of dancers and the roster if there is one.
import ./entries { Name, is_named }
import ./roster { Roster }
import ./undecided

// One line of a list of dancers, with the names as she wrote them. `excepted` are those after a
// "but".
data Line { is_everyone: Bool = false, names: List<Name> = [], excepted: List<Name> = [] }

// The same line for the Dancers column. `taken_out` are the names that took someone out.
pub data Part { is_everyone: Bool, names: List<Name>, taken_out: List<Name> }

// `by_name` are those who are only known by their names, and each is flagged as a dancer. Without a
// roster that's all who are named. With one, it's the names that lead to nobody on it.
pub data Lineup {
  parts: List<Part> = [],
  is_in: List<Bool> = [],  // for each dancer on the roster
  by_name: List<Name> = [],
  not_on_roster: List<Name> = [],
  is_nobody: Bool = false,     // The only entry is "none".
  is_undecided: Bool = false,  // The list doesn't say who dances, or not all of them.
}

pub fn Lineup.has(self, dancer: Size) -> Bool { @is_in.get(dancer) == true }

pub fn Lineup.is_everyone(self) -> Bool { @parts.any(part => part.is_everyone) }

pub fn Lineup.is_whole_team(self) -> Bool { @is_everyone() and @is_in.all(is_in => is_in) }

// Whether it has someone who's only known by her name. Everyone includes any such name.
pub spec fn Lineup.includes(self, key: Text) -> Bool {
  (any part in @parts { part.is_everyone }) or is_named(@by_name, key)
}

// An empty roster counts as none.
pub spec fn Lineup.has_no_roster(self) -> Bool { @is_in.is_empty() }

// What a list says by its entries alone, whatever a roster makes of them.
data PlainList { names: List<Name> = [], is_everyone: Bool = false, has_placeholder: Bool = false }

spec fn dances(list: PlainList, key: Text) -> Bool {
  list.is_everyone or (is_named(list.names, key) and not (list.names.size == 1 and key == "none"))
}

// `lines` are those of the track's list of dancers.
pub fn of(lines: [Text], team: Roster?) -> Lineup {
  spec listed = read_plainly(lines)

  // Without a roster it has exactly those who are listed, each as the list spells her name.
  claim if team is none {
    result.has_no_roster()
      and (every key: Text { result.includes(key) == dances(listed, key) })
      and every name in result.by_name { listed.names.has(name) }
  }

  // A list with no dancer, or an undecided one, never passes for a break.
  claim if listed.has_placeholder or (listed.names.is_empty() and not listed.is_everyone) {
    result.is_undecided
  }

  list = read_plainly(lines)
  is_undecided = list.has_placeholder or (list.names.is_empty() and not list.is_everyone)
  if not list.is_everyone and list.names is [only] and only.key == "none" {
    is_in = List.filled(team?.dancers.size else 0, false)
    return Lineup { is_in, is_nobody: true, is_undecided }
  }

  if team is some(known) {
    found = of_lines(known, lines.map(text => read_line(known, text)))
    return Lineup { ..found, is_undecided: is_undecided or found.is_undecided }
  }

  whole = Part { is_everyone: list.is_everyone, names: list.names, taken_out: [] }
  Lineup { parts: [whole], by_name: list.names, is_undecided }
}

fn read_plainly(lines: [Text]) -> PlainList {
  var list = PlainList {}
  for line in lines {
    for name in take entries.plain_names(line) {
      if undecided.is_placeholder(name.text) { list.has_placeholder = true }
      if entries.means_everyone(name.key) {
        list.is_everyone = true
      } else {
        entries.add_new(edit list.names, name)
      }
    }
  }

  list
}

fn of_lines(team: Roster, lines: [Line]) -> Lineup {
  // A dancer is in the track exactly if some line has her, whatever another takes out.
  claim result.is_in.size == team.dancers.size
  claim every dancer in 0..team.dancers.size {
    result.has(dancer) == any line in lines { dancers_in(team, line).0.has(dancer) }
  }

  // No unknown name passes without one warning or the other, even after a "but".
  claim every name in team.unknown_among(lines.flat_map(line => line.names + line.excepted)) {
    result.not_on_roster.has(name) or result.is_undecided
  }

  var is_in = List.filled(team.dancers.size, false), parts = List<Part>()
  for line in lines {
    (dancers, taken_out) = dancers_in(team, line)
    for dancer in dancers { is_in[dancer] = true }
    parts.push(Part { is_everyone: line.is_everyone, names: line.names, taken_out })
  }

  doubtful = team.unknown_among(lines.flat_map(line => line.names + line.excepted))
  has_only_exceptions =
    not lines.is_empty() and lines.all(line => line.names.is_empty() and not line.is_everyone)
  Lineup {
    parts,
    is_in,
    by_name: team.unknown_among(lines.flat_map(line => line.names)),
    not_on_roster: doubtful.filter(name => not undecided.is_placeholder(name.text)),
    is_undecided: has_only_exceptions or doubtful.any(name => undecided.is_placeholder(name.text)),
  }
}

fn read_line(team: Roster, text: Str) -> Line {
  var line = Line {}, is_excepting = false
  for name in team.finder.names_in(text) {
    if entries.is_exception(name.key) {
      is_excepting = true
    } else if is_excepting {
      line.excepted.push(name)
    } else if team.means_everyone(name) {
      line.is_everyone = true
    } else {
      line.names.push(name)
    }
  }

  line
}

// Returns the line's dancers, and the names that took someone out.
fn dancers_in(team: Roster, line: Line) -> (Set<Size>, List<Name>) {
  // It has those who are named before the "but", and aren't surely meant after it.
  claim every dancer in 0..team.dancers.size {
    result.0.has(dancer)
      == ((line.is_everyone or team.meant_by(line.names).has(dancer))
        and every name in line.excepted { not team.surely_meant_by(name).has(dancer) })
  }

  named = if line.is_everyone { team.everyone() } else { team.meant_by(line.names) }
  var left_out = Set<Size>(), taken_out = List<Name>()
  for index, name in line.excepted {
    invariant every dancer in 0..team.dancers.size {
      left_out.has(dancer)
        == line.excepted[..index].any(done => team.surely_meant_by(done).has(dancer))
    }

    meant = team.surely_meant_by(name)
    if named.has_any(meant) { entries.add_new(edit taken_out, name) }
    left_out.add_all(meant)
  }

  (named.difference(left_out), taken_out)
}
