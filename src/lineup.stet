// Who dances in a track, once its notes have been read against the roster.
import ./cast { Cast, QuickChange }
import ./entries { Name, is_named }
import ./roster { Roster }
import ./undecided

// One line of a list of dancers, with the names as she wrote them. `excepted` are those after a
// "but".
data Line { is_everyone: Bool = false, names: List<Name> = [], excepted: List<Name> = [] }

// The same line for the Dancers column. `taken_out` are the names that took someone out.
pub data Part { is_everyone: Bool, names: List<Name>, taken_out: List<Name> }

pub data Lineup {
  parts: List<Part>,
  is_in: List<Bool>,    // for each dancer on the roster
  unknown: List<Name>,  // These lead to no dancer, and are flagged as if each were one.
  not_on_roster: List<Name>,
  is_undecided: Bool,
}

pub fn Lineup.has(self, dancer: Size) -> Bool { @is_in.get(dancer) == true }

// If so, it includes any unknown name.
pub fn Lineup.is_everyone(self) -> Bool { @parts.any(part => part.is_everyone) }

spec fn Lineup.includes(self, unknown: Name) -> Bool {
  (any part in @parts { part.is_everyone }) or is_named(@unknown, unknown.key)
}

fn Lineup.is_whole_team(self) -> Bool { @is_everyone() and @is_in.all(is_in => is_in) }

pub fn of(team: Roster, performers: Cast) -> Lineup {
  if performers.is_nobody() { return of_lines(team, []) }
  of_lines(team, performers.lines.map(text => read_line(team, text)))
}

fn of_lines(team: Roster, lines: [Line]) -> Lineup {
  // A dancer is in the track exactly if some line has her, whatever another takes out.
  claim result.is_in.size == team.dancers.size
  claim every dancer in 0..team.dancers.size {
    result.has(dancer) == any line in lines { dancers_in(team, line).0.has(dancer) }
  }

  // No unknown name passes without one warning or the other, even after a "but".
  claim every name in team.unknown_among(lines.flat_map(line => line.names + line.excepted)) {
    result.not_on_roster.has(name) or result.is_undecided
  }

  var is_in = List.filled(team.dancers.size, false), parts = List<Part>()
  for line in lines {
    (dancers, taken_out) = dancers_in(team, line)
    for dancer in dancers { is_in[dancer] = true }
    parts.push(Part { is_everyone: line.is_everyone, names: line.names, taken_out })
  }

  doubtful = team.unknown_among(lines.flat_map(line => line.names + line.excepted))
  has_only_exceptions =
    not lines.is_empty() and lines.all(line => line.names.is_empty() and not line.is_everyone)
  Lineup {
    parts,
    is_in,
    unknown: team.unknown_among(lines.flat_map(line => line.names)),
    not_on_roster: doubtful.filter(name => not undecided.is_placeholder(name.text)),
    is_undecided: has_only_exceptions or doubtful.any(name => undecided.is_placeholder(name.text)),
  }
}

fn read_line(team: Roster, text: Str) -> Line {
  var line = Line {}, is_excepting = false
  for name in team.finder.names_in(text) {
    if entries.is_exception(name.key) {
      is_excepting = true
    } else if is_excepting {
      line.excepted.push(name)
    } else if team.means_everyone(name) {
      line.is_everyone = true
    } else {
      line.names.push(name)
    }
  }

  line
}

// Returns the line's dancers, and the names that took someone out.
fn dancers_in(team: Roster, line: Line) -> (Set<Size>, List<Name>) {
  // It has those who are named before the "but", and aren't surely meant after it.
  claim every dancer in 0..team.dancers.size {
    result.0.has(dancer)
      == ((line.is_everyone or team.meant_by(line.names).has(dancer))
        and every name in line.excepted { not team.surely_meant_by(name).has(dancer) })
  }

  named = if line.is_everyone { team.everyone() } else { team.meant_by(line.names) }
  var left_out = Set<Size>(), taken_out = List<Name>()
  for index, name in line.excepted {
    invariant every dancer in 0..team.dancers.size {
      left_out.has(dancer)
        == line.excepted[..index].any(done => team.surely_meant_by(done).has(dancer))
    }

    meant = team.surely_meant_by(name)
    if named.has_any(meant) { entries.add_new(edit taken_out, name) }
    left_out.add_all(meant)
  }

  (named.difference(left_out), taken_out)
}

// Returns those who are in both tracks. `dancers` are the roster's.
pub fn in_both(dancers: [Name], first: Lineup, second: Lineup) -> QuickChange? {
  claim every dancer, name in dancers {
    if first.has(dancer) and second.has(dancer) {
      result is some(change) and (change.is_everyone or change.dancers.has(name))
    }
  }

  // An unknown name is flagged like a dancer, and everyone includes it.
  claim every name in first.unknown + second.unknown {
    if first.includes(name) and second.includes(name) {
      result is some(change) and (change.is_everyone or is_named(change.dancers, name.key))
    }
  }

  // Nobody else is named, and it only says "everyone" if nobody is left out.
  claim if result is some(change) {
    every name in change.dancers {
      (first.includes(name)
          and second.includes(name)
          and (first.unknown + second.unknown).has(name))
        or any dancer, own in dancers { own == name and first.has(dancer) and second.has(dancer) }
    }
  }

  claim if result is some(change) and change.is_everyone {
    not first.is_in.has(false) and not second.is_in.has(false)
  }

  var names = List<Name>()
  for dancer, name in dancers {
    if first.has(dancer) and second.has(dancer) { names.push(name) }
  }

  if first.is_whole_team() and second.is_whole_team() {
    return QuickChange { dancers: [], is_everyone: true }
  }

  names += unknown_in_both(first, second)
  if names.is_empty() { none } else { QuickChange { dancers: names, is_everyone: false } }
}

// They're spelled and ordered as in the second track, unless that's everyone.
fn unknown_in_both(first: Lineup, second: Lineup) -> List<Name> {
  in_first = Set.of(first.unknown.map(name => name.key))
  if not second.is_everyone() {
    return second.unknown.filter(name => first.is_everyone() or in_first.has(name.key))
  }

  first.unknown + second.unknown.filter(name => first.is_everyone() and not in_first.has(name.key))
}
