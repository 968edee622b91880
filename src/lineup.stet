// Who dances in a track, once its notes have been read against the roster.
import ./cast { Cast, Name, QuickChange }
import ./roster { Roster }

// One line of a list of dancers, with the names as she wrote them.
pub data Line { is_everyone: Bool = false, names: List<Name> = [] }

pub data Lineup {
  lines: List<Line>,
  is_in: List<Bool>,    // for each dancer on the roster
  unknown: List<Name>,  // These lead to no dancer, and are flagged as if each were one.
  not_on_roster: List<Name>,
  is_undecided: Bool,
}

pub fn Lineup.has(self, dancer: Size) -> Bool { @is_in.get(dancer) == true }

// If so, it includes any unknown name.
pub fn Lineup.is_everyone(self) -> Bool { @lines.any(line => line.is_everyone) }

pub fn of(team: Roster, performers: Cast) -> Lineup {
  lines = if performers.is_nobody() {
    List<Line>()
  } else {
    performers.lines.map(text => read_line(team, text))
  }

  var is_in = List.filled(team.dancers.size, false)
  for line in lines {
    for dancer in dancers_in(team, line) { is_in[dancer] = true }
  }

  unknown = team.unknown_among(lines.flat_map(line => line.names))
  Lineup {
    lines,
    is_in,
    not_on_roster: unknown.filter(name => not cast.is_placeholder(name.text)),
    is_undecided: unknown.any(name => cast.is_placeholder(name.text)),
    unknown,
  }
}

fn read_line(team: Roster, text: Str) -> Line {
  var line = Line {}
  for name in cast.entries(text) {
    if team.means_everyone(name) { line.is_everyone = true } else { line.names.push(name) }
  }

  line
}

fn dancers_in(team: Roster, line: Line) -> Set<Size> {
  if line.is_everyone { team.everyone() } else { team.meant_by(line.names) }
}

// Returns those who are in both tracks. `dancers` are the roster's.
pub fn in_both(dancers: [Name], first: Lineup, second: Lineup) -> QuickChange? {
  var names = List<Name>()
  for dancer, name in dancers {
    if first.has(dancer) and second.has(dancer) { names.push(name) }
  }

  if first.is_everyone() and second.is_everyone() {
    return QuickChange { dancers: [], is_everyone: true }
  }

  names += unknown_in_both(first, second)
  if names.is_empty() { none } else { QuickChange { dancers: names, is_everyone: false } }
}

// They're spelled and ordered as in the second track, unless that's everyone.
fn unknown_in_both(first: Lineup, second: Lineup) -> List<Name> {
  if second.is_everyone() { return copy first.unknown }
  if first.is_everyone() { return copy second.unknown }
  in_first = Set.of(first.unknown.map(name => name.key))
  second.unknown.filter(name => in_first.has(name.key))
}
