// Who dances in a track and what they wear, as its notes say, and who has to change in a hurry.
import ./costumes { Outfit }
import ./dancer_list { DancerList, Line, Role }
import ./entries { Name, is_named }
import ./roster { Roster }
import ./undecided

pub data Cast {
  dancers: List<Name> = [],
  lines: List<Text> = [],  // the list of dancers as it's written, to be read against a roster
  is_everyone: Bool = false,
  has_undecided_dancer: Bool = false,
  outfit: Outfit = Outfit {},
}

// Whether the only entry among the dancers is "none".
pub fn Cast.is_nobody(self) -> Bool {
  not @is_everyone and @dancers is [only] and only.key == "none"
}

// Whether it says who dances, even if that's nobody.
pub fn Cast.has_known_dancers(self) -> Bool {
  (@is_everyone or not @dancers.is_empty()) and not @has_undecided_dancer
}

// Adds what these notes say. They can have anything else in them too. The roster, if there is one,
// helps to tell a line of names from a sentence.
pub fn Cast.add_notes(edit self, notes: Str, team: Roster?) {
  var list = DancerList(), costume_above: Str? = none
  for written in notes.replace("\r\n", "\n").split_in(ascii_set("\r\n")) {
    line = Line(written)
    role = list.follow(line, team)
    if role is :start(names) { @add_dancers(names) }
    if role is :item { @add_dancers(line.text) }

    if line.is_costume() {
      @outfit.add_line(written, is_plural: line.heading is :costumes)
    }

    if costume_above is some(above) and continues_costume(above, line, role) {
      @outfit.is_unsure = true
    }

    costume_above = if line.is_costume() { written } else { none }
  }
}

// A line that starts a list of dancers, or gives another costume, is never more of the one above.
fn continues_costume(above: Str, line: Line, role: Role) -> Bool {
  if role is :start(_) or (line.is_costume() and line.value is not none) { return false }
  costumes.goes_on(above, line.written)
}

fn Cast.add_dancers(edit self, list: Str) {
  @lines.push(list)
  for dancer in entries.plain_names(list) {
    if undecided.is_placeholder(dancer.text) { @has_undecided_dancer = true }
    if entries.means_everyone(dancer.key) {
      @is_everyone = true
    } else {
      entries.add_new(edit @dancers, dancer)
    }
  }
}

// The dancers who have to change between two tracks that play one after the other.
pub data QuickChange { dancers: List<Name>, is_everyone: Bool }

spec fn dances(cast: Cast, key: Text) -> Bool {
  cast.is_everyone
    or (is_named(cast.dancers, key) and not (cast.dancers.size == 1 and key == "none"))
}

pub spec fn may_have_to_change(first: Cast, second: Cast, key: Text) -> Bool {
  dances(first, key)
    and dances(second, key)
    and not costumes.keeps_costume(first.outfit, second.outfit)
}

pub fn quick_change(first: Cast, second: Cast) -> QuickChange? {
  // Exactly those dancers are flagged, each as one of the two tracks spells the name.
  claim every key: Text {
    is_flagged = result is some(change) and (change.is_everyone or is_named(change.dancers, key))
    is_flagged == may_have_to_change(first, second, key)
  }

  claim if result is some(change) {
    every dancer in change.dancers { first.dancers.has(dancer) or second.dancers.has(dancer) }
  }

  if first.is_nobody() or second.is_nobody() { return none }
  if costumes.has_same_costume(first.outfit, second.outfit) { return none }
  if first.is_everyone and second.is_everyone {
    return QuickChange { dancers: [], is_everyone: true }
  }

  dancers = if second.is_everyone {
    copy first.dancers
  } else {
    second.dancers.filter(dancer => {
      first.is_everyone or first.dancers.any(other => other.key == dancer.key)
    })
  }

  if dancers.is_empty() { none } else { QuickChange { dancers, is_everyone: false } }
}
