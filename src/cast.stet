// Who dances in a track and what they wear, as its notes say.
import ./costumes { Outfit }
import ./dancer_list { DancerList, Line, Role }
import ./lineup { Lineup }
import ./roster { Roster }

pub data Cast { lineup: Lineup = Lineup {}, outfit: Outfit = Outfit {} }

// Reads the text of each of a track's files of notes. They can have anything else in them too.
pub fn read(files: [Text], team: Roster?) -> Cast {
  var dancer_lines = List<Text>(), outfit = Outfit {}
  for notes in files { read_file(notes, team, edit dancer_lines, edit outfit) }
  Cast { lineup: lineup.of(dancer_lines, team), outfit }
}

// The roster, if there is one, helps to tell a line of names from a sentence.
fn read_file(notes: Str, team: Roster?, edit dancer_lines: List<Text>, edit outfit: Outfit) {
  var list = DancerList(), costume_above: Str? = none
  for written in notes.replace("\r\n", "\n").split_in(ascii_set("\r\n")) {
    line = Line(written)
    role = list.follow(line, team)
    if role is :start(names) { dancer_lines.push(names) }
    if role is :item { dancer_lines.push(line.text) }

    if line.is_costume() {
      outfit.add_line(written, is_plural: line.heading is :costumes)
    }

    if costume_above is some(above) and continues_costume(above, line, role) {
      outfit.is_unsure = true
    }

    costume_above = if line.is_costume() { written } else { none }
  }
}

// A line that starts a list of dancers, or gives another costume, is never more of the one above.
fn continues_costume(above: Str, line: Line, role: Role) -> Bool {
  if role is :start(_) or (line.is_costume() and line.value is not none) { return false }
  costumes.goes_on(above, line.written)
}
