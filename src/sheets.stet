// A sheet for each dancer, with her tracks and her changes.
part of report

// `team` are the roster's dancers, and `chosen` the positions of those who get a sheet.
pub fn sheets(show: Show, notes: [TrackNotes], team: [Name], chosen: Set<Size>) -> Text {
  require notes.size == show.tracks.size

  printed = chosen.keys().sorted().map(dancer => sheet(show, notes, team[dancer], dancer))
  var in_doubt = List<Text>()
  for position, track_notes in notes {
    if track_notes.has_warning() { in_doubt.push(names.numbered(position, notes.size, "")) }
  }

  ending = if in_doubt.is_empty() { "" } else { "\nMay be incomplete: see {in_doubt.join(", ")}\n" }
  left_over = left_over_lines(show)
  printed.join("\n") + ending + if left_over.is_empty() { "" } else { "\n{left_over}" }
}

fn TrackNotes.has_warning(self) -> Bool {
  not @unread.is_empty() or @has_unknown_dancers() or not roster_warning(self).is_empty()
}

fn TrackNotes.has(self, dancer: Size) -> Bool { @cast.lineup.has(dancer) }

// One of a dancer's tracks, and whether she has to change just before it.
data Turn { position: Size, is_quick_change: Bool }

fn turns_of(dancer: Size, notes: [TrackNotes]) -> List<Turn> {
  // She has a turn in each track that she's in, and no other.
  claim every position, track_notes in notes {
    track_notes.has(dancer) == any turn in result { turn.position == position }
  }

  claim every turn in result {
    turn.position < notes.size
      and turn.is_quick_change
        == (turn.position > 0
          and changes.has_to_change(
            dancer,
            notes[turn.position - 1].cast,
            notes[turn.position].cast,
          ))
  }

  var turns = List<Turn>()
  for position, track_notes in notes {
    if not track_notes.has(dancer) { continue }
    is_quick_change = position > 0
      and notes[position - 1].has(dancer)
      and not costumes.has_same_costume(notes[position - 1].cast.outfit, track_notes.cast.outfit)
    turns.push(Turn { position, is_quick_change })
  }

  turns
}

fn sheet(show: Show, notes: [TrackNotes], name: Name, dancer: Size) -> Text {
  turns = turns_of(dancer, notes)
  var text = line(name.text)
  for turn in turns {
    worn = costume(notes[turn.position].cast)
    if turn.is_quick_change {
      text.add("  !! Quick change: {costume(notes[turn.position - 1].cast)} -> {worn}\n")
    }

    number = names.numbered(turn.position, notes.size, "")
    text.add(line("{number}  {title(show.tracks[turn.position])} ({worn})"))
  }

  if turns.is_empty() { text.add("(no tracks)\n") }
  text
}
