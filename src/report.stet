// What the program prints.
import printf
import unicode
import ./cast { Cast, Name }
import ./names
import ./show { Rename, Show }

// What a track's notes say. `unread` has a message for each file that couldn't be read.
pub data TrackNotes { cast: Cast = Cast {}, unread: List<Text> = [] }

pub fn renames(made: [Rename]) -> Text {
  made.map(rename => line("Renamed {rename.from} -> {rename.to}")).join("")
}

pub fn running_order(show: Show, notes: [TrackNotes]) -> Text {
  require notes.size == show.tracks.size

  var rows: List<List<Text>> = [["#", "Track", "Costume", "Dancers"]]
  for position in 0..show.tracks.size { rows.push(row(show, position, notes[position].cast)) }
  table_text = unicode.format_table(rows, [])
  table_lines = table_text.lines()

  var sheet = "Running order\n{table_lines[0]}\n"
  for position, track_notes in notes {
    if position > 0 { sheet.add(flag(notes[position - 1].cast, track_notes.cast)) }
    sheet.add("{table_lines[position + 1]}\n")
    for message in track_notes.unread { sheet.add(line("  !! Not checked: {message}")) }
  }

  // Notes without a number may be about anything, so they aren't worth a warning.
  for stray in show.strays {
    if names.parse(stray.name, show.tracks.size).label is not none {
      sheet.add(line("Notes without a track: {stray.name}"))
    }
  }

  if not is_numbered(show) {
    sheet.add("The files haven't been renumbered to this order yet.\n")
  }

  sheet
}

fn row(show: Show, position: Size, performers: Cast) -> List<Text> {
  title = names.bare_title(show.tracks[position].title)
  dancers = if performers.is_everyone {
    "everyone"
  } else {
    listed(performers.dancers, "(none listed)")
  }

  [
    names.numbered(position, show.tracks.size, ""),
    if title.is_empty() { "(untitled)" } else { title },
    listed(performers.costumes, "?"),
    dancers,
  ]
}

// Returns the line that goes between two tracks, or nothing if nobody has to change.
fn flag(first: Cast, second: Cast) -> Text {
  change = cast.quick_change(first, second) else return ""
  dancers = listed(change.dancers, "everyone")
  costumes = "{listed(first.costumes, "?")} -> {listed(second.costumes, "?")}"
  line("  !! Quick change for {dancers}: {costumes}")
}

fn listed(items: [Name], if_empty: Str) -> Text {
  if items.is_empty() { if_empty } else { items.map(item => item.text).join(", ") }
}

fn is_numbered(show: Show) -> Bool {
  for position, track in show.tracks {
    stem = names.numbered(position, show.tracks.size, track.title)
    if names.stem(track.file.name) != stem { return false }
  }

  true
}

// Names can have anything in them, including what would garble a terminal.
fn line(text: Str) -> Text { "{printf.replace_control_chars(text)}\n" }
