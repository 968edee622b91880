// What the program prints.
part sheets

import printf
import unicode
import ./cast { Cast }
import ./changes
import ./costumes
import ./entries { Name }
import ./lineup { Lineup }
import ./names
import ./show { Rename, Show, Track }

// What a track's notes say. `unread` has a message for each file that couldn't be read.
pub data TrackNotes { has_files: Bool, cast: Cast = Cast {}, unread: List<Text> = [] }

fn TrackNotes.has_unknown_dancers(self) -> Bool {
  @has_files and @unread.is_empty() and @cast.lineup.is_undecided
}

// How every page starts, whatever its tracks are.
pub const page_start = "Running order\n#   "

const flag_start = "  !! Quick change for "
const roster_warning_start = "  !! Not on the roster: "

pub fn renames(made: [Rename]) -> Text {
  made.map(rename => line("Renamed {rename.from} -> {rename.to}")).join("")
}

// `others` are the names of the folder's files that have no track's or notes' extension, in order.
// `team` are the roster's dancers, and `unread_roster` says why that couldn't be read.
pub fn running_order(
  show: Show,
  notes: [TrackNotes],
  others: [Text],
  team: [Name],
  unread_roster: Text?,
) -> Text {
  require notes.size == show.tracks.size

  // Each flag is printed between the lines of its two tracks, with nothing else in between.
  claim every position in 1..notes.size {
    appears_in(result, changeover(position, table_rows(show, notes), notes, team))
  }

  // Each of the others that has a number is named, unless it's a track in the show.
  claim every name in others {
    if is_left_out(show, name) { appears_in(result, left_out_line(name)) }
  }

  rows = table_rows(show, notes)
  var body = heading(rows[0], notes.size)
  for position, track_notes in notes {
    invariant position == 0 or body.ends_with(track_lines(position - 1, rows, notes))
    invariant every done in 1..position { appears_in(body, changeover(done, rows, notes, team)) }

    if position > 0 {
      body.add(flag(notes[position - 1].cast, track_notes.cast, team))
    }

    body.add(track_lines(position, rows, notes))

    prove if position > 0 { appears_in(body, changeover(position, rows, notes, team)) } by {
      ending_appears(body, changeover(position, rows, notes, team))
    }
  }

  ending = footnotes(show, others, unread_roster)
  page = body + ending
  prove every name in others {
    if is_left_out(show, name) { appears_in(page, left_out_line(name)) }
  } by {
    still_appears(ending, left_out_line(name), page, body.size)
  }

  page
}

// `page_start` has room below its "#" for the narrowest numbers.
fn heading(columns: Str, track_count: Size) -> Text {
  "{page_start}{" ".repeat(names.width(track_count) - names.min_width)}{columns}\n"
}

// What the page has to say about the track at that position and the one before it.
spec fn changeover(position: Size, rows: [Text], notes: [TrackNotes], team: [Name]) -> [u8] {
  require 1 <= position < notes.size

  track_lines(position - 1, rows, notes).bytes
    + flag(notes[position - 1].cast, notes[position].cast, team).bytes
    + track_lines(position, rows, notes).bytes
}

spec fn appears_in(text: [u8], part: [u8]) -> Bool {
  opaque
  any at in 0..=text.size { appears_at(text, part, at) }
}

proof fn ending_appears(text: [u8], part: [u8]) {
  require text.ends_with(part)
  claim appears_in(text, part)

  prove appears_at(text, part, text.size - part.size)
}

proof fn still_appears(text: [u8], part: [u8], longer: [u8], start: Int) {
  require appears_in(text, part), appears_at(longer, text, start)
  claim appears_in(longer, part)

  prove every at in 0..=text.size {
    if appears_at(text, part, at) { appears_at(longer, part, start + at) }
  }
}

// Returns the headings and then a row for each track, without their numbers.
fn table_rows(show: Show, notes: [TrackNotes]) -> List<Text> {
  var rows: List<List<Text>> = [["Track", "Costume", "Dancers"]]
  for position, track in show.tracks { rows.push(row(track, notes[position])) }
  unicode.format_table(rows, []).lines().map(text => "{text}")
}

// Returns a track's row, and a warning for each file of its notes that couldn't be read, or else
// one if they leave its dancers unknown. Last come any names that the roster doesn't know.
fn track_lines(position: Size, rows: [Text], notes: [TrackNotes]) -> Text {
  claim result.starts_with((position + 1).zero_pad(names.width(notes.size)).bytes + "  ")
  claim result.ends_with("\n")

  // Notes that were read get a warning if they leave the dancers undecided.
  claim if notes[position].has_files
      and notes[position].unread.is_empty()
      and notes[position].cast.lineup.is_undecided {
    result.ends_with(
      "\n  !! Not checked: dancers unknown\n".bytes + roster_warning(notes[position]).bytes
    )
  }

  claim result.ends_with(roster_warning(notes[position]))

  var text = "{names.numbered(position, notes.size, "")}  {rows[position + 1]}\n"
  track_notes = notes[position]
  for message in track_notes.unread { text.add(line("  !! Not checked: {message}")) }
  if track_notes.has_unknown_dancers() { text.add("  !! Not checked: dancers unknown\n") }
  text + roster_warning(track_notes)
}

fn roster_warning(notes: TrackNotes) -> Text {
  claim every name in notes.cast.lineup.not_on_roster {
    result.starts_with("  !! Not on the roster: ")
      and appears_in(result, printf.replace_control_chars(name.text))
  }

  unknown = notes.cast.lineup.not_on_roster
  if unknown.is_empty() { return "" }
  list = listed(unknown)
  text = "{roster_warning_start}{list}\n"
  prove every name in unknown { appears_in(text, printf.replace_control_chars(name.text)) } by {
    still_appears(list, printf.replace_control_chars(name.text), text, roster_warning_start.size)
  }

  text
}

spec fn is_left_out(show: Show, name: Text) -> Bool {
  names.has_number(name, names.Numbering(show.tracks.size))
    and every track in show.tracks { track.file.name != name }
}

fn left_out_line(name: Str) -> Text { line("Not in the running order: {name}") }

fn footnotes(show: Show, others: [Text], unread_roster: Text?) -> Text {
  claim every name in others {
    if is_left_out(show, name) { appears_in(result, left_out_line(name)) }
  }

  var text = ""
  if unread_roster is some(reason) { text.add(line("The roster can't be read: {reason}")) }
  text.add(left_over_lines(show))

  track_names = Set.of(show.tracks.map(track => track.file.name))
  left_out =
    others.filter(name => names.has_number(name, show.numbering()) and not track_names.has(name))
  spec start = text.size
  lines = left_out_lines(left_out)
  text.add(lines)
  if not is_numbered(show) {
    text.add("The files haven't been renumbered to this order yet.\n")
  }

  prove every name in left_out { appears_in(text, left_out_line(name)) } by {
    still_appears(lines, left_out_line(name), text, start)
  }

  text
}

// Notes that never had a number may be about anything, so they aren't worth a warning.
fn left_over_lines(show: Show) -> Text {
  numbering = show.numbering_of_strays()
  show.strays
    .map(stray => stray.name)
    .filter(name => names.label_of(names.before_set_aside(name), numbering) is not none)
    .sorted()  // Setting notes aside changes their place.
    .map(name => line("Notes without a track: {name}"))
    .join("")
}

fn left_out_lines(left_out: [Text]) -> Text {
  claim every name in left_out { appears_in(result, left_out_line(name)) }

  var text = ""
  for name in left_out {
    text.add(left_out_line(name))

    proof ending_appears(text, left_out_line(name))
  }

  text
}

fn row(track: Track, notes: TrackNotes) -> List<Text> {
  [title(track), costume(notes.cast), dancers_column(notes.cast.lineup)]
}

fn title(track: Track) -> Text {
  bare = names.bare_title(track.title)
  if bare.is_empty() { "(untitled)" } else { bare }
}

// A name is given once, unless it's needed again to show what someone was taken out of.
fn dancers_column(found: Lineup) -> Text {
  if found.is_nobody { return "none" }
  if found.parts.any(part => part.is_everyone and part.taken_out.is_empty()) { return "everyone" }
  var column = "", given = Set<Str>()
  for part in found.parts {
    if part.taken_out.is_empty() {
      for name in part.names {
        if given.add(name.key) { column.add(", {name.text}") }
      }
    } else {
      var own = List<Name>()
      for name in part.names { entries.add_new(edit own, name) }
      whole = if part.is_everyone { "everyone" } else { listed(own) }
      column.add(", {whole} (not {listed(part.taken_out)})")
    }
  }

  printf.replace_control_chars(column.strip_prefix(", ") else "(none listed)")
}

// Returns the line that goes between two tracks, or nothing if nobody has to change.
fn flag(first: Cast, second: Cast, team: [Name]) -> Text {
  // Without a roster, it names each dancer who may have to change, or else says "everyone".
  claim every key: Text {
    if first.lineup.has_no_roster()
        and second.lineup.has_no_roster()
        and changes.has_to_change_by_name(key, first, second) {
      result.starts_with("  !! Quick change for everyone:")
        or (result.starts_with("  !! Quick change for ")
          and any dancer in first.lineup.by_name + second.lineup.by_name {
            dancer.key == key and appears_in(result, printf.replace_control_chars(dancer.text))
          })
    }
  }

  // With one, it gives the name that starts her line.
  claim every dancer, name in team {
    if changes.has_to_change(dancer, first, second) {
      result.starts_with("  !! Quick change for everyone:")
        or (result.starts_with("  !! Quick change for ")
          and appears_in(result, printf.replace_control_chars(name.text)))
    }
  }

  change = changes.quick_change(first, second, team) else return ""
  dancers = if change.is_everyone { "everyone" } else { listed(change.dancers) }
  text = "{flag_start}{dancers}: {costume(first)} -> {costume(second)}\n"
  prove every dancer in change.dancers {
    change.is_everyone or appears_in(text, printf.replace_control_chars(dancer.text))
  } by {
    if not change.is_everyone {
      still_appears(dancers, printf.replace_control_chars(dancer.text), text, flag_start.size)
    }
  }

  text
}

fn costume(performers: Cast) -> Text {
  worn = performers.outfit.costumes
  if worn.is_empty() {
    "?"
  } else {
    printf.replace_control_chars(worn.map(one => one.text).join(", "))
  }
}

fn listed(items: [Name]) -> Text {
  claim every item in items { appears_in(result, printf.replace_control_chars(item.text)) }

  var text = ""
  for index, item in items {
    spec earlier = text
    if index > 0 { text.add(", ") }
    text.add(printf.replace_control_chars(item.text))

    proof ending_appears(text, printf.replace_control_chars(item.text))
    prove every done in items[..index] {
      appears_in(text, printf.replace_control_chars(done.text))
    } by {
      still_appears(earlier, printf.replace_control_chars(done.text), text, 0)
    }
  }

  text
}

pub fn is_numbered(show: Show) -> Bool {
  for position, track in show.tracks {
    stem = names.numbered(position, show.tracks.size, track.title)
    if track.file.name != names.with_stem(track.file.full_name(), stem) { return false }
  }

  true
}

// Names can have anything in them, including what would garble a terminal.
fn line(text: Str) -> Text { "{printf.replace_control_chars(text)}\n" }
