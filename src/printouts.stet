// Reads what the page and the sheets need from the show's folder: the notes, the roster, and the
// files that are left out. It changes nothing, and leaves the wording to report.stet.
import io
import ./cast
import ./encoding
import ./folder
import ./names
import ./report { TrackNotes }
import ./roster { Roster }
import ./show { Show, Track }

pub type SheetsError = no_roster | unread_roster(io.Error) | unknown_name(Text)

pub SheetsError is Shown {
  fn text(self) -> LogLine {
    match self {
      :no_roster => "the folder has no Roster.txt"
      :unread_roster(reason) => "Roster.txt can't be read: {reason}"
      :unknown_name(name) => "{name} isn't on the roster"
    }
  }
}

pub fn running_order(opened: io.Folder, show: Show) -> Text {
  // These aren't read with the show, since one that's changing mustn't hold up a renumbering.
  listed = opened.list_names()
  others = listed.filter(name => {
    names.may_have_number(name)
      and names.kind_of(name) is none
      and opened.stat(name) is some(stat)
      and stat.kind is not :folder
  })

  var unread_roster: Text? = none
  team = read_roster(opened, listed) catch e {
    unread_roster = e.unquoted()
    none
  }

  notes = show.tracks.map(track => read_notes(opened, track, team))
  report.running_order(show, notes, others, team?.dancers else [], unread_roster)
}

// Returns what `print` shows of a folder that has just settled. It reads the show again, since the
// new names can put a track's notes in another order.
pub fn settled_page(opened: io.Folder) -> Text {
  claim if succeeds {
    last folder.preview returned show
      and last running_order(_, show) returned page
      and page == result
  }

  show = folder.preview(opened)
  if not report.is_numbered(show) { fail folder.Trouble.changed_meanwhile }
  running_order(opened, show)
}

// Returns the sheets of the dancers that the name means, or else of all of them.
pub fn sheets(opened: io.Folder, name: Text?) -> Text {
  claim never uses files except [files.read]

  found = read_roster(opened, opened.list_names()) catch e { fail SheetsError.unread_roster(e) }
  team = found else fail SheetsError.no_roster
  chosen = if name is some(typed) {
    team.look_up(typed) else fail SheetsError.unknown_name(typed)
  } else {
    team.everyone()
  }

  show = folder.preview(opened)
  report.sheets(
    show,
    show.tracks.map(track => read_notes(opened, track, found)),
    team.dancers,
    chosen,
  )
}

// Returns none if none of those names is a roster's. Part of a roster would give wrong answers, so
// it fails if any can't be read.
fn read_roster(opened: io.Folder, listed: [Text]) -> Roster? {
  parts = listed.filter(name => names.is_roster(name))
  if parts.is_empty() { return none }
  roster.parse(parts.map(name => encoding.decode(opened.read(name))).join("\n"))
}

// One file that can't be read shouldn't cost her the running order, so that's part of the result.
fn read_notes(opened: io.Folder, track: Track, team: Roster?) -> TrackNotes {
  var texts = List<Text>(), unread = List<Text>()
  for file in track.notes {
    if not names.is_plain_text(file.name) { continue }
    bytes = opened.read(file.name) catch e {
      unread.push(e.unquoted())
      continue
    }

    texts.push(encoding.decode(bytes))
  }

  TrackNotes { has_files: not track.notes.is_empty(), cast: cast.read(texts, team), unread }
}
