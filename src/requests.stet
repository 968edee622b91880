// Reads her requests from the differences between the show that was saved and the folder as it is.
// Events play no part in that, so what she did while the watcher was off counts just the same.
import ./names { Label }
import ./notes
import ./order { Entry, Request }
import ./recognize
import ./show { File, Show, Track }

// Returns the show that she means, with its files under the names that they have now. `files` are
// sorted by name.
pub fn interpret(saved: Show, files: [File]) -> Show {
  found = files.filter(file => names.kind_of(file.name) is some(:track))
  track_count = max(found.size, saved.tracks.size)
  positions = recognize.pair(saved.tracks.map(track => track.file), found, track_count)

  var entries = List<Entry>(), tracks = List<Track>()
  for index, file in found {
    parts = names.parse(file.name, track_count)
    var track = Track { file, title: parts.title }
    var request: Request = if parts.label is some(label) { :insert(label) } else { :append }
    if positions[index] is some(position) {
      known = saved.tracks[position]
      request = request_for(known.file, position + 1, file.name, track_count)
      if known.file.is_known_as(file.name) { track.title = known.title }
    }

    entries.push(Entry { index, request })
    tracks.push(track)
  }

  found_notes = files.filter(file => names.kind_of(file.name) is some(:notes))
  strays = notes.attach(edit tracks, positions, saved, found_notes, track_count)
  Show { tracks: order.arrange(entries).map(entry => tracks[entry.index]), strays }
}

// What she asks for, if the track that was saved at `number` is now called `name`.
fn request_for(known: File, number: Int, name: Str, track_count: Size) -> Request {
  // The watcher's own renames are never requests, whether it has made them yet or not.
  claim if name == known.name or known.next == name { result == :stay(number) }

  if known.is_known_as(name) { return :stay(number) }

  // If she only changed the title, or typed over the whole name, she didn't ask for another place.
  label = names.parse(name, track_count).label else return :stay(number)
  if label == Label { number } or label == names.parse(known.name, track_count).label {
    return :stay(number)
  }

  :move(number, label)
}
