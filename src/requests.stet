// Reads her requests from the differences between the show that was saved and the folder as it is.
// Events play no part in that, so what she did while the watcher was off counts just the same.
part recovery, request_rules

import ./names { Label, Numbering }
import ./notes
import ./order { Entry, Request }
import ./recognize
import ./renumber
import ./show { File, Show, Track }

// Returns the show that she means, with its files under the names that they have now. New tracks
// that tie keep the order of `files`.
pub fn interpret(saved: Show, files: [File]) -> Show {
  spec heard = of_kind(files, :track)
  spec written = of_kind(files, :notes)
  spec numbers = Numbering(max(heard.size, saved.tracks.size))

  // Each track in the folder is in the show once.
  claim is_permutation(result.tracks.map(track => track.file), heard)

  // No track plays after one that she asked to have after it.
  claim if heard.all_distinct(file => file.name) {
    meets(result.tracks, heard, read_requests(saved, heard, numbers).1)
  }

  // Two tracks that she didn't touch keep their order, whatever she has done to the others.
  claim if heard.all_distinct(file => file.name) {
    keeps_untouched_order(saved, heard, result.tracks)
  }

  // A track that she gave a new number is on the right side of each one that she didn't touch.
  claim if heard.all_distinct(file => file.name) {
    makes_moves(saved, heard, result.tracks, numbers)
  }

  // A track that she didn't touch keeps its title, even while it's parked under another name.
  claim if heard.all_distinct(file => file.name) {
    every track in result.tracks {
      every position, known in saved.tracks {
        if heard.find(track.file) is some(index) and is_untouched(saved, position, heard, index) {
          track.title == known.title
        }
      }
    }
  }

  // No rename removes a title, and one to a number alone leaves it just as it was.
  claim if heard.all_distinct(file => file.name) {
    every track in result.tracks {
      heard.find(track.file) is some(index)
        and keeps_title(saved, heard, index, track.title, numbers)
    }
  }

  // Notes that she hasn't touched stay with their track, wherever it goes, unless it's a new cut
  // that has brought its own. No other track gets them.
  claim if heard.all_distinct(file => file.name) and written.all_distinct(file => file.name) {
    every track in result.tracks {
      heard.find(track.file) is some(index)
        and notes.has_own_notes(
          track,
          index,
          read_requests(saved, heard, numbers).0,
          saved,
          written,
        )
    }
  }

  // Each file of notes is in the show once.
  claim result.tracks.sum(track => track.notes.size) + result.strays.size == written.size
  claim every file in written {
    (any track in result.tracks { track.notes.has(file) })
      or any stray in result.strays { stray.name == file.name }
  }

  found = of_kind(files, :track)
  numbering = saved.numbering_with(found)
  (positions, requests) = read_requests(saved, found, numbering)
  var tracks = List.filled_by(found.size, index => {
    Track { file: found[index], title: title_of(saved, positions[index], found[index], numbering) }
  })

  prove every index, track in tracks {
    every position, known in saved.tracks {
      if is_untouched(saved, position, found, index) { track.title == known.title }
    }
  }

  strays = notes.attach(edit tracks, positions, saved, of_kind(files, :notes), numbering)
  ordered = in_order(tracks, requests)
  prove tracks.map(track => track.file) == found
  prove if found.all_distinct(file => file.name) {
    keeps_untouched_order(saved, found, ordered) and makes_moves(saved, found, ordered, numbering)
  } by {
    requests_give_order(saved, found, requests, ordered, numbering)
  }

  prove every track in ordered { tracks.has(track) }
  prove every owner, track in tracks {
    if found.all_distinct(file => file.name) { found.find(track.file) == owner }
  }

  Show { tracks: ordered, strays, most_tracks: saved.most_tracks_with(found) }
}

// Returns where each track was saved, or none if it's new, and what she asks for with it.
fn read_requests(saved: Show, found: [File], numbering: Numbering) -> (List<Size?>, List<Request>) {
  claim result.0 == recognize.pair(saved.tracks.map(track => track.file), found, numbering)
  claim notes.has_no_repeats(result.0)
  claim result.0.size == found.size and result.1.size == found.size
  claim every index, request in result.1 {
    request == request_of(saved, result.0[index], found[index], numbering)
  }

  claim every index, request in result.1 {
    is_fair_reading(saved, found, index, request, numbering)
  }

  positions = recognize.pair(saved.tracks.map(track => track.file), found, numbering)
  var requests = List<Request>()
  for index, file in found {
    invariant requests.size == index
    invariant every done, request in requests {
      request == request_of(saved, positions[done], found[done], numbering)
        and is_fair_reading(saved, found, done, request, numbering)
    }

    request = request_of(saved, positions[index], file, numbering)
    prove is_fair_reading(saved, found, index, request, numbering)
    requests.push(request)
  }

  (positions, requests)
}

fn in_order(tracks: [Track], requests: [Request]) -> List<Track> {
  proved require requests.size == tracks.size
  claim is_permutation(result, tracks)
  claim if tracks.all_distinct(track => track.file.name) {
    meets(result, tracks.map(track => track.file), requests)
  }

  entries = List.filled_by(tracks.size, index => Entry { index, request: requests[index] })
  arranged = order.arrange(entries)

  var ordered = List<Track>()
  for entry in arranged { ordered.push(tracks[entry.index]) }
  proof reordering(arranged, entries, tracks)

  ordered
}

fn of_kind(files: [File], kind: names.Kind) -> List<File> {
  files.filter(file => names.kind_of(file.full_name()) == kind)
}

fn title_of(saved: Show, position: Size?, file: File, numbering: Numbering) -> names.Title {
  typed = names.parse(file.full_name(), numbering).title
  known = saved.tracks[position else return typed]

  // A separator alone is no title, so it can only take the place of another.
  removes_title = typed.is_empty()
    or (names.bare_title(typed).is_empty() and not names.bare_title(known.title).is_empty())
  is_kept = removes_title or file.lost_extension is not none or known.file.is_known_as(file.name)
  if is_kept { known.title } else { typed }
}

// What she asks for with a track that's now `file`. `position` is where it was saved, or
// none if it's new.
fn request_of(saved: Show, position: Size?, file: File, numbering: Numbering) -> Request {
  spec name = file.name
  spec typed = names.label_of(file.full_name(), numbering)

  // A new track goes in at its number, or else last.
  claim if position is none {
    if typed is some(label) { result == :insert(label) } else { result == :append }
  }

  // The watcher's own renames are never requests, whether it has made them yet or not.
  claim if position is some(at)
      and (name == saved.tracks[at].file.name or saved.tracks[at].file.next == name) {
    result == :stay(at + 1)
  }

  // Any other name is a move, exactly if it has a number that's new for that track.
  claim if position is some(at)
      and name != saved.tracks[at].file.name
      and saved.tracks[at].file.next != name {
    had = names.label_of(saved.tracks[at].file.full_name(), numbering)
    if typed is some(label) and typed != had and (label.number != at + 1 or label.suffix != "") {
      result == :move(at + 1, label)
    } else {
      result == :stay(at + 1)
    }
  }

  typed_label = names.label_of(file.full_name(), numbering)
  at = position else return if typed_label is some(label) { :insert(label) } else { :append }
  (known, number) = (saved.tracks[at].file, at + 1)
  if known.is_known_as(file.name) { return :stay(number) }

  // If she only changed the title, or typed over the whole name, she didn't ask for another place.
  label = typed_label else return :stay(number)
  if label == Label { number } or label == names.label_of(known.full_name(), numbering) {
    return :stay(number)
  }

  :move(number, label)
}
