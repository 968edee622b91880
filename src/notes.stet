// Decides which track each file of notes belongs to. Notes that she hasn't renamed stay with their
// track. Only the others are matched by name.
import ./names
import ./recognize
import ./show { File, Show, Track }

// Notes that are looking for a track. They're fresh if she has just made or renamed them.
data Loose { file: File, is_fresh: Bool }

// A track as it is now, and the file that it was saved with, which is none if it's new.
data Owner { now: Track, before: File? }

// The ways that notes can match a track, with the surest first.
type Match = name | former_name | title

// Gives the tracks their notes, and returns the notes that are left over. `positions` says where
// each track is in `saved`.
pub fn attach(
  edit tracks: List<Track>,
  positions: [Size?],
  saved: Show,
  found: [File],
  track_count: Size,
) -> List<File> {
  claim tracks.size == old tracks.size
  claim every index, track in tracks { track.file == (old tracks)[index].file }

  var owners = List<Owner>(), index_of_position = Map<Size, Size>()
  for index, track in tracks {
    before = positions[index].map(position => saved.tracks[position].file)
    owners.push(Owner { now: track, before })
    if positions[index] is some(position) { index_of_position[position] = index }
  }

  known = known_notes(saved)
  pairs = recognize.pair(known.map(((file, _)) => file), found, track_count)
  var loose = List<Loose>(), strays = List<File>()
  for index, file in found {
    if pairs[index] is some(at) and known[at].0.is_known_as(file.name) {
      if known[at].1 is some(position) {
        if index_of_position.get(position) is some(owner) {
          edit track = owners[owner].now
          if has_notes_like(track, file) { strays.push(file) } else { track.notes.push(file) }
          continue
        }

        // Their track has gone, and a bare number doesn't show that another one replaces it.
        if title_key(file, track_count) is none {
          strays.push(File { ..file, is_left_behind: true })
          continue
        }
      } else if known[at].0.is_left_behind and file.has_contents_of(known[at].0) {
        strays.push(File { ..file, is_left_behind: true })
        continue
      }

      loose.push(Loose { file, is_fresh: false })
    } else {
      loose.push(Loose { file, is_fresh: true })
    }
  }

  for way in Match.all { loose = adopt(edit owners, loose, way, track_count) }

  // The order is fixed, so that a folder that hasn't changed gives an equal show.
  tracks = owners.map(owner => Track { ..owner.now, notes: by_name(owner.now.notes) })
  by_name(strays + loose.map(notes => notes.file))
}

// Returns each file of notes, with its track's position if it has one.
fn known_notes(saved: Show) -> List<(File, Size?)> {
  var known = List<(File, Size?)>()
  for position, track in saved.tracks {
    for file in track.notes { known.push((file, position)) }
  }

  for file in saved.strays { known.push((file, none)) }
  known
}

// Gives away the notes that match exactly one track in this way, and returns the rest.
fn adopt(edit owners: List<Owner>, loose: [Loose], way: Match, track_count: Size) -> List<Loose> {
  owners_by_key = index_by(owners.size, index => owners[index].key(way))
  var rest = List<Loose>()
  for notes in loose {
    key = if way is :title { title_key(notes.file, track_count) } else { stem_key(notes.file) }
    if key is some(text) and owners_by_key.get(text) is some(matching) {
      if matching.filter(index => owners[index].may_adopt(notes, way)) is [index] {
        owners[index].now.notes.push(notes.file)
        continue
      }
    }

    rest.push(notes)
  }

  rest
}

// Groups the indexes below `count` by their keys, and leaves out those that have none.
fn index_by(count: Size, key_of: fn(Size) -> Text?) -> Map<Text, List<Size>> {
  var groups = Map<Text, List<Size>>()
  for index in 0..count {
    if key_of(index) is some(key) { groups.get_or_insert(key, []).push(index) }
  }

  groups
}

fn Owner.key(self, way: Match) -> Text? {
  match way {
    :name => stem_key(@now.file)
    :former_name => stem_key(try @before)
    :title => names.title_key(@now.title)
  }
}

// It takes something that she did to bring a track and notes together. A name that the watcher gave
// the track never does.
fn Owner.may_adopt(self, notes: Loose, way: Match) -> Bool {
  if has_notes_like(@now, notes.file) { return false }
  before = @before else return true
  notes.is_fresh or (way is :name and not before.is_known_as(@now.file.name))
}

// A track can't have two files with one extension, since they'd need the same name.
fn has_notes_like(track: Track, file: File) -> Bool {
  track.notes.any(other => extension_key(other) == extension_key(file))
}

fn stem_key(file: File) -> Text { names.key(names.stem(file.name)) }

fn extension_key(file: File) -> Text { names.key(names.extension(file.name)) }

fn title_key(file: File, track_count: Size) -> Text? {
  names.title_key(names.parse(file.name, track_count).title)
}

fn by_name(files: [File]) -> List<File> { files.sorted_by(file => file.name[..]) }
