// Finds the tracks that she has renamed without their extension, such as "4b" or "4b Tango". No
// name says that such a file is a track, so it has to be the very file that was saved as one.
import ./names
import ./recognize
import ./show { File, Show, Stamp, Track }

// Returns the tracks and the notes among those files, with any track that has lost its extension
// last.
pub fn restore(saved: Show, listed: [File]) -> List<File> {
  named = listed.filter(file => names.kind_of(file.name) is not none)
  if named.size == listed.size { return named }

  tracks = named.filter(file => names.kind_of(file.name) == :track)
  track_count = max(tracks.size, saved.tracks.size)
  has_inodes = recognize.keeps_inodes(saved.files(), named)
  originals = saved.tracks.group_by(track => identity(track.file, has_inodes))
  known_copies = Set.of(saved.copies.map(file => (file.name, identity(file, has_inodes))))
  suspects = listed.filter_map(file => {
    if known_copies.has((file.name, identity(file, has_inodes))) { return none }
    alike = try originals.get(identity(file, has_inodes))
    as_track(
      file,
      try alike.first_where(track => as_track(file, track, track_count) is not none),
      track_count,
    )
  })

  // A suspect is only a copy or a hard link if another file is likelier to be the track.
  positions = recognize.pair(saved.tracks.map(track => track.file), suspects + tracks, track_count)
  var files = named
  for index, suspect in suspects {
    track = saved.tracks[positions[index] else continue]
    if identity(suspect, has_inodes) != identity(track.file, has_inodes) { continue }
    files.push(as_track(suspect, track, track_count) else continue)
  }

  files
}

// Returns the listed files that aren't among the show's `files`, but have a track's size and time.
pub fn copies(listed: [File], files: [File]) -> List<File> {
  if files.size == listed.size { return [] }
  in_show = Set.of(files.map(file => file.name))
  tracks = files.filter(file => names.kind_of(file.full_name()) == :track)
  contents = Set.of(tracks.map(file => identity(file, has_inodes: false)))
  listed.filter(
    file => not in_show.has(file.name) and contents.has(identity(file, has_inodes: false))
  )
}

// What a rename leaves as it was. A copy differs in its inode, if the disk has kept those.
fn identity(file: File, has_inodes: Bool) -> Stamp {
  if has_inodes { file.stamp } else { Stamp { ..file.stamp, inode: 0 } }
}

// Returns the file with that track's extension, if its name is a number, alone or with that track's
// title.
fn as_track(file: File, track: Track, track_count: Size) -> File? {
  if names.kind_of(file.name) is not none { return none }
  restored = File {
    ..file,
    lost_extension: try names.TrackExtension.of(names.extension(track.file.full_name())),
  }

  if file.name == track.file.name { return restored }

  parts = names.parse(restored.full_name(), track_count)
  title = names.title_key(parts.title)
  is_own = title is none or title == names.title_key(track.title)
  if parts.label is not none and is_own { restored } else { none }
}
