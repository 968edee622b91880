// Finds the tracks that she has renamed without their extension, such as "4b" or "4b Tango". No
// name says that such a file is a track, so it has to be the very file that was saved as one.
import ./names { Numbering, Parts, TrackExtension }
import ./recognize
import ./show { File, Show, Stamp, Track }

// Returns the tracks and the notes among those files, with any track that has lost its extension
// last.
pub fn restore(saved: Show, listed: [File]) -> List<File> {
  claim every file in listed {
    if names.kind_of(file.name) is not none { result.has(file) }
  }

  claim every file in result {
    any other in listed { other.name == file.name }
  }

  // Any other file in the show has the size, the time and the extension of a saved track.
  claim every file in result {
    (listed.has(file) and names.kind_of(file.name) is not none) or any track in saved.tracks {
      file.has_contents_of(track.file)
        and file.lost_extension is some(lost)
        and has_extension(track, lost)
    }
  }

  // A track that she has only renamed to a number is in the show, with its extension.
  claim every index, file in listed {
    every position, track in saved.tracks {
      if is_plainly_track(saved, position, listed, index)
          and as_track(file, track, Numbering(saved.tracks.size)) is some(restored) {
        result.has(restored)
      }
    }
  }

  var files = listed.filter(file => names.kind_of(file.name) is not none)
  if files.size == listed.size { return files }

  has_inodes = recognize.keeps_inodes(saved.files(), files)
  found = possible_tracks(saved, listed, has_inodes)
  if found.all(file => file.lost_extension is none) { return files }

  // Such a file is only a copy or a hard link if another is likelier to be the track.
  known = saved.tracks.map(track => track.file)
  positions = recognize.pair(known, found, saved.numbering_with(found))
  prove every index, file in listed {
    every position in 0..known.size {
      every at, other in found {
        if is_plainly_track(saved, position, listed, index) and is_same(other, file) {
          positions[at] == position
        }
      }
    }
  } by {
    prove recognize.is_only_renamed(known, position, found, at)
  }

  for index, file in found {
    invariant every done in 0..index {
      if positions[done] is some(at)
          and found[done].stamp == known[at].stamp
          and as_track(found[done], saved.tracks[at], saved.numbering()) is some(restored) {
        files.has(restored)
      }
    }

    track = saved.tracks[positions[index] else continue]
    if identity(file, has_inodes) != identity(track.file, has_inodes) { continue }
    files.push(as_track(file, track, saved.numbering()) else continue)
  }

  files
}

// Returns the files that have a track's name, and those that could be a track without its
// extension.
fn possible_tracks(saved: Show, listed: [File], has_inodes: Bool) -> List<File> {
  claim every file in result {
    any other in listed { is_same(file, other) }
  }

  claim if listed.all_distinct(file => file.name) { result.all_distinct(file => file.name) }
  claim every file in listed {
    every track in saved.tracks {
      if could_be(saved, file, track) and as_track(file, track, saved.numbering()) is not none {
        any other in result { is_same(other, file) and other.lost_extension is not none }
      }
    }
  }

  originals = saved.tracks.group_by(track => identity(track.file, has_inodes))
  known_copies = Set.of(saved.copies.map(file => (file.name, identity(file, has_inodes))))
  var found = List<File>()
  for index, file in listed {
    invariant every other in found {
      any done in 0..index { is_same(other, listed[done]) }
    }

    invariant every done in listed[..index] {
      every track in saved.tracks {
        if could_be(saved, done, track) and as_track(done, track, saved.numbering()) is not none {
          any other in found { is_same(other, done) and other.lost_extension is not none }
        }
      }
    }

    key = identity(file, has_inodes)
    prove every track in saved.tracks {
      if could_be(saved, file, track) {
        originals.has(key) and not known_copies.has((file.name, key))
      }
    }

    if names.kind_of(file.name) == :track {
      found.push(file)
    } else if not known_copies.has((file.name, key)) and originals.get(key) is some(alike) {
      prove every track in saved.tracks {
        if file.stamp == track.file.stamp { alike.has(track) }
      }

      if as_any_of(file, alike, saved.numbering()) is some(restored) { found.push(restored) }
    }
  }

  found
}

// Whether `listed[index]` is the very file that was saved at `position`, and no other is like it.
spec fn is_plainly_track(saved: Show, position: Int, listed: [File], index: Int) -> Bool {
  listed.all_distinct(file => file.name)
    and recognize.is_only_renamed(saved.tracks.map(track => track.file), position, listed, index)
    and could_be(saved, listed[index], saved.tracks[position])
}

// Whether the file has the track's stamp, and not the name of a copy from an earlier pause.
spec fn could_be(saved: Show, file: File, track: Track) -> Bool {
  file.stamp == track.file.stamp and every known in saved.copies { known.name != file.name }
}

// Whether they only differ in a lost extension.
spec fn is_same(file: File, listed: File) -> Bool {
  file == File { ..listed, lost_extension: file.lost_extension }
}

spec fn has_extension(track: Track, extension: Str) -> Bool {
  names.extension(track.file.full_name()) == extension
}

// Returns the listed files that aren't among the show's `files`, but have a track's size and time.
pub fn copies(listed: [File], files: [File]) -> List<File> {
  if files.size == listed.size { return [] }
  in_show = Set.of(files.map(file => file.name))
  tracks = files.filter(file => names.kind_of(file.full_name()) == :track)
  contents = Set.of(tracks.map(file => identity(file, has_inodes: false)))
  listed.filter(
    file => not in_show.has(file.name) and contents.has(identity(file, has_inodes: false))
  )
}

// What a rename leaves as it was. A copy differs in its inode, if the disk has kept those.
fn identity(file: File, has_inodes: Bool) -> Stamp {
  if has_inodes { file.stamp } else { Stamp { ..file.stamp, inode: 0 } }
}

// Returns what `as_track` does for the first of them that fits.
fn as_any_of(file: File, tracks: [Track], numbering: Numbering) -> File? {
  claim if result is some(restored) {
    is_same(restored, file) and restored.lost_extension is not none
  } else {
    every track in tracks { as_track(file, track, numbering) is none }
  }

  for track in tracks {
    if as_track(file, track, numbering) is some(restored) { return restored }
  }

  none
}

// Returns the file with that track's extension, if its name is a number, alone or with that track's
// title.
fn as_track(file: File, track: Track, numbering: Numbering) -> File? {
  claim result is none or names.kind_of(file.name) is none

  // It takes any number alone, and gives it that track's extension.
  claim every lost: TrackExtension {
    restored = File { ..file, lost_extension: lost }
    if has_extension(track, lost)
        and names.kind_of(file.name) is none
        and names.parse(restored.full_name(), numbering) is Parts { label: some(_), title: "" } {
      result == restored
    }
  }

  if names.kind_of(file.name) is not none { return none }
  restored = File {
    ..file,
    lost_extension: try TrackExtension.of(names.extension(track.file.full_name())),
  }

  if file.name == track.file.name { return restored }

  parts = names.parse(restored.full_name(), numbering)
  title = names.title_key(parts.title)
  is_own = title is none or title == names.title_key(track.title)
  if parts.label is not none and is_own { restored } else { none }
}
