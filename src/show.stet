// The show as the watcher knows it. It's saved in the folder, and her requests are the differences
// between it and what's there now.
import json { Json }
import system { FileTime }
import ./names { Numbering, Title, TrackExtension }

// What stays the same about a file when it's renamed. An inode wouldn't do alone, since a new file
// often gets the number of one that was just deleted.
pub data Stamp { inode: Int, size: Int, modified: FileTime }

// `next` is the name that the watcher is about to give the file. It's saved before the rename, so
// after a crash the file may have either name. `is_left_behind` marks the notes of a deleted track
// that had no title, which mustn't pass to a later track with that number. `lost_extension` is the
// one that she left out when she renamed a track, and that its next name will have again.
pub data File {
  name: Text,
  stamp: Stamp,
  next: Text? = none,
  is_left_behind: Bool = false,
  lost_extension: TrackExtension? = none,
}

pub data Track { file: File, title: Title, notes: List<File> = [] }

// The tracks are in running order, even while their names don't say so yet. `strays` are the
// notes that belong to no track. `copies` have a number and a track's size and time, but are no
// part of the show. They mustn't pass for that track once it has gone. `most_tracks` is the most
// that it has ever had, if that made its numbers as long as a year. Its strays may still have
// those.
pub data Show {
  tracks: List<Track> = [],
  strays: List<File> = [],
  copies: List<File> = [],
  most_tracks: Size? = none,
}

pub Show is Json { is_saved = true }

pub fn Show.numbering(self) -> Numbering { Numbering(@tracks.size) }

// For a folder that now has the tracks that were `found`. Its names may be from before she changed
// their count, or after.
pub fn Show.numbering_with(self, found: [File]) -> Numbering {
  Numbering(max(@tracks.size, found.size))
}

// Strays are never renumbered, so theirs is that of the show at its longest.
pub fn Show.numbering_of_strays(self) -> Numbering { Numbering(@most_tracks else @tracks.size) }

// Returns what `most_tracks` becomes, now that those tracks were `found`.
pub fn Show.most_tracks_with(self, found: [File]) -> Size? {
  most = max(@most_tracks else 0, max(@tracks.size, found.size))
  if Numbering(most).counts_years() { most } else { none }
}

// Returns the name with its extension, even if that was lost. It's the one to split into parts,
// since "4.5" and "4b Mr. Blue Sky" only seem to have one.
pub fn File.full_name(self) -> Text {
  if @lost_extension is some(extension) { "{@name}{extension}" } else { @name }
}

// Returns the title in its name. A track that was saved as a number alone has its title in the name
// that was planned for it.
pub fn File.title(self, numbering: Numbering) -> Title {
  title = names.parse(@full_name(), numbering).title
  if @next is some(planned) and names.bare_title(title).is_empty() {
    return names.parse(planned, numbering).title
  }

  title
}

// Whether the watcher left the file under this name, or gave it this name itself.
pub fn File.is_known_as(self, name: Str) -> Bool { @name == name or @next == name }

// Whether `found` is this file, with nothing done to it but what the watcher planned.
pub spec fn File.was_left_as(self, found: File) -> Bool {
  @stamp == found.stamp and (@name == found.name or @next == found.name)
}

pub fn File.has_contents_of(self, other: File) -> Bool {
  @stamp.size == other.stamp.size and @stamp.modified == other.stamp.modified
}

pub data Rename { from: Text, to: Text, stamp: Stamp }

pub spec fn Track.has(self, file: File) -> Bool { @file == file or @notes.has(file) }

pub spec fn Show.has(self, file: File) -> Bool {
  (any track in @tracks { track.has(file) }) or @strays.has(file)
}

pub spec fn Show.has_no_renames(self) -> Bool {
  every file: File {
    if @has(file) { file.next is none }
  }
}

// Whether the two have the same tracks in the same order, each with the same notes, whatever the
// files are called.
pub spec fn Show.has_order_of(self, other: Show) -> Bool {
  @tracks.size == other.tracks.size and every position, track in @tracks {
    counterpart = other.tracks[position]
    track.file.stamp == counterpart.file.stamp
      and track.notes.size == counterpart.notes.size
      and every index, file in track.notes { file.stamp == counterpart.notes[index].stamp }
  }
}

pub fn Show.files(self) -> List<File> {
  claim every file: File { result.has(file) == @has(file) }

  var files = List<File>()
  for track in @tracks {
    files.push(track.file)
    files.extend(track.notes)
  }

  files.extend(@strays)
  files
}

// The renames that have been planned.
pub fn Show.renames(self) -> List<Rename> {
  claim every rename in result {
    any file: File {
      @has(file)
        and file.name == rename.from
        and file.next == rename.to
        and file.stamp == rename.stamp
    }
  }

  claim every file: File {
    if @has(file) and file.next is some(to) {
      result.has(Rename { from: file.name, to, stamp: file.stamp })
    }
  }

  @files().filter_map(file => Rename { from: file.name, to: try file.next, stamp: file.stamp })
}

// Records that all of those have been made.
pub fn Show.finish_renames(edit self) {
  claim @is_outcome_of(old self)

  for edit track in @tracks {
    track.file.finish_rename()
    finish_each(edit track.notes)
  }

  finish_each(edit @strays)
}

fn finish_each(edit files: List<File>) {
  claim are_outcomes_of(files, old files)

  for edit file in files { file.finish_rename() }
}

fn File.finish_rename(edit self) {
  claim self == (old self).renamed()

  if @next.take() is some(name) { (@name, @lost_extension) = (name, none) }
}

// Whether each file has the name that was planned for it, and is with the same track as before.
pub spec fn Show.is_outcome_of(self, plan: Show) -> Bool {
  @tracks.size == plan.tracks.size
    and are_outcomes_of(@strays, plan.strays)
    and every position, track in @tracks { track.is_outcome_of(plan.tracks[position]) }
}

pub spec fn Track.is_outcome_of(self, planned: Track) -> Bool {
  @title == planned.title
    and @file == planned.file.renamed()
    and are_outcomes_of(@notes, planned.notes)
}

spec fn are_outcomes_of(files: [File], planned: [File]) -> Bool {
  files.size == planned.size and every index, file in files { file == planned[index].renamed() }
}

pub spec fn File.renamed(self) -> File {
  if @next is some(name) { File { ..self, name, next: none, lost_extension: none } } else { self }
}
