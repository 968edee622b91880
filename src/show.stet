// The show as the watcher knows it. It's saved in the folder, and her requests are the differences
// between it and what's there now.
import json { Json }
import system { FileTime }
import ./names { Title }

// What stays the same about a file when it's renamed. An inode wouldn't do alone, since a new file
// often gets the number of one that was just deleted.
pub data Stamp { inode: Int, size: Int, modified: FileTime }

// `next` is the name that the watcher is about to give the file. It's saved before the rename, so
// after a crash the file may have either name. `is_left_behind` marks the notes of a deleted track
// that had no title, which mustn't pass to a later track with that number.
pub data File { name: Text, stamp: Stamp, next: Text? = none, is_left_behind: Bool = false }

pub data Track { file: File, title: Title, notes: List<File> = [] }

// The tracks are in running order, even while their names don't say so yet. `strays` are the
// notes that belong to no track.
pub data Show { tracks: List<Track> = [], strays: List<File> = [] }

pub Show is Json { is_saved = true }

// Whether the watcher left the file under this name, or gave it this name itself.
pub fn File.is_known_as(self, name: Str) -> Bool { @name == name or @next == name }

// Whether `found` is this file, with nothing done to it but what the watcher planned.
pub spec fn File.was_left_as(self, found: File) -> Bool {
  @stamp == found.stamp and (@name == found.name or @next == found.name)
}

pub fn File.has_contents_of(self, other: File) -> Bool {
  @stamp.size == other.stamp.size and @stamp.modified == other.stamp.modified
}

pub data Rename { from: Text, to: Text, stamp: Stamp }

pub fn Show.files(self) -> List<File> {
  var files = List<File>()
  for track in @tracks {
    files.push(track.file)
    files.extend(track.notes)
  }

  files.extend(@strays)
  files
}

// The renames that have been planned.
pub fn Show.renames(self) -> List<Rename> {
  @files().filter_map(file => Rename { from: file.name, to: try file.next, stamp: file.stamp })
}

// Records that all of those have been made.
pub fn Show.finish_renames(edit self) {
  for edit track in @tracks {
    track.file.finish_rename()
    for edit file in track.notes { file.finish_rename() }
  }

  for edit file in @strays { file.finish_rename() }
}

fn File.finish_rename(edit self) {
  if @next.take() is some(name) { @name = name }
}
