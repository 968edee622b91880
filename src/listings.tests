// A folder as plain values, for the tests of the modules that don't touch the disk.
import system { FileTime }
import ./show { File, Stamp }

pub data Listing { files: Map<Text, Stamp> = Map(), write_count: Int = 0 }

// The names have a comma and a space between them.
pub fn Listing.new(names: Str) -> Listing {
  var listing = Listing {}
  for name in names.split_text(", ") { listing.write(name) }
  listing
}

// Saves a new file, and replaces any that has the name.
pub fn Listing.write(edit self, name: Str) {
  @write_count += 1
  @files[name] = Stamp {
    inode: @write_count,
    size: 1,
    modified: FileTime.from_seconds(@write_count),
  }
}

pub fn Listing.remove(edit self, name: Str) { expect @files.swap_remove(name) is not none }

pub fn Listing.rename(edit self, from: Str, to: Str) {
  expect not @files.has(to)
  @files[to] = @files.swap_remove(from) else panic("there's no {from}")
}

pub fn Listing.sorted_files(self) -> List<File> {
  @files.keys().sorted().map(name => File { name, stamp: @files[name] })
}

pub fn Listing.names(self) -> Text { @files.keys().sorted().join(", ") }
