// A folder as plain values, for the tests of the modules that don't touch the disk.
import system { FileTime }
import ./extensions
import ./renumber
import ./requests
import ./show { File, Show, Stamp }

pub data Listing { files: Map<Text, Stamp> = Map(), write_count: Int = 0 }

// The names have a comma and a space between them.
pub fn Listing.new(names: Str) -> Listing {
  var listing = Listing {}
  for name in names.split_text(", ") { listing.write(name) }
  listing
}

// Saves a new file, and replaces any that has the name.
pub fn Listing.write(edit self, name: Str) {
  @write_count += 1
  @files[name] = Stamp {
    inode: @write_count,
    size: 1,
    modified: FileTime.from_seconds(@write_count),
  }
}

// Changes a file in place, as a tag editor does.
pub fn Listing.change(edit self, name: Str) {
  @write_count += 1
  @files[name].modified = FileTime.from_seconds(@write_count)
}

pub fn Listing.remove(edit self, name: Str) { expect @files.swap_remove(name) is not none }

pub fn Listing.rename(edit self, from: Str, to: Str) {
  expect not @files.has(to)
  @files[to] = @files.swap_remove(from) else panic("there's no {from}")
}

pub fn Listing.sorted_files(self) -> List<File> {
  @files.keys().sorted().map(name => File { name, stamp: @files[name] })
}

pub fn Listing.names(self) -> Text { @files.keys().sorted().join(", ") }

pub fn name_of(listing: Listing, inode: Int) -> Text {
  listing.files.keys().first_where(name => listing.files[name].inode == inode)
    else panic("a file was lost")
}

// A run that crashes. Each bit says whether one of its renames reaches the disk.
pub data Crash { is_in_second_step: Bool, renames_made: u16 }

// Runs the watcher's steps as src/folder.stet does. `saved` is what it leaves on the disk.
pub fn run(edit saved: Show, edit listing: Listing, crash: Crash?) {
  files = extensions.restore(saved, listing.sorted_files())
  var show = requests.interpret(saved, files)
  show.copies = extensions.copies(listing.sorted_files(), files)
  for is_second_step in [false, true] {
    show = renumber.plan_step(show, [])
    saved = copy show
    stop = if crash?.is_in_second_step == is_second_step { crash } else { none }
    for index, rename in show.renames() {
      if stop is some(now) and ((now.renames_made >> (index % 16)) & 1) == 0 { continue }
      listing.rename(rename.from, rename.to)
    }

    if stop is not none { return }
    show.finish_renames()
  }

  expect renumber.plan_step(show, []).renames().is_empty()
  saved = show
}
