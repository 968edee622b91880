// Keeps the page in the show's folder. A file of hers may have the same name, so it only replaces
// one whose checksum it has recorded.
import codec
import io
import sha256
import system
import ./folder
import ./names { page_name }

// This is apart from the saved show, so that deleting a damaged one doesn't make the page hers.
pub const checksums_name = ".running-order.pages"

pub type Outcome = untouched | written | not_saved(NotSaved)

pub data NotSaved { reason: Text }

pub NotSaved is Shown {
  fn text(self) -> LogLine {
    "can't save Running order.txt: {system.unquoted_line(@reason)}"
  }
}

data HerFile {}

HerFile is Shown {
  fn text(self) -> LogLine {
    "it has been edited, or --save didn't write it. Rename or delete it"
  }
}

// What goes below the report of the renames.
pub fn Outcome.announcement(self) -> Text {
  if self is :written { "Saved {page_name}\n" } else { "" }
}

// Saves the page of a folder that has just settled. The caller has to hold the folder's lock.
pub fn update(opened: io.Folder) -> Outcome {
  is_written = keep(opened, folder.settled_page(opened)) catch e {
    return :not_saved(NotSaved { reason: "{e}" })
  }

  if is_written { :written } else { :untouched }
}

// Returns false if the file holds that page already.
fn keep(opened: io.Folder, page: Text) -> Bool {
  // A run that was killed may have left a page that a power cut could still take back.
  opened.sync()
  found = read_if_there(opened, page_name)
  if found is some(bytes) and bytes == page.bytes {
    if not is_recorded(opened, bytes) { record(opened, [checksum(bytes)]) }
    return false
  }

  if found is some(bytes) { replace_page(opened, bytes, page) } else { add_page(opened, page) }
  true
}

fn add_page(opened: io.Folder, page: Text) {
  record(opened, [checksum(page)])
  opened.save_new(page_name, page)
}

fn replace_page(opened: io.Folder, found: [u8], page: Text) {
  if not is_recorded(opened, found) { fail HerFile {} }

  // A crash can leave either page, so both are recorded first.
  record(opened, [checksum(found), checksum(page)])

  // That has waited for the disk, and she may have saved an edit meanwhile.
  if opened.read(page_name) != found { fail HerFile {} }
  opened.save(page_name, page)
}

fn is_recorded(opened: io.Folder, page: [u8]) -> Bool {
  read_if_there(opened, checksums_name) is some(checksums) and checksums.contains(checksum(page))
}

fn record(opened: io.Folder, checksums: [Text]) {
  opened.save(checksums_name, checksums.join("\n") + "\n")
}

fn checksum(page: [u8]) -> Text { codec.hex(sha256.sha256(page)) }

fn read_if_there(opened: io.Folder, name: Str) -> List<u8>? {
  opened.read(name) catch io.Error { reason: :missing, .. } { none }
}
