// Keeps the page in the show's folder. A file of hers may have the same name, so it only replaces
// one whose checksum it has recorded.
import codec
import io
import sha256
import system
import ./names { page_name }
import ./printouts

// This is apart from the saved show, so that deleting a damaged one doesn't make the page hers.
pub const checksums_name = ".running-order.pages"

pub type Outcome = untouched | written | not_saved(NotSaved)

pub data NotSaved { reason: Text }

pub NotSaved is Shown {
  fn text(self) -> LogLine {
    "can't save Running order.txt: {system.unquoted_line(@reason)}"
  }
}

data HerFile {}

HerFile is Shown {
  fn text(self) -> LogLine {
    "it has been edited, or --save didn't write it. Rename or delete it"
  }
}

// What goes below the report of the renames.
pub fn Outcome.announcement(self) -> Text {
  if self is :written { "Saved {page_name}\n" } else { "" }
}

// Saves the page of a folder that has just settled. The caller has to hold the folder's lock.
pub fn update(opened: io.Folder) -> Outcome {
  // Unless it says otherwise, the file was found to hold the folder's page, or has been given it.
  claim if result is not :not_saved(_) {
    last printouts.settled_page returned page
      and last keep(_, page) returned is_written
      and is_written == (result is :written)
  }

  is_written = keep(opened, printouts.settled_page(opened)) catch e {
    return :not_saved(NotSaved { reason: "{e}" })
  }

  if is_written { :written } else { :untouched }
}

// Returns false if the file holds that page already.
fn keep(opened: io.Folder, page: Text) -> Bool {
  claim if succeeds { result == not was_read_as(page.bytes) }
  claim if succeeds and result { was_saved_as(page.bytes) }

  // The page isn't written if it's there already.
  claim before add_page(_, _) { not was_read_as(page.bytes) }
  claim before replace_page(_, _, _) { not was_read_as(page.bytes) }

  // A run that was killed may have left a page that a power cut could still take back.
  opened.sync()
  found = read_if_there(opened, page_name)
  if found is some(bytes) and bytes == page.bytes {
    if not is_recorded(opened, bytes) { record(opened, [checksum(bytes)]) }
    return false
  }

  if found is some(bytes) { replace_page(opened, bytes, page) } else { add_page(opened, page) }
  true
}

spec fn was_read_as(page: [u8]) -> Bool {
  any read_if_there(_, name) returned some(bytes) { name == page_name and bytes == page }
}

spec fn was_saved_as(page: [u8]) -> Bool {
  (any io.Folder.save(_, name, bytes, _, is_durable) returned _ {
    name == page_name and bytes == page and is_durable
  })
    or any io.Folder.save_new(_, name, bytes, _, is_durable) returned _ {
      name == page_name and bytes == page and is_durable
    }
}

fn add_page(opened: io.Folder, page: Text) {
  claim before io.Folder.save_new(_, name, bytes, _, _) {
    name == page_name and bytes == page.bytes and has_recorded(page.bytes)
  }

  record(opened, [checksum(page)])
  opened.save_new(page_name, page)
}

fn replace_page(opened: io.Folder, found: [u8], page: Text) {
  // What it replaces was last read as a page with a recorded checksum. Whichever of the two a crash
  // leaves, its checksum is on the disk.
  claim before io.Folder.save(_, name, bytes, _, _) {
    name == checksums_name
      or (name == page_name
        and bytes == page.bytes
        and is_recorded(_, found) returned true
        and has_recorded(found)
        and has_recorded(page.bytes)
        and last io.Folder.read(_, page_name, _) returned seen
        and seen == found)
  }

  if not is_recorded(opened, found) { fail HerFile {} }

  // A crash can leave either page, so both are recorded first.
  record(opened, [checksum(found), checksum(page)])

  // That has waited for the disk, and she may have saved an edit meanwhile.
  if opened.read(page_name) != found { fail HerFile {} }
  opened.save(page_name, page)
}

spec fn has_recorded(page: [u8]) -> Bool {
  last record(_, checksums) returned _ and checksums.has(checksum(page))
}

fn is_recorded(opened: io.Folder, page: [u8]) -> Bool {
  read_if_there(opened, checksums_name) is some(checksums) and checksums.contains(checksum(page))
}

fn record(opened: io.Folder, checksums: [Text]) {
  claim before io.Folder.save(_, name, _, _, is_durable) { name == checksums_name and is_durable }

  opened.save(checksums_name, checksums.join("\n") + "\n")
}

fn checksum(page: [u8]) -> Text { codec.hex(sha256.sha256(page)) }

fn read_if_there(opened: io.Folder, name: Str) -> List<u8>? {
  opened.read(name) catch io.Error { reason: :missing, .. } { none }
}
