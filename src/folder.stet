// Reads the show's folder, and makes the planned renames in it.
import file_details
import io
import json
import system
import ./extensions
import ./names
import ./renumber
import ./report
import ./requests
import ./show { File, Rename, Show, Stamp }

pub const saved_name = ".running-order.json"

pub type Trouble = changed_meanwhile | being_written(Text) | breaks_link(Link) | damaged_memory

// A symbolic link, and the name in the same folder that it leads to.
pub data Link { name: Text, target: Text }

pub Trouble is Shown {
  fn text(self) -> LogLine {
    match self {
      :changed_meanwhile => "the folder is still changing"
      :being_written(name) => "{name} is still being written"
      :breaks_link(link) => "{link.name} is a link to {link.target}, and renumbering would change what it leads to. Put a copy in its place"
      :damaged_memory =>
        "{saved_name} is damaged. Delete it to start again from the numbers in the names"
    }
  }
}

// A disk such as NFS renames by making a link and then removing the old name, so a crash can leave
// both. Those renames are `half_made`, and `files` has only their new names.
data Contents {
  saved: Show,
  files: List<File> = [],
  copies: List<File> = [],
  non_files: List<Text> = [],
  half_made: List<Rename> = [],
  links: List<Link> = [],
}

// `renames` go from the names that she left to the final ones.
pub data Settled { show: Show, renames: List<Rename> }

// Renumbers the folder as she has asked. That also finishes what an earlier call left undone. The
// caller has to hold the folder's lock.
pub fn settle(folder: io.Folder) -> Settled {
  // It takes at most two steps, each of them just as it was planned, and then nothing is left to
  // do.
  claim make_step.calls.size <= 2
  claim before make_step(_, step) { last renumber.plan_step returned plan and plan == step }
  claim if succeeds {
    result.show.has_no_renames() and last renumber.plan_step returned plan and plan == result.show
  }

  // Each plan has the order that was read from the saved show and the folder.
  claim before requests.interpret(known, files) {
    last read_at_rest returned seen and known == seen.saved and files == seen.files
  }

  claim before make_step(_, step) {
    last requests.interpret returned meant and step.has_order_of(meant)
  }

  claim if succeeds {
    last requests.interpret returned meant and result.show.has_order_of(meant)
  }

  // The settled show is what the next run will find saved, with no plan left to mislead it.
  claim if succeeds {
    if save called {
      last save(_, kept) returned _ and kept == result.show
    } else {
      last read_at_rest returned seen and seen.saved == result.show
    }
  }

  claim before remove_old_name(_, rename) {
    last find_half_made returned half_made and half_made.has(rename)
  }

  contents = read_at_rest(folder)
  for rename in contents.half_made { remove_old_name(folder, rename) }

  spec loaded = contents.saved
  var show = requests.interpret(contents.saved, contents.files), saved = contents.saved
  show.copies = contents.copies
  check_copies_are_finished(folder, saved, show)
  found = show.files()
  spec meant = show
  loop {
    invariant show.has_order_of(meant)
    invariant if save called {
      last save(_, kept) returned _ and kept == saved
    } else {
      saved == loaded
    }

    invariant make_step.calls.size <= 2
    invariant make_step.calls.size < 1 or (show.has_no_renames() and renumber.ends_clear(show))
    invariant make_step.calls.size < 2 or renumber.ends_settled(show)

    show = renumber.plan_step(show, contents.non_files)
    if show.renames().is_empty() { break }
    check_links_survive(contents.links, show)
    make_step(folder, show)
    saved = show
    show.finish_renames()
    proof renumber.outcome_is_as_planned(saved, show)
  }

  if show != saved { save(folder, show) }

  var renames = List<Rename>()
  for index, file in show.files() {
    from = found[index].name
    if file.name != from {
      renames.push(Rename { from, to: file.name, stamp: file.stamp })
    }
  }

  Settled { show, renames }
}

// Returns the show that she means, and changes nothing.
pub fn preview(folder: io.Folder) -> Show {
  contents = read_at_rest(folder)
  requests.interpret(contents.saved, contents.files)
}

// A copy from a slow phone can stall for longer than the pause, and may yet use the file's name.
fn check_copies_are_finished(folder: io.Folder, saved: Show, show: Show) {
  unchanged = Set.of(saved.tracks.map(track => track.file.stamp))
  changed = show.tracks.filter(track => not unchanged.has(track.file.stamp))

  // A browser writes to "Tango.mp3.part", and then renames that over "Tango.mp3".
  downloads = folder.list_names().filter(name => {
    names.kind_of(name) is none and names.kind_of(names.stem(name)) == :track
  })

  for name in changed.map(track => track.file.name) + downloads {
    if folder.is_open_for_writing(name) == true { fail Trouble.being_written(name) }
  }
}

// A link holds a name, so it would play nothing, or whichever track gets that name.
fn check_links_survive(links: [Link], step: Show) {
  changing = Set.of(step.renames().flat_map(rename => [rename.from, rename.to]))
  if links.first_where(link => changing.has(link.target)) is some(link) {
    fail Trouble.breaks_link(link)
  }
}

fn make_step(folder: io.Folder, step: Show) {
  // No rename is made until the plan that has it is on the disk.
  claim before make_rename(_, _) { save(_, step) returned _ }

  // It makes no renames but those in the plan.
  claim before make_rename(_, rename) { step.renames().has(rename) }

  claim if succeeds { last save(_, kept) returned _ and kept == step }

  save(folder, step)
  for rename in step.renames() { make_rename(folder, rename) }
}

// She may be renaming too, and Linux can only rename by name. So this checks that it has the right
// file, both before and after. Otherwise the file that it moved would look like a request of hers.
fn make_rename(folder: io.Folder, rename: Rename) {
  // It makes that rename once it has seen the planned file there, and its only other is the
  // undoing.
  claim before io.Folder.rename_new(_, from, to, _, _) {
    if io.Folder.rename_new called {
      io.Folder.rename_new returned _ and from == rename.to and to == rename.from
    } else {
      from == rename.from
        and to == rename.to
        and last stamp_at(_, name) returned stamp
        and name == from
        and stamp == rename.stamp
    }
  }

  if stamp_at(folder, rename.from) != rename.stamp { fail Trouble.changed_meanwhile }
  folder.rename_new(rename.from, rename.to, durable: false) catch e {
    if e.reason is :missing | :exists { fail Trouble.changed_meanwhile }
    fail e
  }

  if stamp_at(folder, rename.to) is some(moved) and moved != rename.stamp {
    folder.rename_new(rename.to, rename.from)
    fail Trouble.changed_meanwhile
  }
}

fn remove_old_name(folder: io.Folder, rename: Rename) {
  // It only removes the old name, and only when it has seen the same file under the new one.
  claim before io.Folder.remove(_, name, _) {
    name == rename.from
      and io.Folder.sync returned _
      and last stamp_at(_, new_name) returned kept
      and new_name == rename.to
      and kept is not none
      and any stamp_at(_, old_name) returned stamp { old_name == name and stamp == kept }
  }

  folder.sync()  // The new name has to last before the old one goes.
  stamp = stamp_at(folder, rename.from) else fail Trouble.changed_meanwhile
  if stamp_at(folder, rename.to) != stamp { fail Trouble.changed_meanwhile }
  folder.remove(rename.from)
}

fn save(folder: io.Folder, show: Show) {
  claim if succeeds { io.Folder.save returned _ }
  claim before io.Folder.save(_, _, _, _, _) { io.Folder.sync returned _ }
  claim before io.Folder.save(_, name, _, _, _) { name == ".running-order.json" }

  // What's saved is this show, and it's on the disk when the call returns.
  claim before io.Folder.save(_, _, bytes, _, is_durable) {
    is_durable
      and last json.encode<Show>(value) returned text
      and value == show
      and bytes == text.bytes
  }

  // The names that the show has, hers too, must reach the disk first. If a power cut undid one, the
  // old name would look like a request.
  folder.sync()
  folder.save(saved_name, json.encode(show))
}

// A listing can miss a file that's being renamed, so this only trusts one that it gets twice.
fn read_at_rest(folder: io.Folder) -> Contents {
  contents = read_contents(folder)
  if read_contents(folder) != contents { fail Trouble.changed_meanwhile }
  contents
}

fn read_contents(folder: io.Folder) -> Contents {
  // The roster is never among the files that get renamed.
  claim if succeeds {
    every file in result.files { not names.is_roster(file.name) }
  }

  var contents = Contents { saved: load(folder) }
  var listed = List<File>(), link_names = Set<Text>()
  for entry in folder.list() {
    invariant every file in listed { not names.is_roster(file.name) }

    has_kind = names.kind_of(entry.name) is not none
    if not (has_kind or names.may_have_number(entry.name)) { continue }
    if entry.name == names.page_name and entry.stat.kind is :file and may_hold_page(folder) {
      continue
    }

    if entry.stat.kind is :link { link_names.add(entry.name) }
    if entry.stat.kind is :file | :link {
      listed.push(File { name: entry.name, stamp: stamp_of(entry.stat) })
    } else if has_kind {
      contents.non_files.push(entry.name)
    }
  }

  contents.files = extensions.restore(contents.saved, listed)
  contents.copies = extensions.copies(listed, contents.files)
  for file in contents.files {
    if link_names.has(file.name) and target_within(folder, file.name) is some(target) {
      contents.links.push(Link { name: file.name, target })
    }
  }

  contents.half_made = find_half_made(contents.saved, contents.files)
  old_names = Set.of(contents.half_made.map(rename => rename.from))
  contents.files.retain(file => not old_names.has(file.name))
  contents
}

// The page mustn't pass for the notes of a track called "Running order", even once she has added to
// it. A file that can't be read may be the page, and mustn't hold up a renumbering.
fn may_hold_page(folder: io.Folder) -> Bool {
  start = folder.open(names.page_name).read_exact(0, report.page_start.size) catch _ { return true }
  start is some(bytes) and bytes == report.page_start.bytes
}

// Returns the name that a link leads to, if that's in the same folder. It goes by the link's text,
// since the program may not look outside the folder.
fn target_within(folder: io.Folder, link: Str) -> Text? {
  stored = file_details.link_target_in(folder, link) catch io.Error { reason: :missing, .. } {
    fail Trouble.changed_meanwhile
  }

  target = system.decode_file_name(stored)
  here = if FileInfo.real_path_of(folder.handle) is :ok(path) { path } else { folder.name }
  var parts = path_parts(if target.starts_with("/") { target } else { "{here}/{target}" })
  name = try parts.pop()
  if parts == path_parts(here) { name } else { none }
}

fn path_parts(path: Str) -> List<Text> {
  var parts = List<Text>()
  for part in path.split('/') {
    match part {
      "" | "." => {}
      ".." => _ = parts.pop()
      else => parts.push(part)
    }
  }

  parts
}

// Returns the planned renames whose file has both names, each with the stamp that it has now.
fn find_half_made(saved: Show, files: [File]) -> List<Rename> {
  claim every rename in result {
    any planned in saved.renames() { planned.from == rename.from and planned.to == rename.to }
  }

  // Clearing them up never leaves a file with no name, or with fewer than it had in the show.
  claim every inode: Int {
    cleared = result.count(rename => rename.stamp.inode == inode)
    cleared == 0 or name_count(files, inode) - cleared >= max(name_count(saved.files(), inode), 1)
  }

  known = saved.files()
  stamps = Map.of(files, file => (file.name, file.stamp))
  var half_made = List<Rename>()
  for rename in saved.renames() {
    stamp = stamps.get(rename.from) else continue
    if stamps.get(rename.to) != stamp { continue }

    // Her own hard links look the same, but only half a rename adds a name.
    cleared = half_made.count(earlier => earlier.stamp.inode == stamp.inode)
    if name_count(files, stamp.inode) - cleared > max(name_count(known, stamp.inode), 1) {
      half_made.push(Rename { ..rename, stamp })
    }
  }

  half_made
}

fn name_count(files: [File], inode: Int) -> Size { files.count(file => file.stamp.inode == inode) }

fn load(folder: io.Folder) -> Show {
  bytes = folder.read(saved_name) catch io.Error { reason: :missing, .. } { return Show {} }
  show = json.decode_saved<Show>(bytes) catch _ { fail Trouble.damaged_memory }
  has_real_names = show.files()
      .all(file => fits_in_name(file.name) and fits_in_name(file.next else ""))
    and show.tracks.all(track => fits_in_name(track.title))
  if not has_real_names { fail Trouble.damaged_memory }
  show
}

fn fits_in_name(text: Str) -> Bool { not text.has('/') and not text.has(0) }

pub fn stamp_at(folder: io.Folder, name: Str) -> Stamp? {
  folder.stat(name).map(stat => stamp_of(stat))
}

fn stamp_of(stat: io.Stat) -> Stamp {
  Stamp { inode: stat.inode, size: stat.size, modified: stat.modified }
}
