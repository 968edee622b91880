// Waits for her to pause, and then settles the folder. Events only say when to look. What she asked
// for comes from the folder itself, so a lost event, or one of the watcher's own, can't mislead it.
import file_details
import file_watch
import io
import system
import tasks
import unix
import ./folder
import ./names
import ./printouts
import ./report
import ./saved_page { NotSaved, Outcome }
import ./show { Stamp }

// No event says that a folder above has moved, or that an empty folder which is held open has been
// removed. So the watcher looks this often.
const look_interval = 5s

type Watcher {
  path: Path,
  locked: unix.Metadata,
  pause: Duration,
  saves_page: Bool,
  due: MonotonicTime?,               // when to settle the folder, or none if nothing has happened
  track_stamps: Set<Stamp> = Set(),  // as they were last settled
  bare_tracks: Set<Text> = Set(),    // the names without an extension that those have now
  last_page: Text = "",
  last_complaint: Text = "",
  last_not_saved: NotSaved? = none,
}

// What came of settling the folder. `outcome` says whether the page was saved.
data Progress { settled: folder.Settled, page: Text, outcome: Outcome }

// Runs until the task is canceled, or fails if the folder goes away. `locked` is that folder, and
// the caller holds its lock.
pub fn watch(path: Path, locked: io.Folder, pause: Duration, saves_page: Bool) {
  // The watch begins before the first look, so that no change can slip in between the two.
  var events = file_watch.watch_tree_filtered(path, [], is_subfolder)
  var watcher = Watcher {
    path,
    locked: file_details.metadata_of(locked),
    pause,
    saves_page,
    due: Clock.monotonic(),
  }

  while not tasks.is_canceled() {
    if watcher.has_lost_folder() { fail io.error(path, :missing) }
    time_left = watcher.due.map(due => due - Clock.monotonic()) else forever
    if time_left <= 0s {
      // Ctrl-C waits for this, so that it never leaves the folder half renumbered.
      tasks.uncanceled(forever, () => watcher.settle())
      continue
    }

    changes = tasks.limit_waits(
      min(time_left, look_interval),
      () => events.next_skipping(is_subfolder),
    ) else continue
    if changes.any(change => change.kind is :watch_ended) { fail io.error(path, :missing) }
    for change in changes {
      if is_activity(change) or watcher.follows_bare_track(locked, change) { watcher.start_pause() }
      if is_to_roster(change) { watcher.last_page = "" }  // So it's printed even if it's the same.
      if watcher.due is none and may_change_page(change) { watcher.start_pause() }
    }
  }
}

fn is_subfolder(_path: [u8], is_folder: Bool) -> Bool { is_folder }

// A download such as "Tango.mp3.part" counts too. Other files don't, or a log that's kept in the
// folder could put the renumbering off for ever.
fn is_activity(change: unix.Change) -> Bool {
  name = system.decode_file_name(change.name)
  change.kind is :events_lost
    or names.kind_of(name) is not none
    or names.kind_of(names.stem(name)) is not none
}

fn is_to_roster(change: unix.Change) -> Bool {
  names.is_roster(system.decode_file_name(change.name))
}

// A change to the roster is worth another look, and so is a numbered file that comes or goes. But
// neither puts off one that's due.
fn may_change_page(change: unix.Change) -> Bool {
  if is_to_roster(change) { return true }
  change.kind is :created | :removed | :moved_away | :moved_here
    and names.may_have_number(system.decode_file_name(change.name))
}

// A track that she has renamed to "4b" is still one, so renaming it again starts the pause again.
// Returns whether the change was to such a name.
fn Watcher.follows_bare_track(edit self, locked: io.Folder, change: unix.Change) -> Bool {
  name = system.decode_file_name(change.name)
  if change.kind is :moved_away | :removed { return @bare_tracks.swap_remove(name) }
  if change.kind is not :moved_here or not names.may_have_number(name) { return false }

  // A disk that fails to answer only makes this pause shorter.
  stamp = (folder.stamp_at(locked, name) catch _ { none }) else return false
  if not @track_stamps.has(stamp) { return false }
  @bare_tracks.add(name)
  true
}

// A disk that fails to answer hasn't lost it, and the next renumbering reports that.
fn Watcher.has_lost_folder(self) -> Bool {
  found = file_details.metadata(@path, follow: true) catch _ { return false }
  not (found is some(there) and there.is_same_file(@locked))
}

fn Watcher.start_pause(edit self) { @due = Clock.monotonic() + @pause }

// A failure to renumber doesn't end the watch. It's tried again after each pause.
fn Watcher.settle(edit self) {
  Progress { settled, page, outcome } = @try_to_settle() catch e {
    complaint = "{e}"
    if e is not folder.Trouble(:changed_meanwhile) and complaint != @last_complaint {
      Log.line("running-order: can't renumber yet: {e}")
      @last_complaint = complaint
    }

    return @start_pause()
  }

  (@due, @last_complaint) = (none, "")
  @track_stamps = Set.of(settled.show.tracks.map(track => track.file.stamp))
  @bare_tracks = Set()
  news = report.renames(settled.renames) + outcome.announcement()
  if page != @last_page or not news.is_empty() {
    io.write_stdout("{news}{page}\n")
    @last_page = page
  }

  if outcome is :not_saved(why) {
    if why != @last_not_saved { Log.line("running-order: {why}") }
    @last_not_saved = why
  } else {
    @last_not_saved = none
  }
}

fn Watcher.try_to_settle(self) -> Progress {
  claim before saved_page.update(_) { @saves_page and folder.settle returned _ }

  // Once a sync has failed, so do all later ones on that handle. So each try opens its own, and
  // checks that the path still leads to the folder that's locked.
  opened = io.Folder.open_to_edit(@path)
  if not file_details.metadata_of(opened).is_same_file(@locked) { fail io.error(@path, :changed) }

  settled = folder.settle(opened)
  page = printouts.running_order(opened, settled.show)
  outcome: Outcome = if @saves_page { saved_page.update(opened) } else { :untouched }
  Progress { settled, page, outcome }
}
