// running-order watch|settle|print|sheets FOLDER
import cli
import io
import sockets
import tasks
import ./folder
import ./printouts
import ./report
import ./saved_page
import ./watcher

// No file is ever written or replaced, apart from the saved show, the page and its checksums. The
// only name that's ever removed is the old one of a file that a crash left with two.
claim never uses files except [
  files.read,
  io.Folder.open_to_edit,
  io.Folder.lock,
  io.Folder.sync,
  io.Folder.rename_new,
  io.Folder.save,
  io.Folder.save_new,
  io.Folder.remove,
]

claim never uses io.Folder.remove except [folder.remove_old_name]
claim never uses io.Folder.rename_new except [folder.make_rename]
claim never uses folder.make_rename except [folder.make_step]
claim never uses io.Folder.save except [folder.save, saved_page.record, saved_page.replace_page]
claim never uses io.Folder.save_new except [saved_page.add_page]
claim never uses saved_page.keep except [saved_page.update]
claim never uses saved_page.add_page except [saved_page.keep]
claim never uses saved_page.replace_page except [saved_page.keep]
claim never uses saved_page.update except [settle_once, watcher.Watcher.try_to_settle]

claim before io.Folder.save(_, name, _, _, _) {
  name is ".running-order.json" | ".running-order.pages" | "Running order.txt"
}

// Keeps a folder of numbered tracks in sequence.
type Command =
  | watch(folder: cli.File, Watch)         // renumber the folder whenever its changes pause
  | settle(folder: cli.File, Settle)       // renumber the folder once, now
  | print(folder: cli.File)                // print the running order, and change nothing
  | sheets(folder: cli.File, name: Text?)  // print each dancer's tracks, or just those of NAME

data Watch {
  pause: Pause = 10s,  // how long the folder has to be quiet
  save: Bool,          // keep the running order in the folder, as Running order.txt
}

data Settle {
  save: Bool,  // keep the running order in the folder, as Running order.txt
}

type Pause = Duration where it > 0s, "must be more than 0s"

Command is cli.Cli
Watch is cli.Cli { pause as "--pause DURATION" }
Settle is cli.Cli

// How long a renumbering has to finish after a signal. If it's cut short, the next run finishes it.
const grace = 30s

data AlreadyRunning {}

AlreadyRunning is Shown {
  fn text(self) -> LogLine { "another running-order is looking after this folder" }
}

// The system releases the lock however this process ends, so a crash never leaves it stale.
fn lock(opened: io.Folder) -> io.Lock {
  opened.lock(0s) catch io.Error { reason: :busy, .. } { fail AlreadyRunning {} }
}

fn settle_once(opened: io.Folder, options: Settle) {
  // The page is only saved with --save, and once the folder has settled.
  claim before saved_page.update(_) { options.save and folder.settle returned _ }
  claim if succeeds and options.save {
    last saved_page.update returned outcome and outcome is not :not_saved(_)
  }

  renames = report.renames(folder.settle(opened).renames)
  outcome: saved_page.Outcome = if options.save { saved_page.update(opened) } else { :untouched }
  io.write_stdout(renames + outcome.announcement())
  if outcome is :not_saved(why) { fail why }
}

fn run(command: Command) {
  match command {
    :watch(place, options) => {
      opened = io.Folder.open_to_edit(place.path())
      _lock = lock(opened)
      watcher.watch(place.path(), opened, options.pause, options.save)
    }
    :settle(place, options) => {
      opened = io.Folder.open_to_edit(place.path())
      _lock = lock(opened)
      tasks.uncanceled(forever, () => settle_once(opened, options))
    }
    :print(place) => {
      opened = io.Folder.open_to_read(place.path())
      io.write_stdout(printouts.running_order(opened, folder.preview(opened)))
    }
    :sheets(place, name) =>
      io.write_stdout(printouts.sheets(io.Folder.open_to_read(place.path()), name))
  }
}

fn main() -> u8 {
  command = cli.read<Command>("running-order") catch e { return cli.report(e) }
  (exit_code, received) = sockets.until_signal([:int, :term, :hup], grace, () => {
    run(command) catch e { return io.report(1, "running-order: {e}") }
    0
  })

  if received is some(signal) { Signals.exit_with_signal(signal) }
  exit_code
}
