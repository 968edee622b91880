// running-order settle|print FOLDER
import cli
import io
import ./folder
import ./report

// No file is ever written or replaced, apart from the saved show. The only name that's ever removed
// is the old one of a file that a crash left with two.
claim never uses files except [
  files.read,
  io.Folder.open_to_edit,
  io.Folder.lock,
  io.Folder.sync,
  io.Folder.rename_new,
  io.Folder.save,
  folder.remove_old_name,
]

claim before io.Folder.save(_, name, _, _, _) { name == ".running-order.json" }

// Keeps a folder of numbered tracks in sequence.
type Command =
  | settle(folder: cli.File)  // renumber the folder once, now
  | print(folder: cli.File)   // print the running order, and change nothing

Command is cli.Cli

data AlreadyRunning {}

AlreadyRunning is Shown {
  fn text(self) -> LogLine { "another running-order is looking after this folder" }
}

// The system releases the lock however this process ends, so a crash never leaves it stale.
fn lock(opened: io.Folder) -> io.Lock {
  opened.lock(0s) catch io.Error { reason: :busy, .. } { fail AlreadyRunning {} }
}

fn run(command: Command) {
  match command {
    :settle(place) => {
      opened = io.Folder.open_to_edit(place.path())
      _lock = lock(opened)
      io.write_stdout(report.renames(folder.settle(opened).renames))
    }
    :print(place) => {
      opened = io.Folder.open_to_read(place.path())
      io.write_stdout(folder.running_order(opened, folder.preview(opened)))
    }
  }
}

fn main() -> u8 {
  command = cli.read<Command>("running-order") catch e { return cli.report(e) }
  run(command) catch e { return io.report(1, "running-order: {e}") }
  0
}
