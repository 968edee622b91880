// Plays the coach on a simulated machine. The show is in the folder "show".
import file_details
import io
import sim
import system
import server/scenarios { CommandResult, main_host, run_command, wait }
import ./main

// Starts a machine with no files and nothing running.
pub fn with_machine(scene: fn()) { scenarios.run(main.main, autostart: false, scene) }

// The names have a comma and a space between them.
pub fn with_folder(names: Str, scene: fn()) {
  with_machine(() => {
    drop_in(names)
    scene()
  })
}

pub fn with_settled(names: Str, scene: fn()) {
  with_folder(names, () => {
    settle_show()
    scene()
  })
}

// A folder with that roster. Each track is a title and its notes, which it doesn't have if they're
// empty.
pub fn with_roster(team: Str, tracks: [(Str, Text)], scene: fn()) {
  with_machine(() => {
    write("Roster.txt", team)
    for position, (title, notes) in tracks {
      drop_in("0{position + 1} {title}.mp3")
      if not notes.is_empty() { write("0{position + 1} {title}.txt", notes) }
    }

    scene()
  })
}

pub fn settle_show() { expect run_command("settle show").exit_code == 0 }

pub fn expect_output(command: Str, output: Str) {
  expect run_command(command) == CommandResult { stdout: "{output}\n" }
}

// Acts just before one of the file operations of `run`, and tries that for each of them. There are
// fewer than `limit`, so it also tries acting afterwards. Returns the results of both.
pub fn during<A, B>(limit: Size, run: concurrent fn() -> A, act: concurrent fn() -> B) -> (A, B) {
  operation = each(1..=limit)
  (outcome, acted) = sim.pause_at_file_operation(operation, 1m, run, _ => act())
  if operation == limit { expect acted is none }  // So none was left out.
  (outcome, acted else act())
}

pub fn on_machine<R: Owned>(act: fn() -> R fails io.Error) -> R {
  main_host().run_function(() => act() catch e { panic("the coach failed: {e}") })
}

fn in_show<R: Owned>(act: fn(io.Folder) -> R fails io.Error) -> R {
  on_machine(() => act(io.Folder.open_or_create("show")))
}

// Each file holds the name that it was first given, so that a test can tell where it has gone.
pub fn drop_in(names: Str) {
  for name in names.split_text(", ") { write(name, name) }
}

pub fn write(name: Str, text: Str) {
  wait(10ms)  // No two files are written at the same instant.
  in_show(show => show.save(name, text))
}

pub fn rename(from: Str, to: Str) { in_show(show => show.rename_new(from, to)) }

// The copy has the size and the time of its original.
pub fn duplicate(from: Str, to: Str) {
  on_machine(() => file_details.copy_new("show/{from}", "show/{to}"))
}

pub fn hard_link(from: Str, at: Str) {
  in_show(show => file_details.make_hard_link_in(show, from, at))
}

pub fn symbolic_link(target: Str, at: Str) {
  in_show(_ => file_details.make_symlink(system.any_path(target), "show/{at}"))
}

pub fn remove(name: Str) { in_show(show => show.remove(name)) }

pub fn visible_names() -> List<Text> {
  in_show(show => show.list_names()).filter(name => not name.starts_with("."))
}

pub fn contents(name: Str) -> Text { in_show(show => show.read_text(name)) }

// What a player hears under that name. Unlike `contents`, it follows a link.
pub fn sound(name: Str) -> Text {
  in_show(_ => io.read_text(system.any_path("show/{name}")) catch _ { "silence" })
}

pub fn listing() -> Text { visible_names().join(", ") }

// What the files were first called, in the order of their names now.
pub fn origins() -> Text { visible_names().map(name => contents(name)).join(", ") }
