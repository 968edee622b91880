// These tests run the real main on a simulated machine, with `--save`.
import file_details
import io
import tasks
import server/scenarios { CommandResult, kill, main_host, power_loss, read_file, run_command }
import ./folder
import ./scenes {
  contents, drop_in, during, listing, on_machine, remove, rename, symbolic_link, with_folder,
  with_settled, write,
}

with scenarios

const saved = "Saved Running order.txt\n"

fn with_saved_page(scene: fn()) {
  with_folder("01 A.mp3, 02 B.mp3", () => {
    expect_saving(saved)
    scene()
  })
}

fn expect_saving(output: Str) {
  expect run_command("settle show --save") == CommandResult { stdout: output }
  expect contents(page_name) == run_command("print show").stdout
}

// Moves B to the front, which stands although the page isn't saved.
fn expect_not_saved(reason: Str) {
  rename("02 B.mp3", "0 B.mp3")
  expect run_command("settle show --save") == CommandResult {
    exit_code: 1,
    stdout: "Renamed 0 B.mp3 -> 01 B.mp3\nRenamed 01 A.mp3 -> 02 A.mp3\n",
    stderr: "running-order: can't save Running order.txt: {reason}\n",
  }

  expect listing() == "01 B.mp3, 02 A.mp3, Running order.txt"
}

fn page_stat() -> io.Stat? { on_machine(() => io.stat("show/Running order.txt")) }

test "the page is saved whenever it has changed, and only with --save" {
  with_folder("1 Opening.mp3, 3 Tango.mp3", () => {
    write("1 Opening.txt", "Dancers: Ava, Bea\nCostume: red\n")
    write("3 Tango.txt", "Dancers: Ava\nCostume: black\n")
    expect_saving("""
      Renamed 1 Opening.mp3 -> 01 Opening.mp3
      Renamed 1 Opening.txt -> 01 Opening.txt
      Renamed 3 Tango.mp3 -> 02 Tango.mp3
      Renamed 3 Tango.txt -> 02 Tango.txt
      {saved}
      """)

    first = page_stat()
    expect_saving("")
    expect page_stat() == first
    expect contents(page_name) == """
      Running order
      #   Track    Costume  Dancers
      01  Opening  red      Ava, Bea
        !! Quick change for Ava: red -> black
      02  Tango    black    Ava

      """

    drop_in("1b Solo.mp3")
    expect_saving("""
      Renamed 1b Solo.mp3 -> 02 Solo.mp3
      Renamed 02 Tango.mp3 -> 03 Tango.mp3
      Renamed 02 Tango.txt -> 03 Tango.txt
      {saved}
      """)

    second = page_stat()
    write("02 Solo.txt", "Dancers: Bea\nCostume: white\n")
    expect run_command("settle show") == CommandResult {}
    expect page_stat() == second
    expect_saving(saved)

    write("Roster.txt", "Ava\nZoë = Bea")
    expect_saving(saved)
  })
}

test "a folder with no tracks gets a page, which comes back if she deletes it" {
  with_folder("cover.jpg", () => {
    expect_saving(saved)
    remove(page_name)
    expect run_command("settle show") == CommandResult {}
    expect listing() == "cover.jpg"
    expect_saving(saved)
  })
}

test "the page has a track's notes in the order of their new names, as print does" {
  with_folder("01 Tango.mp3", () => {
    write("01 Tango.txt", "Dancers: Ava")
    write("Tango.md", "Dancers: Bea")
    expect_saving("Renamed Tango.md -> 01 Tango.md\n{saved}")
  })
}

test "a track called Running order gets her notes, and never the page" {
  with_folder("01 Running order.mp3", () => {
    expect_saving(saved)
    expect_saving("")
    write(page_name, "Dancers: Ava")
    expect_saving("Renamed Running order.txt -> 01 Running order.txt\n{saved}")
    expect contents("01 Running order.txt") == "Dancers: Ava"
  })
}

test "the page stays as it is while the folder can't be renumbered, and is then replaced" {
  with_saved_page(() => {
    first = page_stat()
    rename("02 B.mp3", "0 B.mp3")
    write(folder.saved_name, "\{")
    refusal = run_command("settle show --save")
    expect refusal.exit_code == 1 and refusal.stdout == "" and refusal.stderr.contains("damaged")
    expect page_stat() == first

    remove(folder.saved_name)
    expect_saving("Renamed 0 B.mp3 -> 01 B.mp3\nRenamed 01 A.mp3 -> 02 A.mp3\n{saved}")
  })
}

const hers = "it has been edited, or --save didn't write it. Rename or delete it"

test "her own file, or a page that she has edited, is never replaced" {
  (was_saved, version) = (each(false, true), each(0..5))
  with_folder("01 A.mp3, 02 B.mp3", () => {
    expect run_command(if was_saved { "settle show --save" } else { "settle show" }).exit_code == 0
    page = run_command("print show").stdout
    versions: List<Text> = [
      "",
      "Doors at 7\n",
      "Running order\nA, B\n",
      "{page}Hairspray!\n",
      page.replace("?", "x"),
    ]
    write(page_name, versions[version])
    expect_not_saved(hers)
    expect run_command("settle show --save").exit_code == 1
    expect contents(page_name) == versions[version]

    rename(page_name, "Mine.txt")
    expect_saving(saved)
  })
}

test "the first renumbering stands although she has a file with the page's name" {
  with_folder("0.mp3, 01.mp3, 01.txt", () => {
    write(page_name, "Doors at 7\n")
    outcome = run_command("settle show --save")
    expect outcome.stdout
      == "Renamed 0.mp3 -> 01.mp3\nRenamed 01.mp3 -> 02.mp3\nRenamed 01.txt -> 02.txt\n"
    expect outcome.exit_code == 1 and outcome.stderr.contains("Running order.txt")
    expect contents(page_name) == "Doors at 7\n"
  })
}

test "a page that's up to date is taken over, even if its checksum is lost" {
  is_damaged = each(false, true)
  with_saved_page(() => {
    if is_damaged { write(checksums_name, "\{") } else { remove(checksums_name) }
    expect_saving("")
    drop_in("03 C.mp3")
    expect_saving(saved)
  })
}

test "a subfolder, a link or a read-only page is left as it is" {
  obstacle = each("subfolder", "link", "read-only")
  with_saved_page(() => {
    page = contents(page_name)
    match obstacle {
      "subfolder" => {
        remove(page_name)
        on_machine(() => io.make_folders("show/Running order.txt"))
        expect_not_saved("\"show/Running order.txt\": it's a folder")
      }
      "link" => {
        rename(page_name, ".old")
        symbolic_link(".old", page_name)
        expect_not_saved("\"show/Running order.txt\": it's a symbolic link, which isn't followed")
        expect contents(".old") == page
      }
      else => {
        on_machine(() => file_details.chmod("show/Running order.txt", 0o444))
        expect_not_saved("\"show/Running order.txt\": access is denied")
        expect contents(page_name) == page
      }
    }
  })
}

test "print and sheets don't take --save" {
  with_folder("01 A.mp3, Roster.txt", () => {
    expect run_command(each("print show --save", "sheets show --save")).exit_code == 2
    expect listing() == "01 A.mp3, Roster.txt"
  })
}

const page_path = "show/Running order.txt"

// She has moved B to the front. The scene is passed the page that's there, and the one that's due.
fn with_page_due(scene: fn(Text?, Text)) {
  is_first = each(false, true)
  with_folder("01 A.mp3, 02 B.mp3", () => {
    expect run_command(if is_first { "settle show" } else { "settle show --save" }).exit_code == 0
    rename("02 B.mp3", "0 B.mp3")
    due = """
      Running order
      #   Track  Costume  Dancers
      01  B      ?        (none listed)
      02  A      ?        (none listed)

      """
    scene(read_file(page_path), due)
  })
}

// A third page shows that whichever one was left isn't taken for hers.
fn expect_recovery() {
  drop_in("03 C.mp3")
  expect run_command("settle show --save").exit_code == 0
  expect listing() == "01 B.mp3, 02 A.mp3, 03 C.mp3, Running order.txt"
  expect contents(page_name) == run_command("print show").stdout
}

test "whatever fails, the saved page is the old one or the new, and the next run replaces it" {
  with_page_due((earlier, due) => {
    main_host().edit_disk((edit disk) => { disk.supports_new_renames = each(true, false) })
    outcome = simulate(() => run_command("settle show --save"))
    expect read_file(page_path) == due
      or (read_file(page_path) == earlier and outcome.exit_code != 0)
    expect_recovery()
  })
}

fn during_a_save<R>(act: concurrent fn() -> R) -> R {
  during(160, () => run_command("settle show --save"), act).1
}

test "a page that was saved outlasts a power cut, even if a run that was killed wrote it" {
  with_page_due((_, due) => {
    during_a_save(() => kill())
    expect run_command("settle show --save").exit_code == 0
    power_loss()
    expect read_file(page_path) == due
    expect_recovery()
  })
}

test "a file that she saves under the page's name during a run is kept, if there was no page" {
  with_folder("01 A.mp3", () => {
    during_a_save(() => on_machine(() => {
      // Her editor doesn't take turns with another save, as `write` does.
      file = io.open_to_write("show/Running order.txt")
      file.resize(0)
      file.add("Doors at 7")
    }))

    expect contents(page_name) == "Doors at 7"
  })
}

test "an edit that she saves while the checksums are being written is kept" {
  with_saved_page(() => {
    drop_in("03 C.mp3")
    checksums = contents(checksums_name)
    has_edited = during_a_save(() => {
      is_early = contents(checksums_name) == checksums
      if is_early { write(page_name, "Doors at 7") }
      is_early
    })

    expect (contents(page_name) == "Doors at 7") == has_edited
  })
}

test "an order that she asks for during a run isn't saved until it has settled" {
  with_saved_page(() => {
    during_a_save(() => rename("02 B.mp3", "0 B.mp3"))
    expect not contents(page_name).contains("haven't been renumbered")
    expect_recovery()
  })
}

test "two runs at once save the page once, and print is never disturbed" {
  with_settled("01 A.mp3", () => {
    commands: List<Text> = ["settle show --save", "settle show --save", "print show"]
    results = simulate(only: [], () => tasks.map(commands, command => run_command(command)))
    expect results[0].stdout + results[1].stdout == saved
    expect results[2] == CommandResult { stdout: contents(page_name) }
  })
}
