import file_details
import io
import tasks
import server/scenarios { HostProcess, run_command, set_disk_fault, start_command, wait }
import ./scenes {
  contents, drop_in, during, listing, on_machine, origins, remove, rename, with_folder,
  with_machine, write,
}

with scenarios

const three_tracks = "01 A.mp3, 02 B.mp3, 03 C.mp3"

fn watching(names: Str, scene: fn(HostProcess)) { watching_by("watch show", names, scene) }

fn watching_by(command: Str, names: Str, scene: fn(HostProcess)) {
  with_folder(names, () => {
    process = start_command(command)
    wait(1m)
    scene(process)
  })
}

test "the watcher renumbers after a pause, prints the new order once, and then leaves the folder alone" {
  watching(three_tracks, process => {
    first_order = process.stdout()
    expect first_order.starts_with("Running order\n")

    rename("03 C.mp3", "1b C.mp3")
    wait(9s)
    expect listing() == "01 A.mp3, 02 B.mp3, 1b C.mp3"
    wait(2s)
    expect listing() == "01 A.mp3, 02 C.mp3, 03 B.mp3"
    wait(5m)
    expect listing() == "01 A.mp3, 02 C.mp3, 03 B.mp3"
    expect process.stdout().trim_prefix(first_order) == """
      Renamed 1b C.mp3 -> 02 C.mp3
      Renamed 02 B.mp3 -> 03 B.mp3
      Running order
      #   Track  Costume  Dancers
      01  A      ?        (none listed)
      02  C      ?        (none listed)
      03  B      ?        (none listed)


      """
    expect process.stderr() == ""
  })
}

test "each change starts the pause again, so a slow swap is still a swap" {
  watching("01.mp3, 02.mp3, 03.mp3", _ => {
    for (from, to) in [("01.mp3", "x.mp3"), ("03.mp3", "01.mp3"), ("x.mp3", "03.mp3")] {
      rename(from, to)
      wait(8s)
    }

    wait(1m)
    expect origins() == "03.mp3, 02.mp3, 01.mp3"
  })
}

test "each rename of a track that has lost its extension starts the pause again" {
  watching(three_tracks, _ => {
    for (from, to) in [("01 A.mp3", "2"), ("2", "2.5"), ("2.5", "x"), ("x", "3b"), ("3b", "2b")] {
      rename(from, to)
      wait(8s)
    }

    wait(3s)
    expect listing() == "01 B.mp3, 02 A.mp3, 03 C.mp3"
  })
}

test "a download puts the renumbering off, and an unrelated file doesn't" {
  is_download = each(true, false)
  watching(three_tracks, _ => {
    remove("01 A.mp3")
    for _ in 0..5 {
      write(if is_download { "D.mp3.part" } else { "watcher.log" }, "")
      wait(5s)
    }

    expect listing().starts_with(if is_download { "02 B.mp3" } else { "01 B.mp3" })
  })
}

// Writes "new" to a file, after a stall, and then gives that file the name.
fn download(name: Str, working_name: Str, stall: Duration) {
  on_machine(() => {
    file = io.open_to_write("show/{working_name}")
    _ = tasks.sleep(stall)
    file.write_at(0, "new")
    file.resize(3)
    if working_name != name { io.rename("show/{working_name}", "show/{name}") }
  })
}

test "a download that stalls doesn't leave an empty track in the show" {
  watching(three_tracks, _ => {
    write("D.mp3", "")  // Firefox keeps the name like this.
    download("D.mp3", "D.mp3.part", 1m)
    wait(1m)
    expect listing() == "{three_tracks}, 04 D.mp3"
  })
}

test "however a cut arrives, and however slowly, it's in the show once" {
  ending = each("", ".part", ".crdownload")
  stall = each(1s, 15s, 5m)
  (name, keeps_name) = each(("1b D.mp3", false), ("1b D.mp3", true), ("02 B.mp3", false))
  watching(three_tracks, _ => {
    rename("03 C.mp3", "0 C.mp3")
    if keeps_name { write(name, "") }
    download(name, name + ending, stall)
    wait(1m)
    expect origins()
      == "03 C.mp3, 01 A.mp3, new{if name == "02 B.mp3" { "" } else { ", 02 B.mp3" }}"
  })
}

test "an edit of the notes prints the order again" {
  watching(three_tracks, process => {
    for name in ["01 A.txt", "02 B.txt"] { write(name, "Dancers: Ava") }
    wait(11s)
    expect process.stdout().count("Quick change for Ava") == 1
  })
}

test "the page is printed again when a numbered file comes or goes" {
  watching(three_tracks, process => {
    line = "Not in the running order: 02b Salsa.webm\n"
    if each(true, false) {
      on_machine(() => io.open_to_write("show/02b Salsa.webm").add("x"))
    } else {
      drop_in("Salsa.webm")
      rename("Salsa.webm", "02b Salsa.webm")
    }

    wait(11s)
    expect process.stdout().count("Running order") == 2 and process.stdout().ends_with("{line}\n")
    if each(true, false) {
      remove("02b Salsa.webm")
    } else {
      rename("02b Salsa.webm", "Salsa.webm")
    }

    wait(11s)
    expect process.stdout().count("Running order") == 3 and process.stdout().count(line) == 1
  })
}

test "numbered files that keep coming and going don't put a renumbering off, or bring it forward" {
  ending = each("", " Salsa.webm")
  watching(three_tracks, _ => {
    drop_in("9{ending}")
    wait(5s)
    remove("01 A.mp3")
    for number in 4..7 {
      drop_in("{number}{ending}")
      rename("{number}{ending}", "{number}b{ending}")
      wait(3s)
    }

    expect listing().starts_with("02 B.mp3")
    wait(2s)
    expect listing().starts_with("01 B.mp3")
  })
}

test "an obstacle is reported once, and the request is met when it has gone" {
  watching(three_tracks, process => {
    on_machine(() => io.make_folders("show/02 C.mp3"))
    rename("03 C.mp3", "1b C.mp3")
    wait(2m)
    expect listing() == "01 A.mp3, 02 B.mp3, 02 C.mp3, 1b C.mp3"
    expect process.stderr().count("isn't a file, and a track needs that name") == 1

    remove("02 C.mp3")
    wait(11s)
    expect listing() == "01 A.mp3, 02 C.mp3, 03 B.mp3"
  })
}

test "whatever fails during a watch, her request is met once" {
  watching("01.mp3, 01.txt, 02.mp3, 03.mp3", process => {
    rename("01.mp3", "2b.mp3")
    simulate(() => wait(25s))
    if process.exit_code() is not none { _ = start_command("watch show") }
    wait(1m)
    expect listing() == "01.mp3, 02.mp3, 02.txt, 03.mp3"
    expect origins() == "02.mp3, 01.mp3, 01.txt, 03.mp3"
  })
}

test "a signal doesn't leave the folder half renumbered" {
  watching("01.mp3, 02.mp3", process => {
    drop_in("0.mp3")
    _ = during(100, () => wait(11s), () => { process.signal(:term) })
    expect process.wait_for_exit(1m) == 143
    expect listing() is "0.mp3, 01.mp3, 02.mp3" | "01.mp3, 02.mp3, 03.mp3"
  })
}

test "nothing else may renumber a folder that's being watched, but it can be printed" {
  watching(three_tracks, _ => {
    refusal = run_command(each("watch show", "settle show"))
    expect refusal.exit_code == 1 and refusal.stderr.contains("another running-order")
    expect run_command("print show").exit_code == 0
    expect run_command("watch show --pause 0s").exit_code == 2
  })
}

test "the watch ends when the folder is moved away" {
  watching(three_tracks, process => {
    on_machine(() => io.rename("show", "old"))
    expect process.wait_for_exit(1m) == 1
  })
}

test "the watch ends when the folder has been emptied, removed and made again" {
  watching("01 A.mp3", process => {
    for name in ["01 A.mp3", folder.saved_name] {
      remove(name)
      wait(1m)
    }

    on_machine(() => io.remove("show"))
    drop_in("B.mp3")
    expect process.wait_for_exit(1m) == 1
  })
}

type Departure = moved | parent_moved | removed_at_once | removed_later | link_repointed

fn depart(departure: Departure) {
  match departure {
    :moved => io.rename("top/show", "top/old")
    :parent_moved => io.rename("top", "old")
    :removed_at_once => io.remove_tree("top/show")
    :removed_later => {
      for name in io.list_names("top/show") { io.remove("top/show/{name}") }
      _ = tasks.sleep(1s)
      io.remove("top/show")
    }
    :link_repointed => {
      io.remove("way")
      file_details.make_symlink("elsewhere", "way")
    }
  }
}

test "however the path stops leading to the watched folder, the watch ends" {
  (departure, is_replaced) = (each(Departure.all), each(false, true))
  with_machine(() => {
    on_machine(() => {
      io.make_folders("top/show")
      file_details.make_symlink("top", "way")
    })

    process = start_command("watch way/show")
    wait(1m)
    expect process.exit_code() is none
    on_machine(() => {
      depart(departure)
      if is_replaced {
        for top in ["top", "elsewhere"] { io.make_folders("./{top}/show") }
      }
    })

    expect process.wait_for_exit(1m) == 1
  })
}

test "the page is printed again one pause after the roster comes, changes or goes" {
  name = each("Roster.txt", "roster.TXT")
  watching(three_tracks, process => {
    for step in 1..=3 {
      match step {
        1 => write(name, "Ava\n")
        2 => on_machine(() => io.open_to_write("show/{name}").add("Bea\n"))
        else => remove(name)
      }

      wait(9s)
      expect process.stdout().count("Running order") == step
      wait(2s)
      expect process.stdout().count("Running order") == step + 1
      wait(1m)
    }

    expect process.stdout().count("Running order") == 4
  })
}

test "a roster that keeps changing doesn't put a renumbering off, or bring it forward" {
  watching(three_tracks, _ => {
    write("Roster.txt", "Ava")
    wait(5s)
    remove("01 A.mp3")
    for number in 0..3 {
      write("Roster.txt", "Ava {number}")
      wait(3s)
    }

    expect listing().starts_with("02 B.mp3")
    wait(2s)
    expect listing().starts_with("01 B.mp3")
  })
}

const page_file = "Running order.txt"
const saved = "Saved Running order.txt\n"

fn saving(scene: fn(HostProcess)) { watching_by("watch show --save", three_tracks, scene) }

fn page() -> Text { run_command("print show").stdout }

test "with --save, each new page is saved once, between the renames and the page that's printed" {
  saving(process => {
    var printed = "{saved}{page()}\n"
    for step in 0..5 {
      expect process.stdout() == printed and contents(page_file) == page()
      match step {
        0 => {
          rename("03 C.mp3", "1b C.mp3")
          printed.add("Renamed 1b C.mp3 -> 02 C.mp3\nRenamed 02 B.mp3 -> 03 B.mp3\n")
        }
        1 => write("01 A.txt", "Dancers: Ava")
        2 => write("Roster.txt", "Bea")
        3 => drop_in("4 Video.webm")
        else => remove(page_file)
      }

      wait(11s)
      expect contents(page_file) == page()
      printed.add("{saved}{page()}\n")
      wait(5m)
    }

    expect process.stdout() == printed and process.stderr() == ""
  })
}

test "without --save, the watcher leaves a page as it is, and writes none" {
  watching(three_tracks, process => {
    expect listing() == three_tracks
    first = page()
    write(page_file, first)
    drop_in("0 Running order.mp3")
    wait(1m)
    expect contents(page_file) == first and not process.stdout().contains("Saved")
  })
}

test "the saved page waits for an obstacle to go" {
  saving(_ => {
    first = contents(page_file)
    on_machine(() => io.make_folders("show/02 C.mp3"))
    rename("03 C.mp3", "1b C.mp3")
    wait(2m)
    expect contents(page_file) == first

    remove("02 C.mp3")
    wait(11s)
    expect contents(page_file) == page() and page() != first
  })
}

test "a page that isn't saved is reported once each time, and the watcher carries on" {
  saving(process => {
    for round in 1..=2 {
      write(page_file, "Doors at 7")
      for title in ["D", "E"] {
        drop_in("{title}{round}.mp3")
        wait(1m)
        expect process.stdout().ends_with("{title}{round}.mp3\n{page()}\n")
      }

      expect contents(page_file) == "Doors at 7"
      expect process.stderr().lines().size == round
      expect process.stderr().count("running-order: can't save Running order.txt: it has") == round

      remove(page_file)
      wait(11s)
      expect contents(page_file) == page()
    }
  })
}

test "a full disk is reported once, and the page is saved when the folder next settles" {
  saving(process => {
    first = contents(page_file)
    drop_in("4 Video.webm")
    set_disk_fault(:full)
    wait(1m)
    rename("4 Video.webm", "5 Video.webm")
    wait(1m)
    set_disk_fault(:ok)
    wait(1m)
    expect contents(page_file) == first
    expect process.stderr().lines() is [line] and line.contains("can't save Running order.txt")

    rename("5 Video.webm", "6 Video.webm")
    wait(11s)
    expect contents(page_file) == page()
  })
}

test "whatever fails during watch --save, the page is right once the folder has settled again" {
  saving(process => {
    rename("01 A.mp3", "2b A.mp3")
    simulate(() => wait(25s))
    if process.exit_code() is not none { _ = start_command("watch show --save") }
    drop_in("D.mp3")
    wait(1m)
    expect listing() == "01 B.mp3, 02 A.mp3, 03 C.mp3, 04 D.mp3, Running order.txt"
    expect contents(page_file) == page()
  })
}

test "the old cut's notes are named on the page once she has deleted it" {
  watching("01 Opening.mp3, 02 Tango.mp3, 02 Tango.txt, 07 Gone.txt", process => {
    drop_in("2b Tango.mp3")
    wait(1m)
    remove("02 Tango.mp3")
    wait(1m)
    expect process.stdout().ends_with("""
      02  Tango    ?        (none listed)
      Notes without a track: 07 Gone.txt
      Notes without a track: unused 02 Tango.txt


      """)
  })
}
