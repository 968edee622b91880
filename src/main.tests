// The real main's commands and its plainest renumberings, on a simulated machine.
import io
import server/scenarios { CommandResult, main_host, run_command }
import ./scenes {
  drop_in, expect_output, listing, on_machine, origins, rename, settle_show, with_folder,
  with_settled,
}

with scenarios

test "a track that's renamed to 1b is inserted, and a second run does nothing" {
  with_settled("01 A.mp3, 02 B.mp3, 03 C.mp3, cover.jpg", () => {
    rename("03 C.mp3", "1b C.mp3")
    expect run_command("settle show")
      == CommandResult { stdout: "Renamed 1b C.mp3 -> 02 C.mp3\nRenamed 02 B.mp3 -> 03 B.mp3\n" }
    expect listing() == "01 A.mp3, 02 C.mp3, 03 B.mp3, cover.jpg"
    expect run_command("settle show") == CommandResult {}
  })
}

test "a new folder is numbered by its names, and then takes new cuts and their notes" {
  with_folder(
    "0 Intro.mp3, 2 Tango.mp3, 2 Tango.pdf, 2b-Kick.WAV, 3.5_Solo.m4a, 3.5_Solo.md",
    () => {
      drop_in("10 Finale.mp3, 80s Medley.mp3, 1999.mp3")
      first_renames = """
        Renamed 0 Intro.mp3 -> 01 Intro.mp3
        Renamed 2 Tango.mp3 -> 02 Tango.mp3
        Renamed 2 Tango.pdf -> 02 Tango.pdf
        Renamed 2b-Kick.WAV -> 03-Kick.WAV
        Renamed 3.5_Solo.m4a -> 04_Solo.m4a
        Renamed 3.5_Solo.md -> 04_Solo.md
        Renamed 10 Finale.mp3 -> 05 Finale.mp3
        Renamed 1999.mp3 -> 06 1999.mp3
        Renamed 80s Medley.mp3 -> 07 80s Medley.mp3
        """
      expect_output("settle show", first_renames)

      drop_in("4 Pom.mp3, 4 Pom.txt, 04_Solo.m4a, Finale.txt")
      later_renames = """
        Renamed 4 Pom.mp3 -> 04 Pom.mp3
        Renamed 4 Pom.txt -> 04 Pom.txt
        Renamed 04_Solo.m4a -> 05_Solo.m4a
        Renamed 04_Solo.md -> 05_Solo.md
        Renamed 05 Finale.mp3 -> 06 Finale.mp3
        Renamed Finale.txt -> 06 Finale.txt
        Renamed 06 1999.mp3 -> 07 1999.mp3
        Renamed 07 80s Medley.mp3 -> 08 80s Medley.mp3
        """
      expect_output("settle show", later_renames)
    },
  )
}

test "tracks that have only numbers are swapped and shifted without loss" {
  with_settled("01.mp3, 02.mp3, 03.mp3", () => {
    for (from, to) in [("01.mp3", "x"), ("03.mp3", "01.mp3"), ("x", "03.mp3")] { rename(from, to) }
    drop_in("0.mp3")
    settle_show()
    expect listing() == "01.mp3, 02.mp3, 03.mp3, 04.mp3"
    expect origins() == "0.mp3, 03.mp3, 02.mp3, 01.mp3"
  })
}

test "she can undo a move by giving a track the name that it had" {
  with_settled("01 A.mp3, 02 B.mp3, 03 C.mp3", () => {
    rename("03 C.mp3", "01 C.mp3")
    settle_show()
    rename("02 A.mp3", "01 A.mp3")
    settle_show()
    expect listing() == "01 A.mp3, 02 C.mp3, 03 B.mp3"
  })
}

test "nothing is renamed if a subfolder has a name that a track needs" {
  with_folder("1 Opening.mp3, 2 Tango.mp3", () => {
    on_machine(() => io.make_folders("show/02 Tango.mp3"))
    drop_in("02 Tango.mp3/old.mp3")
    refusal = run_command("settle show")
    expect refusal.exit_code == 1
      and refusal.stdout == ""
      and refusal.stderr.contains("02 Tango.mp3")
    expect listing() == "02 Tango.mp3, 1 Opening.mp3, 2 Tango.mp3"
  })
}

test "a missing folder and a wrong command line are reported" {
  with_settled("01 A.mp3", () => {
    expect run_command("settle nowhere") == CommandResult {
      exit_code: 1,
      stderr: "running-order: \"nowhere\": no such file or folder\n",
    }

    expect run_command("settle").exit_code == 2
  })
}

test "a name can't garble the terminal" {
  with_settled("01 A.mp3", () => {
    drop_in("B\u{1b}[2J\n.mp3, 7 \u{1b}.txt")
    for command in ["print", "settle"] {
      printed = run_command("{command} show").stdout
      expect printed.contains("[2J") and not printed.contains("\u{1b}")
    }
  })
}

test "names that differ only in case don't collide on a disk that ignores it" {
  with_settled("01 tango.mp3, 02 Tango.mp3, 02 TANGO.txt", () => {
    main_host().edit_disk((edit disk) => { disk.ignores_case = true })
    rename("02 Tango.mp3", "0 Tango.mp3")
    settle_show()
    expect listing() == "01 Tango.mp3, 01 Tango.txt, 02 tango.mp3"
    expect origins() == "02 Tango.mp3, 02 TANGO.txt, 01 tango.mp3"
  })
}
