// These tests run the real main on a simulated machine.
import server/scenarios { CommandResult, main_host, run_command }
import ./scenes { drop_in, listing, origins, rename, settle_show, with_settled }

with scenarios

test "a track that's renamed to 1b is inserted, and a second run does nothing" {
  with_settled("01 A.mp3, 02 B.mp3, 03 C.mp3, cover.jpg", () => {
    rename("03 C.mp3", "1b C.mp3")
    expect run_command("settle show")
      == CommandResult { stdout: "Renamed 1b C.mp3 -> 02 C.mp3\nRenamed 02 B.mp3 -> 03 B.mp3\n" }
    expect listing() == "01 A.mp3, 02 C.mp3, 03 B.mp3, cover.jpg"
    expect run_command("settle show") == CommandResult {}
  })
}

test "tracks that have only numbers are swapped and shifted without loss" {
  with_settled("01.mp3, 02.mp3, 03.mp3", () => {
    for (from, to) in [("01.mp3", "x"), ("03.mp3", "01.mp3"), ("x", "03.mp3")] { rename(from, to) }
    drop_in("0.mp3")
    settle_show()
    expect listing() == "01.mp3, 02.mp3, 03.mp3, 04.mp3"
    expect origins() == "0.mp3, 03.mp3, 02.mp3, 01.mp3"
  })
}

test "she can undo a move by giving a track the name that it had" {
  with_settled("01 A.mp3, 02 B.mp3, 03 C.mp3", () => {
    rename("03 C.mp3", "01 C.mp3")
    settle_show()
    rename("02 A.mp3", "01 A.mp3")
    settle_show()
    expect listing() == "01 A.mp3, 02 C.mp3, 03 B.mp3"
  })
}

test "a missing folder and a wrong command line are reported" {
  with_settled("01 A.mp3", () => {
    expect run_command("settle nowhere") == CommandResult {
      exit_code: 1,
      stderr: "running-order: \"nowhere\": no such file or folder\n",
    }

    expect run_command("settle").exit_code == 2
  })
}

test "a name can't garble the terminal" {
  with_settled("01 A.mp3", () => {
    drop_in("B\u{1b}[2J\n.mp3, 7 \u{1b}.txt")
    for command in ["print", "settle"] {
      printed = run_command("{command} show").stdout
      expect printed.contains("[2J") and not printed.contains("\u{1b}")
    }
  })
}

test "names that differ only in case don't collide on a disk that ignores it" {
  with_settled("01 tango.mp3, 02 Tango.mp3, 02 TANGO.txt", () => {
    main_host().edit_disk((edit disk) => { disk.ignores_case = true })
    rename("02 Tango.mp3", "0 Tango.mp3")
    settle_show()
    expect listing() == "01 Tango.mp3, 01 Tango.txt, 02 tango.mp3"
    expect origins() == "02 Tango.mp3, 02 TANGO.txt, 01 tango.mp3"
  })
}
