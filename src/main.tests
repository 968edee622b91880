// These tests run the real main on a simulated machine.
import server/scenarios { CommandResult, run_command }
import ./scenes { drop_in, listing, origins, remove, rename, write }

with scenarios

fn with_settled(names: Str, scene: fn()) {
  scenarios.run(main, autostart: false, () => {
    drop_in(names)
    settle()
    scene()
  })
}

fn settle() { expect run_command("settle show").exit_code == 0 }

test "a track that's renamed to 1b is inserted, and a second run does nothing" {
  with_settled("01 A.mp3, 02 B.mp3, 03 C.mp3, cover.jpg", () => {
    rename("03 C.mp3", "1b C.mp3")
    expect run_command("settle show")
      == CommandResult { stdout: "Renamed 1b C.mp3 -> 02 C.mp3\nRenamed 02 B.mp3 -> 03 B.mp3\n" }
    expect listing() == "01 A.mp3, 02 C.mp3, 03 B.mp3, cover.jpg"
    expect run_command("settle show") == CommandResult {}
  })
}

test "tracks that have only numbers are swapped and shifted without loss" {
  with_settled("01.mp3, 02.mp3, 03.mp3", () => {
    for (from, to) in [("01.mp3", "x"), ("03.mp3", "01.mp3"), ("x", "03.mp3")] { rename(from, to) }
    drop_in("0.mp3")
    settle()
    expect listing() == "01.mp3, 02.mp3, 03.mp3, 04.mp3"
    expect origins() == "0.mp3, 03.mp3, 02.mp3, 01.mp3"
  })
}

test "she can undo a move by giving a track the name that it had" {
  with_settled("01 A.mp3, 02 B.mp3, 03 C.mp3", () => {
    rename("03 C.mp3", "01 C.mp3")
    settle()
    rename("02 A.mp3", "01 A.mp3")
    settle()
    expect listing() == "01 A.mp3, 02 C.mp3, 03 B.mp3"
  })
}

test "a damaged memory stops the renumbering until it's deleted" {
  with_settled("01 A.mp3", () => {
    drop_in("5 B.mp3")
    write(folder.saved_name, "\{")
    refusal = run_command("settle show")
    expect refusal.exit_code == 1 and refusal.stderr.contains("is damaged")
    expect listing() == "01 A.mp3, 5 B.mp3"

    remove(folder.saved_name)
    settle()
    expect listing() == "01 A.mp3, 02 B.mp3"
  })
}

test "a missing folder and a wrong command line are reported" {
  with_settled("01 A.mp3", () => {
    expect run_command("settle nowhere") == CommandResult {
      exit_code: 1,
      stderr: "running-order: \"nowhere\": no such file or folder\n",
    }

    expect run_command("settle").exit_code == 2
  })
}
