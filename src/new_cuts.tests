// Which notes the real main gives a new cut that arrives with its own.
import server/scenarios { CommandResult, run_command }
import ./scenes { contents, drop_in, listing, remove, settle_show, with_settled, write }

with scenarios

test "notes that arrive with a new cut are its notes, and the deleted track's are listed" {
  stem = each("03 Tango", "Tango")
  with_settled("01 A.mp3, 02 Tango.mp3, 02 Tango.txt, 03 B.mp3", () => {
    remove("02 Tango.mp3")
    drop_in("{stem}.mp3")
    write("{stem}.txt", "Dancers: Ava\nCostume: gold\n")
    expect run_command("print show").stdout.contains("  Tango  gold     Ava\n")
    settle_show()

    (number, old_notes) = if stem == "Tango" {
      ("02", "unused 02 Tango.txt")
    } else {
      ("03", "02 Tango.txt")
    }

    page = run_command("print show").stdout
    expect page.contains("\n{number}  Tango  gold     Ava\n")
    expect page.ends_with("\nNotes without a track: {old_notes}\n")
    expect contents(old_notes) == "02 Tango.txt"
  })
}

test "an untitled new cut gets its new notes, under the name of those that she deleted" {
  with_settled("01.wav, 02.wav, 02.txt, 03.wav", () => {
    remove("02.wav")
    remove("02.txt")
    drop_in("02.m4a, 02.txt")
    expect run_command("settle show") == CommandResult {}
    expect listing() == "01.wav, 02.m4a, 02.txt, 03.wav"
  })
}
