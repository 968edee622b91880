// The real main never takes Roster.txt, or the page in Running order.txt, for a track's notes.
import file_details
import server/scenarios { CommandResult, run_command }
import ./scenes {
  contents, drop_in, listing, on_machine, rename, settle_show, symbolic_link, with_folder,
  with_settled, write,
}

with scenarios

test "the roster is never taken for the notes of a track with its name" {
  roster_name = each("roster.txt", "Roster.txt", "ROSTER.TXT")
  track = each("1 Roster.mp3", "Roster.mp3")
  with_folder(track, () => {
    write(roster_name, "Ava\n")
    expect run_command("settle show")
      == CommandResult { stdout: "Renamed {track} -> 01 Roster.mp3\n" }
    expect listing() == "01 Roster.mp3, {roster_name}" and contents(roster_name) == "Ava\n"
  })
}

test "notes that she renames to the roster leave their track" {
  with_settled("01 Roster.mp3, 01 Roster.txt, 02 B.mp3", () => {
    rename("01 Roster.txt", "Roster.txt")
    rename("02 B.mp3", "0 B.mp3")
    settle_show()
    expect listing() == "01 B.mp3, 02 Roster.mp3, Roster.txt"
  })
}

test "a roster that's a link to a track's notes doesn't stop a renumbering" {
  with_settled("01 A.mp3, 01 A.txt", () => {
    symbolic_link("01 A.txt", "Roster.txt")
    drop_in("0 B.mp3")
    settle_show()
    expect listing() == "01 B.mp3, 02 A.mp3, 02 A.txt, Roster.txt"
  })
}

test "a page in the folder is never taken for the notes of a track with its name" {
  (track, remark) = (each("1 Running order.mp3", "Running order.mp3"), each("", "Dancers: Ava\n"))
  with_folder(track, () => {
    page = run_command("print show").stdout
    write("Running order.txt", page + remark)
    expect run_command("print show").stdout == page
    expect run_command("settle show")
      == CommandResult { stdout: "Renamed {track} -> 01 Running order.mp3\n" }
    expect contents("Running order.txt") == page + remark
  })
}

test "her own notes under the page's name still go with their track" {
  text = each("", "Dancers: Ava\n", "Running order\n# Act one\nDancers: Ava\n")
  with_settled("01 Running order.mp3", () => {
    write("Running order.txt", text)
    settle_show()
    expect listing() == "01 Running order.mp3, 01 Running order.txt"
    expect contents("01 Running order.txt") == text
  })
}

test "a file with the page's name that can't be read is left alone, and stops no renumbering" {
  with_settled("01 Running order.mp3", () => {
    drop_in("0 B.mp3, Running order.txt")
    on_machine(() => file_details.chmod("show/Running order.txt", 0))
    settle_show()
    expect listing() == "01 B.mp3, 02 Running order.mp3, Running order.txt"
  })
}
