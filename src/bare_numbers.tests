// What the real main does when she renames a track to just a number.
import server/scenarios { CommandResult, run_command }
import ./scenes {
  contents, duplicate, hard_link, listing, remove, rename, settle_show, visible_names, with_settled,
  write,
}

with scenarios

fn with_five_tracks(scene: fn()) {
  stems = ["01 Opening", "02 Tango", "03 Waltz", "04 Duet", "05 Finale"]
  with_settled(stems.map(stem => "{stem}.mp3, {stem}.txt").join(", "), scene)
}

test "a track that's renamed to just a number keeps its title, its extension and its notes" {
  name = each("4", "4.mp3", "4b", "4b.mp3", "4.5", "4.5.mp3", "4b Tango", "4.5-tango")
  with_five_tracks(() => {
    rename("02 Tango.mp3", name)
    page = run_command("print show").stdout
    expect page.contains("\n04  Tango ") and page.contains("haven't been renumbered")
    expect not page.contains("without a track")
    settle_show()
    stems = ["01 Opening", "02 Waltz", "03 Duet", "04 Tango", "05 Finale"]
    expect listing() == stems.map(stem => "{stem}.mp3, {stem}.txt").join(", ")
    expect contents("04 Tango.mp3") == "02 Tango.mp3" and contents("04 Tango.txt") == "02 Tango.txt"
  })
}

test "a track whose title has a dot gets that title and its extension back" {
  name = each("2", "02", "02 - Mr. Blue Sky", "1b Mr. Blue Sky", "1.5 Mr. Blue Sky")
  with_settled("01 A.mp3, 02 - Mr. Blue Sky.WAV, 02 - Mr. Blue Sky.txt", () => {
    rename("02 - Mr. Blue Sky.WAV", name)
    expect run_command("print show").stdout.contains("haven't been renumbered")
    expect run_command("settle show").stdout == "Renamed {name} -> 02 - Mr. Blue Sky.WAV\n"
  })
}

test "notes that she renames to the same bare number as their track come along" {
  name = each("0b", "0.5")
  with_settled("01 A.mp3, 02 B.mp3, 02 B.txt", () => {
    rename("02 B.mp3", name)
    rename("02 B.txt", "{name}.txt")
    settle_show()
    expect listing() == "01 B.mp3, 01 B.txt, 02 A.mp3"
  })
}

test "a name that's neither a track's nor a number takes a track out, and no later number brings it back" {
  name = each("01 A.mp3.bak", "01 A.webm", "1b Z", "1.bak", "A", "1999", ".1b")
  with_settled("01 A.mp3, 02 B.mp3", () => {
    rename("01 A.mp3", name)
    expect run_command("settle show").stdout == "Renamed 02 B.mp3 -> 01 B.mp3\n"
    rename(name, "1b")
    expect run_command("settle show") == CommandResult {}
  })
}

test "a new file or a copy with no extension is never renamed, whatever becomes of the track" {
  (name, is_copy) = (each("1b", "1b B"), each(true, false))
  fate = each("02 B.mp3", "0 Z.mp3", "0", "B.bak")
  with_settled("01 A.mp3, 02 B.mp3", () => {
    if is_copy { duplicate("02 B.mp3", name) } else { write(name, "02 B.mp3") }
    if fate != "02 B.mp3" { rename("02 B.mp3", fate) }
    settle_show()
    expect visible_names().has(name)
    expect visible_names().count(each_name => each_name.ends_with(".mp3"))
      == if fate == "B.bak" { 1 } else { 2 }
  })
}

test "a hard link with no extension isn't taken for its track, even once that has gone" {
  with_settled("01 A.mp3, 02 B.mp3", () => {
    hard_link("02 B.mp3", each("0", "0 B"))
    expect run_command("settle show") == CommandResult {}
    remove("02 B.mp3")
    expect run_command("settle show") == CommandResult {}
  })
}
