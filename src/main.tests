// These tests run the real main on a simulated machine.
import file_details
import io
import json
import server/scenarios { CommandResult, main_host, run_command }
import ./scenes {
  contents, drop_in, duplicate, hard_link, listing, on_machine, origins, remove, rename,
  settle_show, sound, symbolic_link, visible_names, with_folder, with_settled, write,
}
import ./show { Show }

with scenarios

test "a track that's renamed to 1b is inserted, and a second run does nothing" {
  with_settled("01 A.mp3, 02 B.mp3, 03 C.mp3, cover.jpg", () => {
    rename("03 C.mp3", "1b C.mp3")
    expect run_command("settle show")
      == CommandResult { stdout: "Renamed 1b C.mp3 -> 02 C.mp3\nRenamed 02 B.mp3 -> 03 B.mp3\n" }
    expect listing() == "01 A.mp3, 02 C.mp3, 03 B.mp3, cover.jpg"
    expect run_command("settle show") == CommandResult {}
  })
}

test "tracks that have only numbers are swapped and shifted without loss" {
  with_settled("01.mp3, 02.mp3, 03.mp3", () => {
    for (from, to) in [("01.mp3", "x"), ("03.mp3", "01.mp3"), ("x", "03.mp3")] { rename(from, to) }
    drop_in("0.mp3")
    settle_show()
    expect listing() == "01.mp3, 02.mp3, 03.mp3, 04.mp3"
    expect origins() == "0.mp3, 03.mp3, 02.mp3, 01.mp3"
  })
}

test "she can undo a move by giving a track the name that it had" {
  with_settled("01 A.mp3, 02 B.mp3, 03 C.mp3", () => {
    rename("03 C.mp3", "01 C.mp3")
    settle_show()
    rename("02 A.mp3", "01 A.mp3")
    settle_show()
    expect listing() == "01 A.mp3, 02 C.mp3, 03 B.mp3"
  })
}

test "a damaged saved show stops the renumbering until it's deleted" {
  with_settled("01 A.mp3", () => {
    drop_in("5 B.mp3")
    write(folder.saved_name, "\{")
    refusal = run_command("settle show")
    expect refusal.exit_code == 1 and refusal.stderr.contains("is damaged")
    expect listing() == "01 A.mp3, 5 B.mp3"

    remove(folder.saved_name)
    settle_show()
    expect listing() == "01 A.mp3, 02 B.mp3"
  })
}

test "a saved show with a slash in a name is refused as damaged" {
  with_settled("01 A.mp3", () => {
    write(folder.saved_name, contents(folder.saved_name).replace("01 A.mp3", "01 A/B.mp3"))
    rename("01 A.mp3", "2 A.mp3")
    refusal = run_command(each("settle show", "print show"))
    expect refusal.exit_code == 1 and refusal.stderr.contains("is damaged")
  })
}

type Field = name | next | title | notes | stray

test "a saved show is refused as damaged exactly if it holds text that no name could have" {
  text =
    each("", ".", "..", "/", "../x.mp3", "x/y.txt", "\u{0}", "01 A.mp3", "02.mp3", "1.5~", "é\n")
  field = each(Field.all)
  with_settled("01 A.mp3, 01 A.txt, 02.mp3, B.txt", () => {
    var saved = json.decode<Show>(contents(folder.saved_name))
    match field {
      :name => saved.tracks[0].file.name = text
      :next => saved.tracks[0].file.next = text
      :title => saved.tracks[0].title = " {text.replace("/", "\u{0}")}"
      :notes => saved.tracks[0].notes[0].name = text
      :stray => saved.strays[0].name = text
    }

    write(folder.saved_name, json.encode(saved))
    rename("02.mp3", "0.mp3")
    outcome = run_command("settle show")
    is_damaged = text.contains("/") or text.contains("\u{0}")
    expect outcome.stderr.contains("is damaged") == is_damaged
    expect outcome.exit_code == if is_damaged { 1 } else { 0 }
    expect visible_names().size == 4
  })
}

test "a missing folder and a wrong command line are reported" {
  with_settled("01 A.mp3", () => {
    expect run_command("settle nowhere") == CommandResult {
      exit_code: 1,
      stderr: "running-order: \"nowhere\": no such file or folder\n",
    }

    expect run_command("settle").exit_code == 2
  })
}

test "the running order flags quick changes, and says what it couldn't check" {
  with_settled(
    "01 Opening.mp3, 02 Tango.mp3, 03 Duet.mp3, 04.mp3, 05 Finale.mp3, 05 Finale.pdf",
    () => {
      write("01 Opening.txt", "\u{feff}Dancers: Ava, Bea, Cleo\r\nCostume: red\r\n")
      write("02 Tango.md", "Dancers: Ava, Cleo, Di\nCostume: black")
      write("03 Duet.txt", "Dancers: Ava, Di\nCostume: black")
      write("05 Finale.txt", "Dancers: everyone")
      drop_in("09 Waltz.txt, Program.txt")
      expect run_command("print show") == CommandResult {
        stdout: """
          Running order
          #   Track       Costume  Dancers
          01  Opening     red      Ava, Bea, Cleo
            !! Quick change for Ava, Cleo: red -> black
          02  Tango       black    Ava, Cleo, Di
          03  Duet        black    Ava, Di
          04  (untitled)  ?        (none listed)
          05  Finale      ?        everyone
          Notes without a track: 09 Waltz.txt

          """,
      }
    },
  )
}

type Dancer = ava | bea | cleo
type Costume = red | gold

// `dancers` has a Bool for each Dancer.
data Act { dancers: [Bool; 3], is_everyone: Bool, costume: Costume? }

fn Act.has(self, dancer: Dancer) -> Bool { @is_everyone or @dancers[Int(dancer)] }

test "the page flags exactly those who have to change, between the right two tracks" (
  acts: [Act; 5],
) {
  with_settled("01 T0.mp3, 02 T1.mp3, 03 T2.mp3, 04 T3.mp3, 05 T4.mp3", () => {
    for index, act in acts {
      team = Dancer.all.filter(dancer => act.has(dancer)).map(dancer => dancer.name).join(", ")
      write("0{index + 1} T{index}.txt", "Dancers: {if act.is_everyone { "all" } else { team }}")
      if act.costume is some(worn) { write("0{index + 1} T{index}.md", "Costume: {worn.name}") }
    }

    settle_show()
    rename("05 T4.mp3", "2b T4.mp3")
    var expected = List<Text>()
    playing = [0, 1, 4, 2, 3]
    for position, index in playing {
      (first, second) = (acts[playing[max(position - 1, 0)]], acts[index])
      shared = Dancer.all.filter(dancer => first.has(dancer) and second.has(dancer))
      keeps_costume = first.costume is not none and first.costume == second.costume
      if position > 0 and not shared.is_empty() and not keeps_costume {
        named = shared.map(dancer => dancer.name).join(", ")
        who = if first.is_everyone and second.is_everyone { "everyone" } else { named }
        expected.push("  !! Quick change for {who}:")
      }

      expected.push("0{position + 1}  T{index} ")
      if not Dancer.all.any(dancer => second.has(dancer)) { expected.push("  !! Not checked: ") }
    }

    page = run_command("print show").stdout
    lines = page.lines()
    expect lines.size == expected.size + 3
    for index, start in expected { expect lines[index + 2].starts_with(start) }
  })
}

test "print shows the order that she has asked for, and renames nothing" {
  with_settled("01 A.mp3, 02 B.mp3, 03 C.mp3", () => {
    for name in ["01 A.txt", "03 C.txt"] { write(name, "Dancers: Ava") }
    rename("03 C.mp3", "1b C.mp3")
    expect run_command("print show").stdout == """
      Running order
      #   Track  Costume  Dancers
      01  A      ?        Ava
        !! Quick change for Ava: ? -> ?
      02  C      ?        Ava
      03  B      ?        (none listed)
      The files haven't been renumbered to this order yet.

      """
    expect listing() == "01 A.mp3, 01 A.txt, 02 B.mp3, 03 C.txt, 1b C.mp3"
  })
}

test "notes that can't be read are named in the running order" {
  with_settled("01 A.mp3, 01 A.txt", () => {
    on_machine(() => file_details.chmod("show/01 A.txt", 0))
    page = run_command("print show").stdout
    expect page.contains("!! Not checked: show/01 A.txt") and page.count("Not checked") == 1
  })
}

test "a name can't garble the terminal" {
  with_settled("01 A.mp3", () => {
    drop_in("B\u{1b}[2J\n.mp3, 7 \u{1b}.txt")
    for command in ["print", "settle"] {
      printed = run_command("{command} show").stdout
      expect printed.contains("[2J") and not printed.contains("\u{1b}")
    }
  })
}

test "names that differ only in case don't collide on a disk that ignores it" {
  with_settled("01 tango.mp3, 02 Tango.mp3, 02 TANGO.txt", () => {
    main_host().edit_disk((edit disk) => { disk.ignores_case = true })
    rename("02 Tango.mp3", "0 Tango.mp3")
    settle_show()
    expect listing() == "01 Tango.mp3, 01 Tango.txt, 02 tango.mp3"
    expect origins() == "02 Tango.mp3, 02 TANGO.txt, 01 tango.mp3"
  })
}

test "a reprise that's a link to another track isn't left playing a different one" {
  with_settled("01.mp3, 02.mp3", () => {
    symbolic_link("01.mp3", "03 Reprise.mp3")
    settle_show()
    rename("02.mp3", "0.mp3")
    refusal = run_command("settle show")
    expect sound("03 Reprise.mp3") == "01.mp3"
    expect refusal.exit_code == 1 and refusal.stderr.contains("is a link to")
  })
}

test "no renumbering changes what a link plays, and only one that would is refused" {
  (way, target) = (each("", "./", "../show/", "HERE/"), each("01.mp3", "02.mp3", "03.mp3"))
  moved = each("02.mp3", "03.mp3", "04 Reprise.mp3")
  with_settled("01.mp3, 02.mp3, 03.mp3", () => {
    here = on_machine(() => io.real_path("show"))
    symbolic_link(way.replace("HERE", here) + target, "04 Reprise.mp3")
    settle_show()
    rename(moved, "1b{moved[2..]}")
    before = listing()

    is_refused = run_command("settle show").exit_code == 1
    expect is_refused == ((target != "01.mp3" and moved != "02.mp3") or target == moved)
    if is_refused {
      expect listing() == before
    } else {
      expect visible_names().filter(name => name.contains("Reprise")).map(name => sound(name))
        == [target]
    }
  })
}

test "a link out of the folder is renumbered, even if its target has a track's name" {
  with_settled("01.mp3, 02.mp3", () => {
    symbolic_link(each("../music/01.mp3", "old/01.mp3"), "0 Link.mp3")
    settle_show()
    expect listing() == "01 Link.mp3, 02.mp3, 03.mp3"
  })
}

fn with_five_tracks(scene: fn()) {
  stems = ["01 Opening", "02 Tango", "03 Waltz", "04 Duet", "05 Finale"]
  with_settled(stems.map(stem => "{stem}.mp3, {stem}.txt").join(", "), scene)
}

test "a track that's renamed to just a number keeps its title, its extension and its notes" {
  name = each("4", "4.mp3", "4b", "4b.mp3", "4.5", "4.5.mp3", "4b Tango", "4.5-tango")
  with_five_tracks(() => {
    rename("02 Tango.mp3", name)
    page = run_command("print show").stdout
    expect page.contains("\n04  Tango ") and page.contains("haven't been renumbered")
    expect not page.contains("without a track")
    settle_show()
    stems = ["01 Opening", "02 Waltz", "03 Duet", "04 Tango", "05 Finale"]
    expect listing() == stems.map(stem => "{stem}.mp3, {stem}.txt").join(", ")
    expect contents("04 Tango.mp3") == "02 Tango.mp3" and contents("04 Tango.txt") == "02 Tango.txt"
  })
}

test "a track whose title has a dot gets that title and its extension back" {
  name = each("2", "02", "02 - Mr. Blue Sky", "1b Mr. Blue Sky", "1.5 Mr. Blue Sky")
  with_settled("01 A.mp3, 02 - Mr. Blue Sky.WAV, 02 - Mr. Blue Sky.txt", () => {
    rename("02 - Mr. Blue Sky.WAV", name)
    expect run_command("print show").stdout.contains("haven't been renumbered")
    expect run_command("settle show").stdout == "Renamed {name} -> 02 - Mr. Blue Sky.WAV\n"
  })
}

test "notes that she renames to the same bare number as their track come along" {
  name = each("0b", "0.5")
  with_settled("01 A.mp3, 02 B.mp3, 02 B.txt", () => {
    rename("02 B.mp3", name)
    rename("02 B.txt", "{name}.txt")
    settle_show()
    expect listing() == "01 B.mp3, 01 B.txt, 02 A.mp3"
  })
}

test "a name that's neither a track's nor a number takes a track out, and no later number brings it back" {
  name = each("01 A.mp3.bak", "01 A.webm", "1b Z", "1.bak", "A", "1999", ".1b")
  with_settled("01 A.mp3, 02 B.mp3", () => {
    rename("01 A.mp3", name)
    expect run_command("settle show").stdout == "Renamed 02 B.mp3 -> 01 B.mp3\n"
    rename(name, "1b")
    expect run_command("settle show") == CommandResult {}
  })
}

test "a new file or a copy with no extension is never renamed, whatever becomes of the track" {
  (name, is_copy) = (each("1b", "1b B"), each(true, false))
  fate = each("02 B.mp3", "0 Z.mp3", "0", "B.bak")
  with_settled("01 A.mp3, 02 B.mp3", () => {
    if is_copy { duplicate("02 B.mp3", name) } else { write(name, "02 B.mp3") }
    if fate != "02 B.mp3" { rename("02 B.mp3", fate) }
    settle_show()
    expect visible_names().has(name)
    expect visible_names().count(each_name => each_name.ends_with(".mp3"))
      == if fate == "B.bak" { 1 } else { 2 }
  })
}

test "a hard link with no extension isn't taken for its track, even once that has gone" {
  with_settled("01 A.mp3, 02 B.mp3", () => {
    hard_link("02 B.mp3", each("0", "0 B"))
    expect run_command("settle show") == CommandResult {}
    remove("02 B.mp3")
    expect run_command("settle show") == CommandResult {}
  })
}

test "a link that has lost its extension stops a renumbering, unless it's no track" {
  with_settled("01.mp3, 02.mp3", () => {
    symbolic_link("01.mp3", "03 Reprise.mp3")
    settle_show()
    rename("02.mp3", "0.mp3")
    rename("03 Reprise.mp3", "5")
    expect run_command("settle show").stderr.contains("is a link to")
    rename("5", "5 Reprise.webm")
    settle_show()
  })
}

test "a numbered file that's left out is named on the page" {
  with_folder("01 Opening.mp3, 02 Tango.mp3, 02b Salsa.webm, 03 Bows.mkv, 07 Gone.txt", () => {
    drop_in("cover.jpg, 2027 budget.xlsx, 80s mix.webm, .04 hidden.webm")
    on_machine(() => io.make_folders("show/05 old"))
    drop_in("05 old/01 Old.webm")
    expect run_command("print show") == CommandResult {
      stdout: """
        Running order
        #   Track    Costume  Dancers
        01  Opening  ?        (none listed)
        02  Tango    ?        (none listed)
        Notes without a track: 07 Gone.txt
        Not in the running order: 02b Salsa.webm
        Not in the running order: 03 Bows.mkv

        """,
    }
  })
}

test "a number that never was a track is named before and after a renumbering, and left alone" {
  page = """
    Running order
    #   Track       Costume  Dancers
    01  Opening     ?        (none listed)
    02  (untitled)  ?        (none listed)
    Not in the running order: 4b

    """
  with_folder("1 Opening.mp3, 3b.mp3, 4b", () => {
    expect run_command("print show").stdout
      == "{page}The files haven't been renumbered to this order yet.\n"
    expect run_command("settle show").stdout
      == "Renamed 1 Opening.mp3 -> 01 Opening.mp3\nRenamed 3b.mp3 -> 02.mp3\n"
    expect run_command("print show").stdout == page
  })
}

// How a name can start, and whether NOTES.md calls that a number.
table Start | text: Str    | is_number: Bool {
  plain     | "02"         | true
  letter    | "4b"         | true
  fraction  | "4.5"        | true
  parked    | "05~"        | true
  word      | "Act"        | false
  ordinal   | "3rd"        | false
  decade    | "80s"        | false
  year      | "2027"       | false
  date      | "01.09.2027" | false
  hidden    | ".04"        | false
}

table Ending | text: Str  | is_in_show: Bool {
  track      | ".mp3"     | true
  notes      | ".txt"     | true
  missing    | ""         | false
  video      | ".WEBM"    | false
  with_digit | ".3gp"     | false
  backup     | ".mp3.bak" | false
}

type EntryKind = file | link | subfolder
type TitleChoice = Int where 0 <= it <= 2

test "the page names exactly the numbered files that are neither tracks nor notes" (
  entries: [(Start, TitleChoice, Ending, EntryKind); 8],
) {
  with_settled("01 A.mp3", () => {
    var expected = List<Text>()
    for (start, title, ending, kind) in entries {
      name = "{start.text}{["", " Salsa", " Mr. Blue Sky"][title]}{ending.text}"
      if on_machine(() => io.list_names("show")).has(name) { continue }
      match kind {
        :file => drop_in(name)
        :link => symbolic_link("../elsewhere", name)
        :subfolder => on_machine(() => io.make_folders("show/{name}"))
      }

      if start.is_number and not ending.is_in_show and kind is not :subfolder {
        expected.push("Not in the running order: {name}")
      }
    }

    page = run_command("print show").stdout
    expect page.starts_with("Running order")
    expect page.lines().filter(line => line.starts_with("Not in")).join("\n")
      == expected.sorted().join("\n")
  })
}

// Prints a new show, whose tracks have those notes.
fn expect_page(tracks: Str, notes: [(Str, Str)], page: Str) {
  with_folder(tracks, () => {
    for (name, text) in notes { write(name, text) }
    expect run_command("print show") == CommandResult { stdout: "Running order\n{page}\n" }
  })
}

test "notes that give no dancers don't pass for a break" {
  notes = [
    ("01 Opening.txt", "Dancers - Ava\nCostume: red\n"),
    ("02 Tango.txt", "Dancers: Ava\nCostume: black\n"),
    ("02 Tango.pdf", "pdf"),
    ("03 Waltz.docx", "docx"),
  ]

  page = """
    #   Track    Costume  Dancers
    01  Opening  red      (none listed)
      !! Not checked: dancers unknown
    02  Tango    black    Ava
    03  Waltz    ?        (none listed)
      !! Not checked: dancers unknown
    04  Sting    ?        (none listed)
    """
  expect_page("01 Opening.mp3, 02 Tango.mp3, 03 Waltz.mp3, 04 Sting.mp3", notes, page)
}

test "an undecided dancer gets a warning, above the flag" {
  notes = [
    ("01 Opening.txt", "Dancers: Bea, tbd\nCostume: red\n"),
    ("02 Tango.txt", "Dancers: Ava, Bea\nCostume: black\n"),
    ("03 Waltz.txt", "Dancers: TBD\nCostume: white\n"),
  ]

  page = """
    #   Track    Costume  Dancers
    01  Opening  red      Bea, tbd
      !! Not checked: dancers unknown
      !! Quick change for Bea: red -> black
    02  Tango    black    Ava, Bea
    03  Waltz    white    TBD
      !! Not checked: dancers unknown
    """
  expect_page("01 Opening.mp3, 02 Tango.mp3, 03 Waltz.mp3", notes, page)
}

test "nobody dances if the only entry is none" {
  notes = [
    ("01 Opening.txt", "Dancers: everyone\nCostume: red\n"),
    ("02 Speech.txt", "Dancers: None\n"),
    ("03 Raffle.txt", "Dancers: none\n"),
    ("04 Tango.txt", "Dancers: Ava\nCostume: black\n"),
  ]

  page = """
    #   Track    Costume  Dancers
    01  Opening  red      everyone
    02  Speech   ?        none
    03  Raffle   ?        none
    04  Tango    black    Ava
    """
  expect_page("01 Opening.mp3, 02 Speech.mp3, 03 Raffle.mp3, 04 Tango.mp3", notes, page)
}

// What a track's notes may be. `read` are the entries that can be flagged, and "*" is everyone.
table Notes      | extension: Str | text: Str                     | read: Str  | is_known: Bool {
  missing        | ""             | ""                            | ""         | true
  named          | ".txt"         | "Dancers: Ava?"               | "ava"      | true
  whole_team     | ".md"          | "Dancers: everyone"           | "*"        | true
  nobody         | ".txt"         | "Dancers:\n- NONE"            | ""         | true
  not_only_none  | ".txt"         | "Dancers: none, Ava"          | "none ava" | true
  empty          | ".txt"         | ""                            | ""         | false
  empty_list     | ".md"          | "Dancers: (ask Kim)"          | ""         | false
  other_heading  | ".txt"         | "Cast: Ava"                   | ""         | false
  not_plain_text | ".rtf"         | "Dancers: Ava"                | ""         | false
  undecided      | ".txt"         | "Dancers: TBA"                | "tba"      | false
  partly_decided | ".txt"         | "Dancers: Ava & ?"            | "ava ?"    | false
  team_undecided | ".txt"         | "Dancers: all, To Be Decided" | "*"        | false
}

test "a track with notes has a warning exactly if they leave its dancers unknown, and flags stay" {
  pair = [each(Notes.all), each(Notes.all)]
  with_settled("01 A.mp3, 02 B.mp3", () => {
    var expected = List<Text>()
    for index, stem in ["01 A", "02 B"] {
      if pair[index] is not :missing { write("{stem}{pair[index].extension}", pair[index].text) }
      shares_dancer = pair[0].read.words().any(first => {
        pair[1].read.words().any(second => first == second or first == "*" or second == "*")
      })

      if index == 1 and shares_dancer { expected.push("  !! Quick change for ") }
      expected.push(stem.replace(" ", "  "))
      if not pair[index].is_known { expected.push("  !! Not checked: dancers unknown") }
    }

    page = run_command("print show").stdout
    lines = page.lines()
    expect lines.size == expected.size + 2
    for index, start in expected { expect lines[index + 2].starts_with(start) }
  })
}

test "the roster is never taken for the notes of a track with its name" {
  roster_name = each("roster.txt", "Roster.txt", "ROSTER.TXT")
  track = each("1 Roster.mp3", "Roster.mp3")
  with_folder(track, () => {
    write(roster_name, "Ava\n")
    expect run_command("settle show")
      == CommandResult { stdout: "Renamed {track} -> 01 Roster.mp3\n" }
    expect listing() == "01 Roster.mp3, {roster_name}" and contents(roster_name) == "Ava\n"
  })
}

test "notes that she renames to the roster leave their track" {
  with_settled("01 Roster.mp3, 01 Roster.txt, 02 B.mp3", () => {
    rename("01 Roster.txt", "Roster.txt")
    rename("02 B.mp3", "0 B.mp3")
    settle_show()
    expect listing() == "01 B.mp3, 02 Roster.mp3, Roster.txt"
  })
}

test "an older version's plan to rename the roster is dropped, even if it was half made" {
  is_half_made = each(false, true)
  with_settled("01 Roster.mp3, 01 Roster.txt", () => {
    var saved = json.decode<Show>(contents(folder.saved_name))
    saved.tracks[0].notes[0].name = "Roster.txt"
    saved.tracks[0].notes[0].next = "01 Roster.txt"
    write(folder.saved_name, json.encode(saved))
    rename("01 Roster.txt", "Roster.txt")
    if is_half_made { hard_link("Roster.txt", "01 Roster.txt") }
    expect run_command("settle show") == CommandResult {}
    expect contents("Roster.txt") == "01 Roster.txt"
  })
}

test "a roster that's a link to a track's notes doesn't stop a renumbering" {
  with_settled("01 A.mp3, 01 A.txt", () => {
    symbolic_link("01 A.txt", "Roster.txt")
    drop_in("0 B.mp3")
    settle_show()
    expect listing() == "01 B.mp3, 02 A.mp3, 02 A.txt, Roster.txt"
  })
}

test "a page in the folder is never taken for the notes of a track with its name" {
  (track, remark) = (each("1 Running order.mp3", "Running order.mp3"), each("", "Dancers: Ava\n"))
  with_folder(track, () => {
    page = run_command("print show").stdout
    write("Running order.txt", page + remark)
    expect run_command("print show").stdout == page
    expect run_command("settle show")
      == CommandResult { stdout: "Renamed {track} -> 01 Running order.mp3\n" }
    expect contents("Running order.txt") == page + remark
  })
}

test "her own notes under the page's name still go with their track" {
  text = each("", "Dancers: Ava\n", "Running order\n# Act one\nDancers: Ava\n")
  with_settled("01 Running order.mp3", () => {
    write("Running order.txt", text)
    settle_show()
    expect listing() == "01 Running order.mp3, 01 Running order.txt"
    expect contents("01 Running order.txt") == text
  })
}

test "a file with the page's name that can't be read is left alone, and stops no renumbering" {
  with_settled("01 Running order.mp3", () => {
    drop_in("0 B.mp3, Running order.txt")
    on_machine(() => file_details.chmod("show/Running order.txt", 0))
    settle_show()
    expect listing() == "01 B.mp3, 02 Running order.mp3, Running order.txt"
  })
}

test "a time doesn't end a list of dancers, and a heading with a time in it does" {
  notes = [
    (
      "01 Opening.txt",
      "Costume: red\nDancers:\nAva\nBea - enters at 1:30\nCleo\nLights at 2:10: blue\nDi\n",
    ),
    ("02 Tango.txt", "Dancers: Ava, Bea, Cleo, Di\nCostume: black\n"),
  ]

  page = """
    #   Track    Costume  Dancers
    01  Opening  red      Ava, Bea, enters at 1:30, Cleo
      !! Quick change for Ava, Bea, Cleo: red -> black
    02  Tango    black    Ava, Bea, Cleo, Di
    """
  expect_page("01 Opening.mp3, 02 Tango.mp3", notes, page)
}

test "a costume that goes on to another line is flagged, even if that line has a colon" {
  notes = [
    ("01 Opening.txt", "Dancers: Ava\nCostume: black leotard,\n  skirt: red\n"),
    ("02 Tango.txt", "Dancers: Ava\nCostume: black leotard,\n  skirt: gold\n"),
    ("03 Waltz.txt", "Dancers: Bea\nCostume: white\n- Skirt: red\n"),
    ("04 Pom.txt", "Dancers: Bea\nCostume: white\n"),
    ("05 Kick.txt", "Dancers: Cleo\nCostume: blue with\nred skirt\n"),
    ("06 Jazz.txt", "Dancers: Cleo\nCostume: blue with\ngold skirt\n"),
    ("07 Tap.txt", "Dancers: Di\nCostume: green\nLights: blue\n"),
    ("08 Finale.txt", "Costume: green\n  Dancers: Di\n"),
  ]

  page = """
    #   Track    Costume         Dancers
    01  Opening  black leotard,  Ava
      !! Quick change for Ava: black leotard, -> black leotard,
    02  Tango    black leotard,  Ava
    03  Waltz    white           Bea
      !! Quick change for Bea: white -> white
    04  Pom      white           Bea
    05  Kick     blue with       Cleo
      !! Quick change for Cleo: blue with -> blue with
    06  Jazz     blue with       Cleo
    07  Tap      green           Di
    08  Finale   green           Di
    """
  expect_page(notes.map(((name, _)) => name.replace(".txt", ".mp3")).join(", "), notes, page)
}

test "notes that arrive with a new cut are its notes, and the deleted track's are listed" {
  stem = each("03 Tango", "Tango")
  with_settled("01 A.mp3, 02 Tango.mp3, 02 Tango.txt, 03 B.mp3", () => {
    remove("02 Tango.mp3")
    drop_in("{stem}.mp3")
    write("{stem}.txt", "Dancers: Ava\nCostume: gold\n")
    expect run_command("print show").stdout.contains("  Tango  gold     Ava\n")
    settle_show()

    (number, old_notes) = if stem == "Tango" {
      ("02", "unused 02 Tango.txt")
    } else {
      ("03", "02 Tango.txt")
    }

    page = run_command("print show").stdout
    expect page.contains("\n{number}  Tango  gold     Ava\n")
    expect page.ends_with("\nNotes without a track: {old_notes}\n")
    expect contents(old_notes) == "02 Tango.txt"
  })
}

test "an untitled new cut gets its new notes, under the name of those that she deleted" {
  with_settled("01.wav, 02.wav, 02.txt, 03.wav", () => {
    remove("02.wav")
    remove("02.txt")
    drop_in("02.m4a, 02.txt")
    expect run_command("settle show") == CommandResult {}
    expect listing() == "01.wav, 02.m4a, 02.txt, 03.wav"
  })
}

test "a show of under 1,000 tracks is saved without their count, which an older version refuses" {
  with_settled("01 A.mp3", () => {
    expect not contents(folder.saved_name).contains("most_tracks")
  })
}
