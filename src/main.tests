// These tests run the real main on a simulated machine.
import file_details
import io
import server/scenarios { CommandResult, main_host, run_command }
import ./scenes {
  contents, drop_in, listing, on_machine, origins, remove, rename, settle_show, symbolic_link,
  with_folder, with_settled, write,
}

with scenarios

test "a track that's renamed to 1b is inserted, and a second run does nothing" {
  with_settled("01 A.mp3, 02 B.mp3, 03 C.mp3, cover.jpg", () => {
    rename("03 C.mp3", "1b C.mp3")
    expect run_command("settle show")
      == CommandResult { stdout: "Renamed 1b C.mp3 -> 02 C.mp3\nRenamed 02 B.mp3 -> 03 B.mp3\n" }
    expect listing() == "01 A.mp3, 02 C.mp3, 03 B.mp3, cover.jpg"
    expect run_command("settle show") == CommandResult {}
  })
}

test "tracks that have only numbers are swapped and shifted without loss" {
  with_settled("01.mp3, 02.mp3, 03.mp3", () => {
    for (from, to) in [("01.mp3", "x"), ("03.mp3", "01.mp3"), ("x", "03.mp3")] { rename(from, to) }
    drop_in("0.mp3")
    settle_show()
    expect listing() == "01.mp3, 02.mp3, 03.mp3, 04.mp3"
    expect origins() == "0.mp3, 03.mp3, 02.mp3, 01.mp3"
  })
}

test "she can undo a move by giving a track the name that it had" {
  with_settled("01 A.mp3, 02 B.mp3, 03 C.mp3", () => {
    rename("03 C.mp3", "01 C.mp3")
    settle_show()
    rename("02 A.mp3", "01 A.mp3")
    settle_show()
    expect listing() == "01 A.mp3, 02 C.mp3, 03 B.mp3"
  })
}

test "a missing folder and a wrong command line are reported" {
  with_settled("01 A.mp3", () => {
    expect run_command("settle nowhere") == CommandResult {
      exit_code: 1,
      stderr: "running-order: \"nowhere\": no such file or folder\n",
    }

    expect run_command("settle").exit_code == 2
  })
}

test "the running order flags quick changes, and says what it couldn't check" {
  with_settled(
    "01 Opening.mp3, 02 Tango.mp3, 03 Duet.mp3, 04.mp3, 05 Finale.mp3, 05 Finale.pdf",
    () => {
      write("01 Opening.txt", "\u{feff}Dancers: Ava, Bea, Cleo\r\nCostume: red\r\n")
      write("02 Tango.md", "Dancers: Ava, Cleo, Di\nCostume: black")
      write("03 Duet.txt", "Dancers: Ava, Di\nCostume: black")
      write("05 Finale.txt", "Dancers: everyone")
      drop_in("09 Waltz.txt, Program.txt")
      expect run_command("print show") == CommandResult {
        stdout: """
          Running order
          #   Track       Costume  Dancers
          01  Opening     red      Ava, Bea, Cleo
            !! Quick change for Ava, Cleo: red -> black
          02  Tango       black    Ava, Cleo, Di
          03  Duet        black    Ava, Di
          04  (untitled)  ?        (none listed)
          05  Finale      ?        everyone
          Notes without a track: 09 Waltz.txt

          """,
      }
    },
  )
}

type Dancer = ava | bea | cleo
type Costume = red | gold

// `dancers` has a Bool for each Dancer.
data Act { dancers: [Bool; 3], is_everyone: Bool, costume: Costume? }

fn Act.has(self, dancer: Dancer) -> Bool { @is_everyone or @dancers[Int(dancer)] }

test "the page flags exactly those who have to change, between the right two tracks" (
  acts: [Act; 5],
) {
  with_settled("01 T0.mp3, 02 T1.mp3, 03 T2.mp3, 04 T3.mp3, 05 T4.mp3", () => {
    for index, act in acts {
      team = Dancer.all.filter(dancer => act.has(dancer)).map(dancer => dancer.name).join(", ")
      write("0{index + 1} T{index}.txt", "Dancers: {if act.is_everyone { "all" } else { team }}")
      if act.costume is some(worn) { write("0{index + 1} T{index}.md", "Costume: {worn.name}") }
    }

    settle_show()
    rename("05 T4.mp3", "2b T4.mp3")
    var expected = List<Text>()
    playing = [0, 1, 4, 2, 3]
    for position, index in playing {
      (first, second) = (acts[playing[max(position - 1, 0)]], acts[index])
      shared = Dancer.all.filter(dancer => first.has(dancer) and second.has(dancer))
      keeps_costume = first.costume is not none and first.costume == second.costume
      if position > 0 and not shared.is_empty() and not keeps_costume {
        named = shared.map(dancer => dancer.name).join(", ")
        who = if first.is_everyone and second.is_everyone { "everyone" } else { named }
        expected.push("  !! Quick change for {who}:")
      }

      expected.push("0{position + 1}  T{index} ")
      if not Dancer.all.any(dancer => second.has(dancer)) { expected.push("  !! Not checked: ") }
    }

    page = run_command("print show").stdout
    lines = page.lines()
    expect lines.size == expected.size + 3
    for index, start in expected { expect lines[index + 2].starts_with(start) }
  })
}

test "print shows the order that she has asked for, and renames nothing" {
  with_settled("01 A.mp3, 02 B.mp3, 03 C.mp3", () => {
    for name in ["01 A.txt", "03 C.txt"] { write(name, "Dancers: Ava") }
    rename("03 C.mp3", "1b C.mp3")
    expect run_command("print show").stdout == """
      Running order
      #   Track  Costume  Dancers
      01  A      ?        Ava
        !! Quick change for Ava: ? -> ?
      02  C      ?        Ava
      03  B      ?        (none listed)
      The files haven't been renumbered to this order yet.

      """
    expect listing() == "01 A.mp3, 01 A.txt, 02 B.mp3, 03 C.txt, 1b C.mp3"
  })
}

test "notes that can't be read are named in the running order" {
  with_settled("01 A.mp3, 01 A.txt", () => {
    on_machine(() => file_details.chmod("show/01 A.txt", 0))
    page = run_command("print show").stdout
    expect page.contains("!! Not checked: show/01 A.txt") and page.count("Not checked") == 1
  })
}

test "a name can't garble the terminal" {
  with_settled("01 A.mp3", () => {
    drop_in("B\u{1b}[2J\n.mp3, 7 \u{1b}.txt")
    for command in ["print", "settle"] {
      printed = run_command("{command} show").stdout
      expect printed.contains("[2J") and not printed.contains("\u{1b}")
    }
  })
}

test "names that differ only in case don't collide on a disk that ignores it" {
  with_settled("01 tango.mp3, 02 Tango.mp3, 02 TANGO.txt", () => {
    main_host().edit_disk((edit disk) => { disk.ignores_case = true })
    rename("02 Tango.mp3", "0 Tango.mp3")
    settle_show()
    expect listing() == "01 Tango.mp3, 01 Tango.txt, 02 tango.mp3"
    expect origins() == "02 Tango.mp3, 02 TANGO.txt, 01 tango.mp3"
  })
}

test "a numbered file that's left out is named on the page" {
  with_folder("01 Opening.mp3, 02 Tango.mp3, 02b Salsa.webm, 03 Bows.mkv, 07 Gone.txt", () => {
    drop_in("cover.jpg, 2027 budget.xlsx, 80s mix.webm, .04 hidden.webm")
    on_machine(() => io.make_folders("show/05 old"))
    drop_in("05 old/01 Old.webm")
    expect run_command("print show") == CommandResult {
      stdout: """
        Running order
        #   Track    Costume  Dancers
        01  Opening  ?        (none listed)
        02  Tango    ?        (none listed)
        Notes without a track: 07 Gone.txt
        Not in the running order: 02b Salsa.webm
        Not in the running order: 03 Bows.mkv

        """,
    }
  })
}

test "a number that never was a track is named before and after a renumbering, and left alone" {
  page = """
    Running order
    #   Track       Costume  Dancers
    01  Opening     ?        (none listed)
    02  (untitled)  ?        (none listed)
    Not in the running order: 4b

    """
  with_folder("1 Opening.mp3, 3b.mp3, 4b", () => {
    expect run_command("print show").stdout
      == "{page}The files haven't been renumbered to this order yet.\n"
    expect run_command("settle show").stdout
      == "Renamed 1 Opening.mp3 -> 01 Opening.mp3\nRenamed 3b.mp3 -> 02.mp3\n"
    expect run_command("print show").stdout == page
  })
}

// How a name can start, and whether NOTES.md calls that a number.
table Start | text: Str    | is_number: Bool {
  plain     | "02"         | true
  letter    | "4b"         | true
  fraction  | "4.5"        | true
  parked    | "05~"        | true
  word      | "Act"        | false
  ordinal   | "3rd"        | false
  decade    | "80s"        | false
  year      | "2027"       | false
  date      | "01.09.2027" | false
  hidden    | ".04"        | false
}

table Ending | text: Str  | is_in_show: Bool {
  track      | ".mp3"     | true
  notes      | ".txt"     | true
  missing    | ""         | false
  video      | ".WEBM"    | false
  with_digit | ".3gp"     | false
  backup     | ".mp3.bak" | false
}

type EntryKind = file | link | subfolder
type TitleChoice = Int where 0 <= it <= 2

test "the page names exactly the numbered files that are neither tracks nor notes" (
  entries: [(Start, TitleChoice, Ending, EntryKind); 8],
) {
  with_settled("01 A.mp3", () => {
    var expected = List<Text>()
    for (start, title, ending, kind) in entries {
      name = "{start.text}{["", " Salsa", " Mr. Blue Sky"][title]}{ending.text}"
      if on_machine(() => io.list_names("show")).has(name) { continue }
      match kind {
        :file => drop_in(name)
        :link => symbolic_link("../elsewhere", name)
        :subfolder => on_machine(() => io.make_folders("show/{name}"))
      }

      if start.is_number and not ending.is_in_show and kind is not :subfolder {
        expected.push("Not in the running order: {name}")
      }
    }

    page = run_command("print show").stdout
    expect page.starts_with("Running order")
    expect page.lines().filter(line => line.starts_with("Not in")).join("\n")
      == expected.sorted().join("\n")
  })
}

// Prints a new show, whose tracks have those notes.
fn expect_page(tracks: Str, notes: [(Str, Str)], page: Str) {
  with_folder(tracks, () => {
    for (name, text) in notes { write(name, text) }
    expect run_command("print show") == CommandResult { stdout: "Running order\n{page}\n" }
  })
}

test "notes that give no dancers don't pass for a break" {
  notes = [
    ("01 Opening.txt", "Dancers - Ava\nCostume: red\n"),
    ("02 Tango.txt", "Dancers: Ava\nCostume: black\n"),
    ("02 Tango.pdf", "pdf"),
    ("03 Waltz.docx", "docx"),
  ]

  page = """
    #   Track    Costume  Dancers
    01  Opening  red      (none listed)
      !! Not checked: dancers unknown
    02  Tango    black    Ava
    03  Waltz    ?        (none listed)
      !! Not checked: dancers unknown
    04  Sting    ?        (none listed)
    """
  expect_page("01 Opening.mp3, 02 Tango.mp3, 03 Waltz.mp3, 04 Sting.mp3", notes, page)
}

test "an undecided dancer gets a warning, above the flag" {
  notes = [
    ("01 Opening.txt", "Dancers: Bea, tbd\nCostume: red\n"),
    ("02 Tango.txt", "Dancers: Ava, Bea\nCostume: black\n"),
    ("03 Waltz.txt", "Dancers: TBD\nCostume: white\n"),
  ]

  page = """
    #   Track    Costume  Dancers
    01  Opening  red      Bea, tbd
      !! Not checked: dancers unknown
      !! Quick change for Bea: red -> black
    02  Tango    black    Ava, Bea
    03  Waltz    white    TBD
      !! Not checked: dancers unknown
    """
  expect_page("01 Opening.mp3, 02 Tango.mp3, 03 Waltz.mp3", notes, page)
}

test "nobody dances if the only entry is none" {
  notes = [
    ("01 Opening.txt", "Dancers: everyone\nCostume: red\n"),
    ("02 Speech.txt", "Dancers: None\n"),
    ("03 Raffle.txt", "Dancers: none\n"),
    ("04 Tango.txt", "Dancers: Ava\nCostume: black\n"),
  ]

  page = """
    #   Track    Costume  Dancers
    01  Opening  red      everyone
    02  Speech   ?        none
    03  Raffle   ?        none
    04  Tango    black    Ava
    """
  expect_page("01 Opening.mp3, 02 Speech.mp3, 03 Raffle.mp3, 04 Tango.mp3", notes, page)
}

// What a track's notes may be. `read` are the entries that can be flagged, and "*" is everyone.
table Notes      | extension: Str | text: Str                     | read: Str  | is_known: Bool {
  missing        | ""             | ""                            | ""         | true
  named          | ".txt"         | "Dancers: Ava?"               | "ava"      | true
  whole_team     | ".md"          | "Dancers: everyone"           | "*"        | true
  nobody         | ".txt"         | "Dancers:\n- NONE"            | ""         | true
  not_only_none  | ".txt"         | "Dancers: none, Ava"          | "none ava" | true
  empty          | ".txt"         | ""                            | ""         | false
  empty_list     | ".md"          | "Dancers: (ask Kim)"          | ""         | false
  other_heading  | ".txt"         | "Cast: Ava"                   | ""         | false
  not_plain_text | ".rtf"         | "Dancers: Ava"                | ""         | false
  undecided      | ".txt"         | "Dancers: TBA"                | "tba"      | false
  partly_decided | ".txt"         | "Dancers: Ava & ?"            | "ava ?"    | false
  team_undecided | ".txt"         | "Dancers: all, To Be Decided" | "*"        | false
}

test "a track with notes has a warning exactly if they leave its dancers unknown, and flags stay" {
  pair = [each(Notes.all), each(Notes.all)]
  with_settled("01 A.mp3, 02 B.mp3", () => {
    var expected = List<Text>()
    for index, stem in ["01 A", "02 B"] {
      if pair[index] is not :missing { write("{stem}{pair[index].extension}", pair[index].text) }
      shares_dancer = pair[0].read.words().any(first => {
        pair[1].read.words().any(second => first == second or first == "*" or second == "*")
      })

      if index == 1 and shares_dancer { expected.push("  !! Quick change for ") }
      expected.push(stem.replace(" ", "  "))
      if not pair[index].is_known { expected.push("  !! Not checked: dancers unknown") }
    }

    page = run_command("print show").stdout
    lines = page.lines()
    expect lines.size == expected.size + 2
    for index, start in expected { expect lines[index + 2].starts_with(start) }
  })
}

test "a time doesn't end a list of dancers, and a heading with a time in it does" {
  notes = [
    (
      "01 Opening.txt",
      "Costume: red\nDancers:\nAva\nBea - enters at 1:30\nCleo\nLights at 2:10: blue\nDi\n",
    ),
    ("02 Tango.txt", "Dancers: Ava, Bea, Cleo, Di\nCostume: black\n"),
  ]

  page = """
    #   Track    Costume  Dancers
    01  Opening  red      Ava, Bea, enters at 1:30, Cleo
      !! Quick change for Ava, Bea, Cleo: red -> black
    02  Tango    black    Ava, Bea, Cleo, Di
    """
  expect_page("01 Opening.mp3, 02 Tango.mp3", notes, page)
}

test "a costume that goes on to another line is flagged, even if that line has a colon" {
  notes = [
    ("01 Opening.txt", "Dancers: Ava\nCostume: black leotard,\n  skirt: red\n"),
    ("02 Tango.txt", "Dancers: Ava\nCostume: black leotard,\n  skirt: gold\n"),
    ("03 Waltz.txt", "Dancers: Bea\nCostume: white\n- Skirt: red\n"),
    ("04 Pom.txt", "Dancers: Bea\nCostume: white\n"),
    ("05 Kick.txt", "Dancers: Cleo\nCostume: blue with\nred skirt\n"),
    ("06 Jazz.txt", "Dancers: Cleo\nCostume: blue with\ngold skirt\n"),
    ("07 Tap.txt", "Dancers: Di\nCostume: green\nLights: blue\n"),
    ("08 Finale.txt", "Costume: green\n  Dancers: Di\n"),
  ]

  page = """
    #   Track    Costume         Dancers
    01  Opening  black leotard,  Ava
      !! Quick change for Ava: black leotard, -> black leotard,
    02  Tango    black leotard,  Ava
    03  Waltz    white           Bea
      !! Quick change for Bea: white -> white
    04  Pom      white           Bea
    05  Kick     blue with       Cleo
      !! Quick change for Cleo: blue with -> blue with
    06  Jazz     blue with       Cleo
    07  Tap      green           Di
    08  Finale   green           Di
    """
  expect_page(notes.map(((name, _)) => name.replace(".txt", ".mp3")).join(", "), notes, page)
}

test "notes that arrive with a new cut are its notes, and the deleted track's are listed" {
  stem = each("03 Tango", "Tango")
  with_settled("01 A.mp3, 02 Tango.mp3, 02 Tango.txt, 03 B.mp3", () => {
    remove("02 Tango.mp3")
    drop_in("{stem}.mp3")
    write("{stem}.txt", "Dancers: Ava\nCostume: gold\n")
    expect run_command("print show").stdout.contains("  Tango  gold     Ava\n")
    settle_show()

    (number, old_notes) = if stem == "Tango" {
      ("02", "unused 02 Tango.txt")
    } else {
      ("03", "02 Tango.txt")
    }

    page = run_command("print show").stdout
    expect page.contains("\n{number}  Tango  gold     Ava\n")
    expect page.ends_with("\nNotes without a track: {old_notes}\n")
    expect contents(old_notes) == "02 Tango.txt"
  })
}

test "an untitled new cut gets its new notes, under the name of those that she deleted" {
  with_settled("01.wav, 02.wav, 02.txt, 03.wav", () => {
    remove("02.wav")
    remove("02.txt")
    drop_in("02.m4a, 02.txt")
    expect run_command("settle show") == CommandResult {}
    expect listing() == "01.wav, 02.m4a, 02.txt, 03.wav"
  })
}
