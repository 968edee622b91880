// The rows, flags and warnings that the real main prints, in a folder without a roster.
import file_details
import server/scenarios { CommandResult, run_command }
import ./scenes {
  drop_in, listing, on_machine, rename, settle_show, with_folder, with_settled, write,
}

with scenarios

// Prints a new show, whose tracks have those notes.
fn expect_page(tracks: Str, notes: [(Str, Str)], page: Str) {
  with_folder(tracks, () => {
    for (name, text) in notes { write(name, text) }
    expect run_command("print show") == CommandResult { stdout: "Running order\n{page}\n" }
  })
}

fn tracks_of(notes: [(Str, Str)]) -> Text {
  notes.map(((name, _)) => name.replace(".txt", ".mp3")).join(", ")
}

test "the running order flags quick changes, and says what it couldn't check" {
  with_settled(
    "01 Opening.mp3, 02 Tango.mp3, 03 Duet.mp3, 04.mp3, 05 Finale.mp3, 05 Finale.pdf",
    () => {
      write("01 Opening.txt", "\u{feff}Dancers: Ava, Bea, Cleo\r\nCostume: red\r\n")
      write("02 Tango.md", "Dancers: Ava, Cleo, Di\nCostume: black")
      write("03 Duet.txt", "Dancers: Ava, Di\nCostume: black")
      write("05 Finale.txt", "Dancers: everyone")
      drop_in("09 Waltz.txt, Program.txt")
      expect run_command("print show") == CommandResult {
        stdout: """
          Running order
          #   Track       Costume  Dancers
          01  Opening     red      Ava, Bea, Cleo
            !! Quick change for Ava, Cleo: red -> black
          02  Tango       black    Ava, Cleo, Di
          03  Duet        black    Ava, Di
          04  (untitled)  ?        (none listed)
          05  Finale      ?        everyone
          Notes without a track: 09 Waltz.txt

          """,
      }
    },
  )
}

type Dancer = ava | bea | cleo
type Costume = red | gold

// `dancers` has a Bool for each Dancer.
data Act { dancers: [Bool; 3], is_everyone: Bool, costume: Costume? }

fn Act.has(self, dancer: Dancer) -> Bool { @is_everyone or @dancers[Int(dancer)] }

test "the page flags exactly those who have to change, between the right two tracks" (
  acts: [Act; 5],
) {
  with_settled("01 T0.mp3, 02 T1.mp3, 03 T2.mp3, 04 T3.mp3, 05 T4.mp3", () => {
    for index, act in acts {
      team = Dancer.all.filter(dancer => act.has(dancer)).map(dancer => dancer.name).join(", ")
      write("0{index + 1} T{index}.txt", "Dancers: {if act.is_everyone { "all" } else { team }}")
      if act.costume is some(worn) { write("0{index + 1} T{index}.md", "Costume: {worn.name}") }
    }

    settle_show()
    rename("05 T4.mp3", "2b T4.mp3")
    var expected = List<Text>()
    playing = [0, 1, 4, 2, 3]
    for position, index in playing {
      (first, second) = (acts[playing[max(position - 1, 0)]], acts[index])
      shared = Dancer.all.filter(dancer => first.has(dancer) and second.has(dancer))
      keeps_costume = first.costume is not none and first.costume == second.costume
      if position > 0 and not shared.is_empty() and not keeps_costume {
        named = shared.map(dancer => dancer.name).join(", ")
        who = if first.is_everyone and second.is_everyone { "everyone" } else { named }
        expected.push("  !! Quick change for {who}:")
      }

      expected.push("0{position + 1}  T{index} ")
      if not Dancer.all.any(dancer => second.has(dancer)) { expected.push("  !! Not checked: ") }
    }

    page = run_command("print show").stdout
    lines = page.lines()
    expect lines.size == expected.size + 3
    for index, start in expected { expect lines[index + 2].starts_with(start) }
  })
}

test "print shows the order that she has asked for, and renames nothing" {
  with_settled("01 A.mp3, 02 B.mp3, 03 C.mp3", () => {
    for name in ["01 A.txt", "03 C.txt"] { write(name, "Dancers: Ava") }
    rename("03 C.mp3", "1b C.mp3")
    expect run_command("print show").stdout == """
      Running order
      #   Track  Costume  Dancers
      01  A      ?        Ava
        !! Quick change for Ava: ? -> ?
      02  C      ?        Ava
      03  B      ?        (none listed)
      The files haven't been renumbered to this order yet.

      """
    expect listing() == "01 A.mp3, 01 A.txt, 02 B.mp3, 03 C.txt, 1b C.mp3"
  })
}

test "nobody dances if the only entry is none" {
  notes = [
    ("01 Opening.txt", "Dancers: everyone\nCostume: red\n"),
    ("02 Speech.txt", "Dancers: None\n"),
    ("03 Raffle.txt", "Dancers: none\n"),
    ("04 Tango.txt", "Dancers: Ava\nCostume: black\n"),
  ]

  page = """
    #   Track    Costume  Dancers
    01  Opening  red      everyone
    02  Speech   ?        none
    03  Raffle   ?        none
    04  Tango    black    Ava
    """
  expect_page("01 Opening.mp3, 02 Speech.mp3, 03 Raffle.mp3, 04 Tango.mp3", notes, page)
}

test "dancers are read from numbered, indented and shared lines, up to a sentence or a heading" {
  notes = [
    (
      "01 Opening.txt",
      "## Dancers (3):\n\n1. Ava (solo)\n2. Bea\n\n3. Cleo\n\nEnter from the left\n**Costume:** red\n",
    ),
    (
      "02 Tango.txt",
      "Lead dancer: AVA\nNotes for dancers: smile\nDancers: Di & Cleo?\nCostume: black\n",
    ),
    ("03 Pom.txt", "Dancers:\n  Front: Di\n  Back: Bea\nLights: blue\nEve\nCostume: gold\n"),
    ("04 Finale.txt", "Dancers: the whole team but Di\nCostume: white\n"),
  ]

  page = """
    #   Track    Costume  Dancers
    01  Opening  red      Ava, Bea, Cleo
      !! Quick change for AVA, Cleo?: red -> black
    02  Tango    black    AVA, Di, Cleo?
      !! Quick change for Di: black -> gold
    03  Pom      gold     Front, Di, Back, Bea
      !! Quick change for Front, Di, Back, Bea: gold -> white
    04  Finale   white    everyone
    """
  expect_page(tracks_of(notes), notes, page)
}

test "a time doesn't end a list of dancers, and a heading with a time in it does" {
  notes = [
    (
      "01 Opening.txt",
      "Costume: red\nDancers:\nAva\nBea - enters at 1:30\nCleo\nLights at 2:10: blue\nDi\n",
    ),
    ("02 Tango.txt", "Dancers: Ava, Bea, Cleo, Di\nCostume: black\n"),
  ]

  page = """
    #   Track    Costume  Dancers
    01  Opening  red      Ava, Bea, enters at 1:30, Cleo
      !! Quick change for Ava, Bea, Cleo: red -> black
    02  Tango    black    Ava, Bea, Cleo, Di
    """
  expect_page("01 Opening.mp3, 02 Tango.mp3", notes, page)
}

test "a change is flagged unless both tracks have one costume, decided and with the same remarks" {
  notes = [
    ("01 Opening.txt", "Dancers: Ava\nCostume: red, gold\n"),
    ("02 Tango.txt", "Dancers: Ava\nCostume: Red, Gold\n"),
    ("03 Waltz.txt", "Dancers: Bea\nCostumes: red, gold\n"),
    ("04 Pom.txt", "Dancers: Bea\nCostumes: red, gold\n"),
    ("05 Kick.txt", "Dancers: Cleo TBD\nCostume: blue, hat TBD\n"),
    ("06 Jazz.txt", "Dancers: Cleo TBD\nCostume: blue, hat TBD\n"),
    ("07 Tap.txt", "Dancers: Di, T.B.D.\nCostume: green (with hat)\n"),
    ("08 Finale.txt", "Dancers: Di\nCostume: green\n"),
  ]

  page = """
    #   Track    Costume           Dancers
    01  Opening  red, gold         Ava
    02  Tango    Red, Gold         Ava
    03  Waltz    red, gold         Bea
      !! Quick change for Bea: red, gold -> red, gold
    04  Pom      red, gold         Bea
    05  Kick     blue, hat TBD     Cleo TBD
      !! Quick change for Cleo TBD: blue, hat TBD -> blue, hat TBD
    06  Jazz     blue, hat TBD     Cleo TBD
    07  Tap      green (with hat)  Di, T.B.D
      !! Not checked: dancers unknown
      !! Quick change for Di: green (with hat) -> green
    08  Finale   green             Di
    """
  expect_page(tracks_of(notes), notes, page)
}

test "a costume that goes on to another line is flagged, even if that line has a colon" {
  notes = [
    ("01 Opening.txt", "Dancers: Ava\nCostume: black leotard,\n  skirt: red\n"),
    ("02 Tango.txt", "Dancers: Ava\nCostume: black leotard,\n  skirt: gold\n"),
    ("03 Waltz.txt", "Dancers: Bea\nCostume: white\n- Skirt: red\n"),
    ("04 Pom.txt", "Dancers: Bea\nCostume: white\n"),
    ("05 Kick.txt", "Dancers: Cleo\nCostume: blue with\nred skirt\n"),
    ("06 Jazz.txt", "Dancers: Cleo\nCostume: blue with\ngold skirt\n"),
    ("07 Tap.txt", "Dancers: Di\nCostume: green\nLights: blue\n"),
    ("08 Finale.txt", "Costume: green\n  Dancers: Di\n"),
  ]

  page = """
    #   Track    Costume         Dancers
    01  Opening  black leotard,  Ava
      !! Quick change for Ava: black leotard, -> black leotard,
    02  Tango    black leotard,  Ava
    03  Waltz    white           Bea
      !! Quick change for Bea: white -> white
    04  Pom      white           Bea
    05  Kick     blue with       Cleo
      !! Quick change for Cleo: blue with -> blue with
    06  Jazz     blue with       Cleo
    07  Tap      green           Di
    08  Finale   green           Di
    """
  expect_page(tracks_of(notes), notes, page)
}

test "notes that can't be read are named in the running order" {
  with_settled("01 A.mp3, 01 A.txt", () => {
    on_machine(() => file_details.chmod("show/01 A.txt", 0))
    page = run_command("print show").stdout
    expect page.contains("!! Not checked: show/01 A.txt") and page.count("Not checked") == 1
  })
}

test "notes that give no dancers don't pass for a break" {
  notes = [
    ("01 Opening.txt", "Dancers - Ava\nCostume: red\n"),
    ("02 Tango.txt", "Dancers: Ava\nCostume: black\n"),
    ("02 Tango.pdf", "pdf"),
    ("03 Waltz.docx", "docx"),
  ]

  page = """
    #   Track    Costume  Dancers
    01  Opening  red      (none listed)
      !! Not checked: dancers unknown
    02  Tango    black    Ava
    03  Waltz    ?        (none listed)
      !! Not checked: dancers unknown
    04  Sting    ?        (none listed)
    """
  expect_page("01 Opening.mp3, 02 Tango.mp3, 03 Waltz.mp3, 04 Sting.mp3", notes, page)
}

test "an undecided dancer gets a warning, above the flag" {
  notes = [
    ("01 Opening.txt", "Dancers: Bea, tbd\nCostume: red\n"),
    ("02 Tango.txt", "Dancers: Ava, Bea\nCostume: black\n"),
    ("03 Waltz.txt", "Dancers: TBD\nCostume: white\n"),
  ]

  page = """
    #   Track    Costume  Dancers
    01  Opening  red      Bea, tbd
      !! Not checked: dancers unknown
      !! Quick change for Bea: red -> black
    02  Tango    black    Ava, Bea
    03  Waltz    white    TBD
      !! Not checked: dancers unknown
    """
  expect_page("01 Opening.mp3, 02 Tango.mp3, 03 Waltz.mp3", notes, page)
}

// What a track's notes may be. `read` are the entries that can be flagged, and "*" is everyone.
table Notes      | extension: Str | text: Str                     | read: Str  | is_known: Bool {
  missing        | ""             | ""                            | ""         | true
  named          | ".txt"         | "Dancers: Ava?"               | "ava"      | true
  whole_team     | ".md"          | "Dancers: everyone"           | "*"        | true
  nobody         | ".txt"         | "Dancers:\n- NONE"            | ""         | true
  not_only_none  | ".txt"         | "Dancers: none, Ava"          | "none ava" | true
  empty          | ".txt"         | ""                            | ""         | false
  empty_list     | ".md"          | "Dancers: (ask Kim)"          | ""         | false
  other_heading  | ".txt"         | "Cast: Ava"                   | ""         | false
  not_plain_text | ".rtf"         | "Dancers: Ava"                | ""         | false
  undecided      | ".txt"         | "Dancers: TBA"                | "tba"      | false
  partly_decided | ".txt"         | "Dancers: Ava & ?"            | "ava ?"    | false
  team_undecided | ".txt"         | "Dancers: all, To Be Decided" | "*"        | false
}

test "a track with notes has a warning exactly if they leave its dancers unknown, and flags stay" {
  pair = [each(Notes.all), each(Notes.all)]
  with_settled("01 A.mp3, 02 B.mp3", () => {
    var expected = List<Text>()
    for index, stem in ["01 A", "02 B"] {
      if pair[index] is not :missing { write("{stem}{pair[index].extension}", pair[index].text) }
      shares_dancer = pair[0].read.words().any(first => {
        pair[1].read.words().any(second => first == second or first == "*" or second == "*")
      })

      if index == 1 and shares_dancer { expected.push("  !! Quick change for ") }
      expected.push(stem.replace(" ", "  "))
      if not pair[index].is_known { expected.push("  !! Not checked: dancers unknown") }
    }

    page = run_command("print show").stdout
    lines = page.lines()
    expect lines.size == expected.size + 2
    for index, start in expected { expect lines[index + 2].starts_with(start) }
  })
}
