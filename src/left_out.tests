// What the real main names below the list: files that are no tracks, and notes without a track.
import io
import server/scenarios { CommandResult, run_command }
import ./scenes {
  drop_in, expect_output, on_machine, symbolic_link, with_folder, with_roster, with_settled,
}

with scenarios

test "a numbered file that's left out is named on the page" {
  with_folder("01 Opening.mp3, 02 Tango.mp3, 02b Salsa.webm, 03 Bows.mkv, 07 Gone.txt", () => {
    drop_in("cover.jpg, 2027 budget.xlsx, 80s mix.webm, .04 hidden.webm")
    on_machine(() => io.make_folders("show/05 old"))
    drop_in("05 old/01 Old.webm")
    expect run_command("print show") == CommandResult {
      stdout: """
        Running order
        #   Track    Costume  Dancers
        01  Opening  ?        (none listed)
        02  Tango    ?        (none listed)
        Notes without a track: 07 Gone.txt
        Not in the running order: 02b Salsa.webm
        Not in the running order: 03 Bows.mkv

        """,
    }
  })
}

test "a number that never was a track is named before and after a renumbering, and left alone" {
  page = """
    Running order
    #   Track       Costume  Dancers
    01  Opening     ?        (none listed)
    02  (untitled)  ?        (none listed)
    Not in the running order: 4b

    """
  with_folder("1 Opening.mp3, 3b.mp3, 4b", () => {
    expect run_command("print show").stdout
      == "{page}The files haven't been renumbered to this order yet.\n"
    expect run_command("settle show").stdout
      == "Renamed 1 Opening.mp3 -> 01 Opening.mp3\nRenamed 3b.mp3 -> 02.mp3\n"
    expect run_command("print show").stdout == page
  })
}

// How a name can start, and whether NOTES.md calls that a number.
table Start | text: Str    | is_number: Bool {
  plain     | "02"         | true
  letter    | "4b"         | true
  fraction  | "4.5"        | true
  parked    | "05~"        | true
  word      | "Act"        | false
  ordinal   | "3rd"        | false
  decade    | "80s"        | false
  year      | "2027"       | false
  date      | "01.09.2027" | false
  hidden    | ".04"        | false
}

table Ending | text: Str  | is_in_show: Bool {
  track      | ".mp3"     | true
  notes      | ".txt"     | true
  missing    | ""         | false
  video      | ".WEBM"    | false
  with_digit | ".3gp"     | false
  backup     | ".mp3.bak" | false
}

type EntryKind = file | link | subfolder
type TitleChoice = Int where 0 <= it <= 2

test "the page names exactly the numbered files that are neither tracks nor notes" (
  entries: [(Start, TitleChoice, Ending, EntryKind); 8],
) {
  with_settled("01 A.mp3", () => {
    var expected = List<Text>()
    for (start, title, ending, kind) in entries {
      name = "{start.text}{["", " Salsa", " Mr. Blue Sky"][title]}{ending.text}"
      if on_machine(() => io.list_names("show")).has(name) { continue }
      match kind {
        :file => drop_in(name)
        :link => symbolic_link("../elsewhere", name)
        :subfolder => on_machine(() => io.make_folders("show/{name}"))
      }

      if start.is_number and not ending.is_in_show and kind is not :subfolder {
        expected.push("Not in the running order: {name}")
      }
    }

    page = run_command("print show").stdout
    expect page.starts_with("Running order")
    expect page.lines().filter(line => line.starts_with("Not in")).join("\n")
      == expected.sorted().join("\n")
  })
}

test "notes that were set aside are named on the page and below the sheets" {
  left_over = """
    Notes without a track: 07 Gone.txt
    Notes without a track: unused (2) 05 Pom.md
    Notes without a track: unused 02 Tango.txt
    """
  page = """
    Running order
    #   Track    Costume  Dancers
    01  Opening  red      Ava, Jo
      !! Not on the roster: Jo
    02  Tango    ?        (none listed)
    03  Tango    ?        (none listed)
    """
  tracks: List<(Str, Text)> = [
    ("Opening", "Dancers: Ava, Jo\nCostume: red\n"),
    ("Tango", "Dancers: Ava\nCostume: black\n"),
  ]
  with_roster("Ava\n", tracks, () => {
    drop_in("02 Tango.wav, 07 Gone.txt, unused (2) 05 Pom.md, unused ideas.txt")
    expect_output(
      "settle show",
      "Renamed 02 Tango.wav -> 03 Tango.wav\nRenamed 02 Tango.txt -> unused 02 Tango.txt",
    )
    expect_output("print show", "{page}\n{left_over}")
    expect_output(
      "sheets show",
      "Ava\n01  Opening (red)\n\nMay be incomplete: see 01\n\n{left_over}",
    )
  })
}
