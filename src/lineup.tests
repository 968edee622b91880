// The page that the real main prints in a folder with a roster.
import io
import server/scenarios { run_command }
import ./scenes { drop_in, expect_output, on_machine, with_roster }
import ./teams { Obstacle, add_unreadable_roster, sample, with_exceptions, with_spring_show }

with scenarios

test "a change is flagged through groups and nicknames, in roster order" {
  page = """
    Running order
    #   Track    Costume  Dancers
    01  Opening  red      Seniors
      !! Quick change for Ava Lee: red -> white
    02  Solo     white    avie
    03  Tango    white    Zoe, Varsity
      !! Quick change for Ava Lee, Bea, Zoë: white -> ?
    04  Waltz    ?        Zoë, Bea, Ava Lee
    05  Sting    ?        (none listed)
    """
  with_spring_show(() => expect_output("print show", page))
}

test "unknown names are warned of, and still flagged" {
  team = "Ava Lee = Ava\nAva Kim = Ava\nBea\nTap: Bae, Kick\nKick: Tap, Bea\nJV:\n"
  tracks: List<(Str, Text)> = [
    ("Opening", "Dancers: Ava, Tap\nCostume: red\n"),
    ("Tango", "Dancers: Jo, Bae, Bea, Ava Kim, TBD\nCostume: black\n"),
    ("Pom", "Dancers: JV\nCostume: gold\n"),
    ("Finale", "Dancers: everyone\nCostume: white\n"),
    ("Raffle", "Dancers: none\n"),
  ]

  page = """
    Running order
    #   Track    Costume  Dancers
    01  Opening  red      Ava, Tap
      !! Not on the roster: Bae
      !! Quick change for Ava Kim, Bea, Bae: red -> black
    02  Tango    black    Jo, Bae, Bea, Ava Kim, TBD
      !! Not checked: dancers unknown
      !! Not on the roster: Jo, Bae
    03  Pom      gold     JV
      !! Not on the roster: JV
      !! Quick change for JV: gold -> white
    04  Finale   white    everyone
    05  Raffle   ?        none
    """
  with_roster(team, tracks, () => expect_output("print show", page))
}

test "but and except take dancers out, unless the name is unknown or shared" {
  page = """
    Running order
    #   Track    Costume  Dancers
    01  Opening  red      everyone (not Bea, Di)
      !! Quick change for Ava Lee, Cleo: red -> black
    02  Kick     black    all Varsity
      !! Quick change for Ava Lee, Bea: black -> white
    03  Pom      white    Varsity (not Cleo)
      !! Quick change for Ava Lee, Bea: white -> gold
    04  Finale   gold     everyone
      !! Not on the roster: Clio
      !! Quick change for everyone: gold -> blue
    05  Bows     blue     everyone
    """
  with_exceptions(() => expect_output("print show", page))
}

// Returns what the page says of two tracks with those dancers, from the first's Dancers column to
// the flag. A bar is between the lines.
fn between(first: Str, second: Str) -> Text {
  var page = ""
  tracks = [("A", "Dancers: {first}"), ("B", "Dancers: {second}")]
  with_roster(sample, tracks, () => { page = run_command("print show").stdout })

  part = page.cut_text("01  A      ?        ").1 else panic("{page}")
  part.cut_text("\n02  B").0.replace("\n  !! ", " | ").trim_suffix(": ? -> ?")
}

test between {
  "All Stars", "all"              => "All Stars | Quick change for Cleo"
  "all varsity", "Cleo, Bea"      => "all varsity | Quick change for Bea"
  "all seniors", "the whole team" => "everyone | Quick change for everyone"
  "all Varsty", "Cleo"            => "everyone | Quick change for Cleo"
  "Bea, BEA\n- bea", "Bea"        => "Bea | Quick change for Bea"
  "Jo, everyone", "Flo"           => "everyone | Not on the roster: Jo | Quick change for Flo"
  "jo, flo", "Flo, Jo"            => "jo, flo | Not on the roster: jo, flo | Quick change for Flo, Jo"
  "jo, flo", "Flo, Jo, all"       => "jo, flo | Not on the roster: jo, flo | Quick change for jo, flo"
  "all Guests, jo", "Jo"          => "all Guests, jo | Not on the roster: Guests, Jo, Flo | Quick change for Jo"
  "Pom", "TBD"                    => "Pom | Not checked: dancers unknown | Quick change for TBD"
  "Hip Hop", "Cleo"               => "Hip Hop | Not checked: dancers unknown"
  "None", "all"                   => "none"
  "none, Bea", "Cleo"             => "none, Bea | Not on the roster: none"
  "", "all"                       => "(none listed) | Not checked: dancers unknown"
  "J\u{1b}o", "Bea"               => "J\u{fffd}o | Not on the roster: J\u{fffd}o"
}

fn with_everyone(list: Str) -> Text { between(list, "everyone").replace("Quick change for ", "") }

test with_everyone {
  "Varsity but Avie"              => "Varsity (not Avie) | Bea"
  "Varsity, EXCEPT: bea, Bea"     => "Varsity (not bea) | Ava Lee"
  "Varsity;**but** Bea"           => "Varsity (not Bea) | Ava Lee"
  "Varsity but Cleo"              => "Varsity | Ava Lee, Bea"
  "Varsity (but Bea)"             => "Varsity | Ava Lee, Bea"
  "Varsity\n- but Bea"            => "Varsity | Ava Lee, Bea"
  "Cleo\n- Varsity but Bea, Cleo" => "Cleo, Varsity (not Bea) | Ava Lee, Cleo"
  "Varsity but Bea\n- Varsity"    => "Varsity (not Bea), Varsity | Ava Lee, Bea"
  "all but Bea\n- Bea"            => "everyone (not Bea), Bea | everyone"
  "all but Bea\n- all"            => "everyone | everyone"
  "all but all Varsity"           => "everyone (not all Varsity) | Ava Kim, Cleo"
  "all but Bea except Cleo"       => "everyone (not Bea, Cleo) | Ava Lee, Ava Kim"
  "all but Ava"                   => "everyone | everyone"
  "all but Duo"                   => "everyone (not Duo) | Ava Lee, Ava Kim, Cleo"
  "all but TBD"                   => "everyone | Not checked: dancers unknown | everyone"
  "all but Guests"                => "everyone | Not on the roster: Guests, Jo, Flo | everyone"
  "Bea but all seniors"           => "Bea | Not on the roster: all seniors | Bea"
  "Jo but Flo, Jo"                => "Jo | Not on the roster: Jo, Flo | Jo"
  "Bea but Bea"                   => "Bea (not Bea)"
  "but Bea"                       => "(none listed) | Not checked: dancers unknown"
  "Bea Butler"                    => "Bea Butler | Not on the roster: Bea Butler | Bea Butler"
}

test "everyone includes an unknown name, whoever is left out" {
  expect between("all but Bea, Jo", "Jo").ends_with("Quick change for Jo")
  expect between("Flo, all but Varsity", "Jo, all").ends_with("for Ava Kim, Cleo, Flo, Jo")
}

test "a name that notes would split is flagged beside her nickname" {
  tracks: List<(Str, Text)> = [("A", "Dancers: Ava St. Clair & Bea"), ("B", "Dancers: Ava")]
  page = """
    Running order
    #   Track  Costume  Dancers
    01  A      ?        Ava St. Clair, Bea
      !! Quick change for Ava St. Clair: ? -> ?
    02  B      ?        Ava
    """
  with_roster("Ava St. Clair = Ava\nBea", tracks, () => expect_output("print show", page))
}

test "several rosters are read as one, in filename order and each in its own encoding" {
  var utf16: List<u8> = [0xff, 0xfe]
  for unit in "Zoë\r\nDuo: Zoë".to_utf16() { utf16.put_le16(unit) }
  with_roster("\u{feff}Bea", [("A", "Dancers: Duo, Bea"), ("B", "Dancers: everyone")], () => {
    on_machine(() => io.save("show/ROSTER.TXT", utf16))
    on_machine(() => io.save("show/roster.txt", concat(["Duo: Chlo", [0xe9], "\nChlo", [0xe9]])))
    page = run_command("print show").stdout
    expect page.contains("Quick change for Zoë, Bea, Chloé: ") and not page.contains("roster")
  })
}

test "a roster that can't be read is named below the usual page, and stops no renumbering" {
  obstacle = each(Obstacle.all)
  with_roster("Ava Lee = Ava", [("A", "Dancers: Ava, Jo"), ("B", "Dancers: all but Ava")], () => {
    add_unreadable_roster(obstacle)
    page = run_command("print show")
    expect page.exit_code == 0 and page.stdout.lines().size == 6
    expect page.stdout.starts_with("""
      Running order
      #   Track  Costume  Dancers
      01  A      ?        Ava, Jo
        !! Quick change for Ava, Jo: ? -> ?
      02  B      ?        everyone
      The roster can't be read: show/roster.txt:
      """)

    drop_in("C.mp3")
    expect_output("settle show", "Renamed C.mp3 -> 03 C.mp3")
  })
}

test "a line of the roster's names isn't taken for a sentence" {
  team = "Ava\nBea\nCleo\nDi\nMaria de la Cruz\nVarsity: Ava, Cleo\n"
  tracks: List<(Str, Text)> = [
    ("Opening", "Costume: red\nDancers: Ava, Bea\nMaria de la Cruz, Cleo\nDi runs the lights\n"),
    ("Tango", "Dancers: everyone\nCostume: black\n"),
    ("Pom", "Costume: gold\nDancers: Di\nVarsity except Cleo\n"),
  ]

  page = """
    Running order
    #   Track    Costume  Dancers
    01  Opening  red      Ava, Bea, Maria de la Cruz, Cleo
      !! Quick change for Ava, Bea, Cleo, Maria de la Cruz: red -> black
    02  Tango    black    everyone
      !! Quick change for Ava, Di: black -> gold
    03  Pom      gold     Di, Varsity (not Cleo)
    """
  with_roster(team, tracks, () => expect_output("print show", page))
}

// Returns what the page says of a track with those notes, below the headings.
fn row_for(notes: Str) -> Text {
  team = "Ava\nBea\nDi\nMaria de la Cruz = la Cruz\nAva St. Clair\nHip hop: Ava, Bea\nnew kids:"
  var page = ""
  with_roster(team, [("A", "{notes}")], () => { page = run_command("print show").stdout })
  page.lines()[2..].join("\n")
}

test "a line of the roster's names is read as it would be with a bullet, and a sentence isn't" {
  name = each(
    "maria de la cruz",
    "la Cruz",
    "ava st. clair",
    "all Hip hop",
    "new kids",
    "the whole team",
  )
  layout = each("%", "Bea and % (enters late)", "% but Bea", "everyone except %, Ava")
  above = each("Dancers: Ava\n", "Dancers:\nAva\n\n", "Dancers:\n- Ava\n\n")
  line = layout.replace("%", name)
  expect row_for("{above}{line}\nDi") == row_for("{above}- {line}\n- Di")
  for other in ["{line} can then exit", "# {line}"] {
    expect row_for("{above}{other}\nDi") == row_for(above)
  }
}

test "groups that differ by a leading number are read and shown apart" {
  team = """
    1. Eve
    2. Fay
    3. Gia
    4. Hana
    2027 Class: Eve
    2028 Class: Fay
    10 and Under: Gia
    12 and Under: Hana
    Seniors: 2027 Class
    Juniors: 10 and Under, 12 and Under
    """
  tracks: List<(Str, Text)> = [
    ("Opening", "Dancers: everyone but 2027 Class\nCostume: red\n"),
    ("Solo", "Dancers: Fay\nCostume: white\n"),
    ("Tap", "Dancers:\n1. 2028 Class\n2. 10 and Under\nCostume: black\n"),
    ("Finale", "Dancers: Seniors, Juniors except 12 and Under\nCostume: gold\n"),
  ]

  page = """
    Running order
    #   Track    Costume  Dancers
    01  Opening  red      everyone (not 2027 Class)
      !! Quick change for Fay: red -> white
    02  Solo     white    Fay
      !! Quick change for Fay: white -> black
    03  Tap      black    2028 Class, 10 and Under
      !! Quick change for Gia: black -> gold
    04  Finale   gold     Seniors, Juniors (not 12 and Under)
    """
  sheet = """
    Gia
    01  Opening (red)
    03  Tap (black)
      !! Quick change: black -> gold
    04  Finale (gold)
    """
  with_roster(team, tracks, () => {
    expect_output("print show", page)
    expect_output("sheets show '10 and Under'", sheet)
  })
}

test "a group such as 2027 Dancers isn't taken for the heading of another list" {
  notes = "Dancers:\n{each("", "- ", "1. ")}2027 Dancers\n\n2 Dancers\n- Fay"
  with_roster("Eve\nFay\n2027 Dancers: Eve", [("A", notes)], () => {
    expect run_command("print show").stdout.ends_with("  2027 Dancers, Fay\n")
  })
}

test "names with a full stop, an ampersand, a year or a time are read whole in one show" {
  team = """
    Ava St. Clair = Ava
    Bea
    Cleo
    Di
    Eve
    Fay
    Kick & Pom: Ava, Bea, Cleo
    2027 Dancers: Cleo, Di
    4:30 Class: Di, Fay
    """
  tracks: List<(Str, Text)> = [
    ("Opening", "Dancers: Ava St. Clair & Bea\nCostume: red\n"),
    ("Kick", "Dancers: Kick & Pom except Bea\nCostume: black\n"),
    ("Tap", "Dancers:\n2027 Dancers\n3 Eve\nCostume: gold\n"),
    ("Finale", "Dancers: everyone but 4:30 Class\nCostume: white\n"),
  ]

  page = """
    Running order
    #   Track    Costume  Dancers
    01  Opening  red      Ava St. Clair, Bea
      !! Quick change for Ava St. Clair: red -> black
    02  Kick     black    Kick & Pom (not Bea)
      !! Quick change for Cleo: black -> gold
    03  Tap      gold     2027 Dancers, Eve
      !! Quick change for Cleo, Eve: gold -> white
    04  Finale   white    everyone (not 4:30 Class)
    """
  with_roster(team, tracks, () => {
    expect_output("print show", page)
    expect_output("sheets show '4:30 Class'", "Di\n03  Tap (gold)\n\nFay\n(no tracks)")
  })
}
