// The sheets that the real main prints.
import io
import server/scenarios { CommandResult, run_command }
import ./scenes {
  contents, expect_output, listing, on_machine, remove, rename, symbolic_link, with_roster, write,
}
import ./teams { Obstacle, add_unreadable_roster, sample, with_exceptions, with_spring_show }

with scenarios

test "each dancer's sheet has her tracks and her changes" {
  sheets = """
    Ava Lee
    01  Opening (red)
      !! Quick change: red -> white
    02  Solo (white)
    03  Tango (white)
      !! Quick change: white -> ?
    04  Waltz (?)

    Bea
    01  Opening (red)
    03  Tango (white)
      !! Quick change: white -> ?
    04  Waltz (?)

    Cleo
    01  Opening (red)

    Zoë
    03  Tango (white)
      !! Quick change: white -> ?
    04  Waltz (?)

    Di
    (no tracks)
    """
  with_spring_show(() => expect_output("sheets show", sheets))
}

test "a shared name gets both sheets, and they say which tracks are in doubt" {
  sheets = """
    Ava Lee
    01  Opening (red)
      !! Quick change: red -> black
    02  Kick (black)
      !! Quick change: black -> white
    03  Pom (white)
      !! Quick change: white -> gold
    04  Finale (gold)
      !! Quick change: gold -> blue
    05  Bows (blue)

    Ava Kim
    01  Opening (red)
    04  Finale (gold)
      !! Quick change: gold -> blue
    05  Bows (blue)

    May be incomplete: see 04
    """
  with_exceptions(() => expect_output("sheets show ava", sheets))
}

test "sheets follow the order that she has asked for, cite every warning and change nothing" {
  tracks: List<(Str, Text)> = [
    ("A", "Dancers: Bea\nCostumes: red, gold"),
    ("B", "Dancers: TBD"),
    ("C", "Dancers: Bea\nCostume: red"),
    ("D", ""),
    ("E", "Dancers: Cleo"),
  ]

  sheet = """
    Bea
    01  A (red, gold)
      !! Quick change: red, gold -> red
    02  (untitled) (red)

    May be incomplete: see 03, 05
    """
  with_roster(sample, tracks, () => {
    rename("03 C.mp3", "1b.mp3")
    rename("03 C.txt", "1b.txt")
    symbolic_link("../elsewhere", "05 E.md")
    before = listing()
    expect_output("sheets show Bea", sheet)
    expect listing() == before and contents("Roster.txt") == sample
    expect not on_machine(() => io.exists("show/.running-order.json"))
  })
}

// Returns whose sheets that name gets, or else the error.
fn sheets_for(name: Str) -> Text {
  var outcome = CommandResult {}
  with_roster(sample, [], () => { outcome = run_command("sheets show '{name}'") })
  if outcome.exit_code == 0 {
    return outcome.stdout.replace("\n(no tracks)\n", "").replace("\n", "|")
  }

  expect outcome.exit_code == 1 and outcome.stdout == ""
  outcome.stderr.trim()
}

test sheets_for {
  "AVIE (solo)" => "Ava Lee"
  "Duo"         => "Ava Lee|Ava Kim|Bea"
  "all Varsity" => "Ava Lee|Bea"
  "All Stars"   => "Cleo"
  "everyone"    => "Ava Lee|Ava Kim|Bea|Cleo"
  "Eve"         => "running-order: \"Eve\" isn't on the roster"
  "Zoë"         => "running-order: \"Zoë\" isn't on the roster"
  "Guests"      => "running-order: \"Guests\" isn't on the roster"
  "all but Bea" => "running-order: \"all but Bea\" isn't on the roster"
  ""            => "running-order: \"\" isn't on the roster"
}

fn expect_refusal(command: Str, cause: Str) {
  refusal = run_command(command)
  expect refusal.exit_code == 1 and refusal.stdout == "" and refusal.stderr.contains(cause)
}

test "there are no sheets for an unknown name, or without a roster that can be read" {
  obstacle = each(Obstacle.all)
  with_spring_show(() => {
    expect_refusal("sheets show Eve", "Eve")
    remove("Roster.txt")
    expect_refusal("sheets show", "Roster.txt")
    add_unreadable_roster(obstacle)
    expect_refusal("sheets show", "Roster.txt")
    write("Roster.txt", "Bea")
    expect_refusal("sheets show Bea", "roster.txt")
  })
}
