import ./cast
import ./lineup

fn team(text: Str) -> Text { parse(text).dancers.map(dancer => dancer.text).join("|") }

test team {
  "# Spring\n\nAva  Lee = Ava, Avie\r\n  # Cleo\rBea\nJV: Di" => "Ava Lee|Bea"
  "Bea\nAva Lee = Ava\nBEA = B\nava lee" => "Bea|Ava Lee"
  "Ava Lee = Ava\nAva"                   => "Ava Lee|Ava"
  "1. Ava (captain, from 7:30)\n- Bea."  => "Ava|Bea"
  "=====\n-----\n?\n= Ava\n: Bea"        => ""
  "Ava, Bea"                             => "Ava, Bea"
  "Ava = Avie: Bea"                      => ""
}

const sample = """
  Seniors: Varsity, Cleo
  Varsity: Bea, avie
  Ava Lee = Ava, Avie
  Ava Kim = Ava
  Bea
  Cleo
  Zoë = Zoe
  ava kim = Kimmy
  VARSITY: Zoe
  Tap: Bae, Kick
  Kick: Tap, Bea, Kick
  JV:
  Guests: Jo, JV
  Stars: Bea
  All Stars: Cleo
  Big: all Varsity, All Stars
  Cleo: Zoe
  5 6 7 8 Crew: Bea
  4:30 Class: Bea
  Row 1:2. Kimmy
  """

// The dancers that the name means in the sample.
fn meaning(written: Str) -> Text {
  roster = parse(sample)
  name = roster.read_name(written) else panic("it's a name")
  dancers = roster.meant_by([name]).keys().sorted()
  expect roster.unknown_among([name]).has(name) == dancers.is_empty()
  dancers.map(dancer => roster.dancers[dancer].text).join("|")
}

test meaning {
  "AVIE!"            => "Ava Lee"
  "Ava"              => "Ava Lee|Ava Kim"
  "Kimmy"            => "Ava Kim"
  "Zoe\u{308}"       => "Zoë"
  "Varsity"          => "Ava Lee|Bea|Zoë"
  "all varsity"      => "Ava Lee|Bea|Zoë"
  "Seniors"          => "Ava Lee|Bea|Cleo|Zoë"
  "Tap"              => "Bea"
  "Cleo"             => "Cleo|Zoë"
  "All Stars"        => "Cleo|Zoë"
  "all All Stars"    => "Cleo|Zoë"
  "Big"              => "Ava Lee|Bea|Cleo|Zoë"
  "all 5 6 7 8 Crew" => "Bea"
  "4:30 Class"       => "Bea"
  "Row 1"            => "Ava Kim"
  "JV"               => ""
  "Guests"           => ""
  "all Bea"          => ""
  "Eve"              => ""
}

test "names are met depth first, and once each" {
  met = parse(sample).expand(entries.plain_names("Guests, Tap, jo, Di"))
  expect met.map(name => name.text).join("|") == "Guests|Jo|JV|Tap|Bae|Kick|Bea|Di"
}

test "groups can be nested deeper than a stack would go" {
  lines = List.filled_by(100_000, level => "G{level}: G{level + 1}")
  roster = parse("{lines.join("\n")}\nAva = G100000")
  expect roster.meant_by(entries.plain_names("G0")).keys() == [0]
}

test "any text is a roster, whose dancers' names mean them" (lines: List<Text>) {
  roster = parse(lines.join("\n"))
  for dancer, name in roster.dancers { expect roster.meant_by([name]).has(dancer) }
}

fn entries_in(line: Str) -> Text {
  roster = parse("Ava St. Clair\nAva Lee\nKick & Pom: Ava Lee\nKick & Pom & Tap:\nNothing But Tap:")
  roster.entries(line).map(name => name.text).join("|")
}

test entries_in {
  "Bea and ava st. clair but Di" => "Bea|Ava St. Clair|but|Di"
  "all Kick and Pom; Bea"        => "all Kick & Pom|Bea"
  "Kick & Pom & Tap"             => "Kick & Pom & Tap"
  "Kick, Pom"                    => "Kick|Pom"
  "Ava & Lee"                    => "Ava|Lee"
  "all but Nothing But Tap"      => "all|but|Nothing But Tap"
}

test "a name that's written in notes as it is on the roster is found" {
  joints = ["", " ", ". ", " & ", " and ", "/", " - ", "-", " but ", " | ", "; ", " J. ", " (x) "]
  for start in ["", "1. ", "2 ", "- ", "All ", "The whole team ", "1 2 3 4 5 "] {
    for first in joints {
      for second in joints {
        written = "{start}Ava{first}Bea{second}Cleo"
        for text in ["{written}", "Di = {written}", "{written}: Di\nDi"] {
          roster = parse(text)
          var notes = cast.Cast {}
          notes.add_notes("Dancers: {written}", roster)
          found = roster.entries(notes.lines[0])
          expect found is [name] and not roster.means_everyone(name)
          expect roster.meant_by(found).keys() == [0]
        }
      }
    }
  }
}

// The ways that a group's name can have a number, which a % stands for.
const numbered_names: List<Text> = [
  "% Class",
  "% and Under",
  "% & Under",
  "%-12 Class",
  "% - Class",
  "1 % Class",
  "%.5 Class",
  "%:30 Class",
  "%/9 Class",
  "% but Class",
  "Tap - % Class",
  "Tap & % and Under",
  "Class %",
  "%",
]

// Eve's group has the number 7 and Fay's 8. Gia's have the same words with no number.
fn numbered_roster(name: Str, bullet: Str) -> Roster {
  (seven, eight) = (name.replace("%", "7"), name.replace("%", "8"))
  groups = "{bullet}{seven}: Eve\n{bullet}{eight}: Fay\nClass: Gia\nUnder: Gia\nTap - Class: Gia"
  parse("Seniors: {bullet}{seven}\nAlso: all {seven}\n1 Eve\n2 Fay\n3 Gia\n{groups}")
}

test "a group with a number means its own dancers and no others, wherever it's named" {
  for name in numbered_names {
    for bullet in ["", "- ", "1. ", "2) ", "a) "] {
      roster = numbered_roster(name, bullet)
      expect roster.dancers.map(dancer => dancer.text) == ["Eve", "Fay", "Gia"]
      seven = name.replace("%", "7")
      for written in ["{seven}", "all {seven}", "Seniors", "Also"] {
        expect roster.look_up(written) == Set.of([0])
        for start in ["", "- ", "1. ", "7. ", "8 ", "3 - ", "8)\t"] {
          expect roster.entries("{start}{written}") is [only] and only.text == written
          expect roster.meant_by(roster.entries("{start}{written}")) == Set.of([0])
        }

        for start in ["everyone but ", "everyone except: ", "all but Jo, ", "all but Jo and "] {
          var notes = cast.Cast {}
          notes.add_notes("Dancers: {start}{written}", roster)
          expect lineup.of(roster, notes).is_in == [false, true, true]
        }
      }
    }
  }
}

fn beside_numbered_groups(line: Str) -> Text {
  roster = parse("Ava\nClass: Ava\n2 Class: Ava\n10 and Under: Ava\n1. JV: Ava\n2) JV: Ava")
  roster.entries(line).map(name => name.text).join("|")
}

test beside_numbered_groups {
  "2 Class"        => "2 Class"
  "2. Class"       => "Class"
  "2) Class"       => "Class"
  "3 Class"        => "Class"
  "2 Ava; 10 JV"   => "Ava|JV"
  "10 - Ava"       => "Ava"
  "10\tAva"        => "Ava"
  "10/Ava"         => "10|Ava"
  "1.10 and Under" => "10 and Under"
}
