import ./cast
import ./roster { Roster }

fn names_in(line: Str) -> Text {
  team =
    roster.parse("Ava St. Clair\nAva Lee\nKick & Pom: Ava Lee\nKick & Pom & Tap:\nNothing But Tap:")
  team.finder.names_in(line).map(name => name.text).join("|")
}

test names_in {
  "Bea and ava st. clair but Di" => "Bea|Ava St. Clair|but|Di"
  "all Kick and Pom; Bea"        => "all Kick & Pom|Bea"
  "Kick & Pom & Tap"             => "Kick & Pom & Tap"
  "Kick, Pom"                    => "Kick|Pom"
  "Ava & Lee"                    => "Ava|Lee"
  "all but Nothing But Tap"      => "all|but|Nothing But Tap"
}

// The ways that a group's name can have a number, which a % stands for.
const numbered_names: List<Text> = [
  "% Class",
  "% and Under",
  "% & Under",
  "%-12 Class",
  "% - Class",
  "1 % Class",
  "%.5 Class",
  "%:30 Class",
  "%/9 Class",
  "% but Class",
  "Tap - % Class",
  "Tap & % and Under",
  "Class %",
  "%",
]

// Eve's group has the number 7 and Fay's 8. Gia's have the same words with no number.
fn numbered_roster(name: Str, bullet: Str) -> Roster {
  (seven, eight) = (name.replace("%", "7"), name.replace("%", "8"))
  groups = "{bullet}{seven}: Eve\n{bullet}{eight}: Fay\nClass: Gia\nUnder: Gia\nTap - Class: Gia"
  roster.parse("Seniors: {bullet}{seven}\nAlso: all {seven}\n1 Eve\n2 Fay\n3 Gia\n{groups}")
}

test "a group with a number means its own dancers and no others, wherever it's named" {
  for name in numbered_names {
    for bullet in ["", "- ", "1. ", "2) ", "a) "] {
      team = numbered_roster(name, bullet)
      expect team.dancers.map(dancer => dancer.text) == ["Eve", "Fay", "Gia"]
      seven = name.replace("%", "7")
      for written in ["{seven}", "all {seven}", "Seniors", "Also"] {
        expect team.look_up(written) == Set.of([0])
        for start in ["", "- ", "1. ", "7. ", "8 ", "3 - ", "8)\t"] {
          expect team.finder.names_in("{start}{written}") is [only] and only.text == written
          expect team.meant_by(team.finder.names_in("{start}{written}")) == Set.of([0])
        }

        for start in ["everyone but ", "everyone except: ", "all but Jo, ", "all but Jo and "] {
          expect cast.read(["Dancers: {start}{written}"], team).lineup.is_in == [false, true, true]
        }
      }
    }
  }
}

fn beside_numbered_groups(line: Str) -> Text {
  team = roster.parse("Ava\nClass: Ava\n2 Class: Ava\n10 and Under: Ava\n1. JV: Ava\n2) JV: Ava")
  team.finder.names_in(line).map(name => name.text).join("|")
}

test beside_numbered_groups {
  "2 Class"        => "2 Class"
  "2. Class"       => "Class"
  "2) Class"       => "Class"
  "3 Class"        => "Class"
  "2 Ava; 10 JV"   => "Ava|JV"
  "10 - Ava"       => "Ava"
  "10\tAva"        => "Ava"
  "10/Ava"         => "10|Ava"
  "1.10 and Under" => "10 and Under"
}
