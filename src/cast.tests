import unicode
import ./changes
import ./encoding
import ./markup

fn cast_of(notes: Str) -> Cast { read(["{notes}"], none) }

fn dancers(notes: Str) -> Text {
  cast_of(notes).lineup.by_name.map(dancer => dancer.text).join("|")
}

test dancers {
  "Lights: blue\r\nDancers: Ava, Bea; Cleo & Di and Mary  Jo.\r\nEnter left" => "Ava|Bea|Cleo|Di|Mary Jo"
  "**DANCERS:** Ava (solo, front), Bea, and Cleo"             => "Ava|Bea|Cleo"
  "## Dancers:\n\n- Ava\n- Bea\n\nEnter left"                 => "Ava|Bea"
  "Dancers: Ava,\n  Bea\nCostume: red\nEnter left"            => "Ava|Bea"
  "Dancer: Zoë\nDancers: ZOË, Bea"                            => "Zoë|Bea"
  "Dancers: Ava (solo, Bea"                                   => "Ava|solo|Bea"
  "Dancers: Ava (enters at 0:30), Bea"                        => "Ava|Bea"
  "Dancers:\n- Ava (enters at 0:30)\n- Bea"                   => "Ava|Bea"
  "The dancers enter left"                                    => ""
  "Dancers: Bea AND Ava"                                      => "Bea|Ava"
  "Dancers (6): Ava, Bea"                                     => "Ava|Bea"
  "Dancers:\n1. Bea\n2. Ava"                                  => "Bea|Ava"
  "Dancers:\n- Bea\n\n- Ava"                                  => "Bea|Ava"
  "Dancers: Andrea, Ava 2, 8th graders, 7, Mary-Jo"           => "Andrea|Ava 2|8th graders|7|Mary-Jo"
  "Dancers: Bea and\nAva lee"                                 => "Bea|Ava lee"
  "Dancers: Bea\nAva\nEnter left\nBlackout"                   => "Bea|Ava"
  "Dancers: Bea\nDancers:\n\nava lee"                         => "Bea|ava lee"
  "Dancers:\n- Bea: solo\n- Ava - duet\nLights: blue\n- Spot" => "Bea|solo|Ava|duet"
  "1. Dancers: Bea\n   - Ava: solo\n2. Lights: blue"          => "Bea|Ava|solo"
  "## Dancers\n- Bea\n\n## Props\n- Chair"                    => "Bea"
  "Dancers: [Bea, Ava]"                                       => "Bea|Ava"
}

// The ways of writing a list that NOTES.md allows. Each test below tries every combination.
const headings: List<Text> = [
  "Dancers:",
  "DANCER :",
  "Dancers (6):",
  "Dancers (from 0:30):",
  "**Dancers:**",
  "## Dancers:",
  "- Dancers [all six]:",
  "2. Dancers:",
]

const spellings: List<Text> = [
  "Ava Lee",
  "AVA\u{a0} lee.",
  "Ava Lee (solo, and 0:30)",
  "Ava Lee [solo]",
]

// Ava is one of three dancers, and she's the first, the second or the last.
fn with_ava(spelling: Str, place: Size) -> List<Text> {
  var team: List<Text> = ["Bea", "Cleo"]
  team.insert(place, spelling)
  team
}

fn expect_whole_team(notes: Str) {
  expect cast_of(notes).lineup.by_name.map(dancer => dancer.key).sorted()
    == ["ava lee", "bea", "cleo"]
  expect flagged("{notes}\nCostume: red", "Dancers: Ava Lee\nCostume: gold") == "Ava Lee"
}

test "every dancer on the heading's line is read, and nobody else" {
  separators = [",", ", ", "; ", " & ", "/", " + ", " and ", " AND ", ", And ", "\tand\t", ",\n"]
  for heading in headings {
    for separator in separators {
      for spelling in spellings {
        for place in 0..3 {
          expect_whole_team("{heading} {with_ava(spelling, place).join(separator)}")
        }
      }
    }
  }
}

test "every dancer on the lines below is read, and nobody else" {
  // An N stands for the line's number.
  bullet =
    each("", "- ", "* ", "+ ", "• ", "– ", "  - [x] ", "N. ", "N) ", "N.", "N ", "(N) ", "a) ")
  line_break = each("\n", "\r\n", "\r", "\n\n", "\r\n \r\n\r\n")
  for heading in headings {
    for spelling in spellings {
      for place in 0..3 {
        var lines: List<Text> = ["Lights: blue", heading]
        for index, name in with_ava(spelling, place) {
          lines.push(bullet.replace("N", "{index + 9}") + name)
        }

        expect_whole_team(lines.join(line_break) + "\n\nEnter from the left")
      }
    }
  }
}

test "nothing before or after a list of dancers hides them" (before: Text, after: Text) {
  list = each("Dancers: Bea, Ava", "Dancers:\n\n1. Bea\n\n2. Ava")
  expect cast_of("{before}\n{list}\n{after}").lineup.by_name.any(dancer => dancer.key == "ava")
}

fn flagged(first: Str, second: Str) -> Text {
  change = changes.quick_change(cast_of(first), cast_of(second), []) else return ""
  if change.is_everyone { "everyone" } else { change.dancers.map(dancer => dancer.text).join("|") }
}

test flagged {
  "Dancers: Ava, Bea\nCostume: red", "Dancers: bea, Cleo\nCostume: gold" => "bea"
  "Dancers: Ava\nCostume: red", "Dancers: Ava\nCostume: Red" => ""
  "Dancers: Ava\nCostume: red", "Dancers: Bea\nCostume: gold" => ""
  "Dancers: Ava\nCostume: red", "Dancers: Ava"               => "Ava"
  "Dancers: Ava\nCostume:", "Dancers: Ava\nCostume:"         => "Ava"
  "Dancers: Ava\nCostume: red\nCostume: gold", "Dancers: Ava\nCostume: red" => "Ava"
  "Dancers: Ava, Bea", "Dancers: Everyone"                   => "Ava|Bea"
  "Dancers: all but Cleo", "Dancers: Ava"                    => "Ava"
  "Dancers: all", "Dancers: full team"                       => "everyone"
  "Dancers: Everyone EXCEPT: Cleo", "Dancers: Ava"           => "Ava"
  "Dancers: all", ""                                         => ""
}

fn needs_change(first: Str, second: Str) -> Bool {
  flagged("Dancers: Ava\n{first}", "Dancers: Ava\n{second}") == "Ava"
}

test needs_change {
  "Costume: red, with a hat", "**Costumes:** RED"            => true
  "Costume: red, with a hat", "**Costume:** red, with a hat" => false
  "Costumes: red", "Costume: red"                            => false
  "Costumes: red, gold", "Costumes: red, gold"               => true
  "Costume: red (with hat)", "Costume: red"                  => true
  "Costume: red\nCostume (Ava): gold", "Costume: red"        => true
  "Costume (Bea): red", "Costume: red"                       => true
  "Costumes: red from 1:30", "Costume: red from 1:30"        => false
  "Costume: TBD", "Costume: TBD"                             => true
  "Costume: ?", "Costume: ?"                                 => true
}

test "bullets and dashes that Notepad saved as ANSI don't hide a dancer" {
  notes = concat(["Dancers:\r\n", [0x95], " Bea\r\n", [0x95], " Ava ", [0x96], " solo"])
  expect flagged(encoding.decode(notes), "Dancers: Ava, Bea") == "Ava|Bea"
}

test "a mark beside a name doesn't hide the dancer" {
  list = each("\n● Bea\n● Ava", "Bea | Ava", "Bea\tAva", "Bea or Ava", "Bea. Ava.", "Ava?", "“Ava”")
  expect flagged("Dancers: {list}", "Dancers: Ava") == "Ava"
  expect flagged("Dancers: D’Arcy", "Dancers: D'Arcy") == "D'Arcy"
}

// Every character but letters, accents, digits, the brackets of a remark and the colon of a
// heading.
fn all_marks() -> List<Char> {
  codes = List.filled_by(0x1fb00, code => u32(code))
  codes.filter_map(code => Char.of(code)).filter(char => {
    kind = unicode.category(char).label
    (kind[0] is 'C' | 'P' | 'S' | 'Z') and kind != "Cn" and char is not '(' | '[' | ':'
  })
}

test "whatever mark is before or after her name, a dancer is flagged" {
  for mark in all_marks() {
    for entry in ["{mark} Ava", "Ava{mark}", "{mark}Ava{mark}"] {
      expect flagged("Dancers:\n{entry}\nBea", "Dancers: Ava, Bea") == "Ava|Bea"
    }
  }
}

test "whatever symbol is between two names, both are flagged" {
  for mark in all_marks().filter(char => unicode.category(char).label is "Sm" | "So") {
    expect flagged("Dancers: Ava {mark} Bea", "Dancers: Ava, Bea") == "Ava|Bea"
  }
}

expect flagged("Dancers: the whole team", "Dancers: Ava") == "Ava"

test "any usual way to say the whole team counts as everyone" {
  var phrases: List<Text> = ["All", "Everyone", "everybody", "all 12 dancers", "all of us"]
  for article in ["", "The "] {
    for extent in ["whole", "Full", "entire"] {
      for group in ["team", "cast", "company", "squad", "dance team"] {
        phrases.push("{article}{extent} {group}")
      }
    }
  }

  for phrase in phrases {
    for ending in ["", "!", " else", " but Bea", " minus Bea", " on stage", " (12)"] {
      expect flagged("Dancers: Cleo, {phrase}{ending}", "Dancers: Ava") == "Ava"
    }
  }
}

test "a name or a remark that only has full, team or all in it isn't everyone" {
  entry = each("Allie", "Ava Fuller", "Ava - full turn", "Team captain", "Ava (all 8 counts)")
  expect not cast_of("Dancers: {entry}").lineup.is_everyone()
}

test "dancers are read when their line has the costume too" {
  notes = each("Dancers: Bea, Ava  Costume: red", "Costume: red; Dancers: Ava", "Lead dancer: Ava")
  expect flagged(notes, "Dancers: Ava\nCostume: gold") == "Ava"
}

test "details below one dancer don't hide the next" {
  notes = each("Dancers:\n- Bea\n  - Costume: red\n- Ava", "Dancers:\n  Front: Bea\n  Back: Ava")
  expect flagged(notes, "Dancers: Ava\nCostume: gold") == "Ava"
}

fn expect_flagged(notes: Str) {
  expect flagged(notes, "Dancers: Ava, Bea, Cleo\nCostume: gold") == "Ava|Bea|Cleo"
}

test "whatever shares a line with the dancers, they're all flagged" {
  gap = each(". ", "; ", ", ", " | ", " - ", "\t", "  ")
  for heading in ["Dancers:", "**Dancers:**", "Dancers (3):"] {
    for before in ["", "Tango{gap}", "Costume: red{gap}", "Lights: blue{gap}"] {
      for after in ["", "{gap}Costume: red", "{gap}**Costumes:** red, blue"] {
        expect_flagged("{before}{heading} Ava, Bea, Cleo{after}")
      }
    }
  }
}

test "whatever is indented below a dancer, the whole list is flagged" {
  bullet = each("", "- ", "1. ", "● ")
  for margin in ["  ", "\t"] {
    for detail in ["Costume: red", "Enters: left", "solo"] {
      for detail_bullet in ["", "- "] {
        below = "\n{margin}{detail_bullet}{detail}"
        expect_flagged("Dancers:\n{bullet}Ava{below}\n{bullet}Bea{below}\n{bullet}Cleo")
      }
    }

    expect_flagged("Dancers:\n{margin}{bullet}Front: Ava, Bea\n{margin}{bullet}Back: Cleo")
  }
}

expect dancers("Notes for dancers: smile\nNumber of dancers: 6") == ""

test "a costume that's only partly known doesn't rule out a change" {
  expect needs_change("Costumes: gold, TBD", "Costume: gold")
  expect needs_change("Costume: TBD (ask Kim)", "Costume: TBD (ask Kim)")
  expect needs_change("Costume: black top,\nred skirt", "Costume: black top,\ngold skirt")
}

// The ways of writing a costume in two parts, where a % stands for each.
const layouts: List<Text> = [
  "Costume: %, %",
  "Costume: % (%)",
  "Costumes: %, %",
  "Costume: %\nCostume: %",
  "Costume: %,\n%",
  "Costume: % and\n%",
  "Costume: %\n  %",
  "Costumes: %\n- %",
  "Costume:\n- %\n- %",
]

fn costume_in(layout: Str, first: Str, second: Str) -> Text {
  layout.replace_first("%", first).replace_first("%", second)
}

test "a change is flagged if any part of the costume differs or is undecided" {
  layout = layouts[each(0..layouts.size)]
  expect needs_change(costume_in(layout, "black", "red"), costume_in(layout, "black", "gold"))
  expect needs_change(costume_in(layout, "black", "red"), "Costume: black")
  for unknown in ["?", "???", "red?", "TBA", "t.b.d.", "TBC", "still TBD", "to be decided"] {
    for written in [costume_in(layout, "black", unknown), costume_in(layout, unknown, "black")] {
      expect needs_change(written, written) and needs_change(written, "Costume: black")
    }
  }
}

test "what comes after a costume isn't part of it" {
  notes = each("Costume: red\nEnter left", "Costume: red\n\n- Chair", "- Costume: red\n- Chair")
  expect not needs_change(notes, "Costume: red\nLights: blue")
  expect needs_change(notes, "Costume: red\n  Lights: blue")
}

fn is_known(list: Str) -> Bool { not cast_of("Dancers: {list}").lineup.is_undecided }

test "an undecided entry leaves the dancers unknown, wherever it is in the list" {
  for entry in ["?", "???", "TBA", "tbc", "Tbd.", "T.B.D.", "TBD (ask Kim)", "To be  DECIDED"] {
    for layout in ["%", "%, Ava", "Ava and %", "all; %", "!, %", "\n- Ava\n- %\n- Bea", "\n1. %"] {
      expect not is_known(layout.replace("%", entry))
    }
  }
}

test "a name that only has a question mark or TBD in it is a dancer" {
  expect is_known(each("Ava?", "? Ava", "Ava (TBD)", "Ava TBD", "Tbata", "Ava\nCostume: TBD"))
}

test "none is nobody only if it's the only entry" {
  expect flagged("Dancers: NONE", each("Dancers: none", "Dancers: all", "Dancers: none, Ava")) == ""
  expect flagged("Dancers: none, all", "Dancers: Ava") == "Ava"
  expect flagged("Dancers: none\nDancers: Ava", "Dancers: Ava") == "Ava"
}

expect flagged("Dancers: TBD", "Dancers: tbd") == "tbd"

// A % stands for a time, or for a word in its place.
const timed_lines: List<Text> = [
  "Bea - enters at %", "Bea, Cleo from %", "% - Bea", "Bea, %", "Lights at %: blue", "Bea: %",
]

test "a time among the dancers is read like a word, wherever the list has got to" {
  for start in [
    "Dancers:\n",
    "Dancers: ",
    "Dancers: Ava,\n",
    "Dancers: Ava\n",
    "- Dancers:\n- Ava\n",
  ] {
    for above in ["", "Jo\n", "Jo\n\n"] {
      for bullet in ["", "- ", "1. "] {
        for line in timed_lines {
          for time in ["1:30", "0:05-12:45", "1:02:03"] {
            notes = "{start}{above}{bullet}{line}\nDi"
            expect dancers(notes.replace("%", time))
              == dancers(notes.replace("%", "Cue")).replace("Cue", time)
          }
        }
      }
    }
  }
}

test "an indented line with a time is an item of the list, even if it reads like a sentence" {
  expect dancers("Dancers: Ava\n  Bea - enters at 1:30") == "Ava|Bea|enters at 1:30"
}

test "a colon that isn't part of a time separates names, and makes a heading" {
  entry = each("Row 1: 7", "Row 1:Bea", "Row:7")
  expect cast_of("Dancers: {entry}").lineup.by_name.size == 2
  expect dancers("Dancers:\nAva\n{entry}\nDi") == "Ava"
}

// How a costume's line can end, and whether that asks for more.
table Ending  | text: Str   | is_open: Bool {
  word        | ""          | false
  full_stop   | "."         | false
  longer_word | " headband" | false
  comma       | ", "        | true
  semicolon   | ";"         | true
  colon       | ":"         | true
  ampersand   | " &"        | true
  slash       | "/"         | true
  plus        | " +"        | true
  bar         | " |"        | true
  dash        | " -"        | true
  bold_comma  | ",**"       | true
  and_word    | " and"      | true
  with_word   | " With"     | true
}

// What can be on the next line, and whether that could be more of the costume.
table NextLine  | text: Str             | may_be_more: Bool {
  words         | "red skirt"           | true
  heading       | "Skirt: red"          | true
  time          | "red skirt from 1:30" | true
  remark        | "(skirt: red)"        | true
  dancers       | "Dancers: Bea"        | false
  dancers_below | "Dancers:\nBea"       | false
  lead_dancer   | "Lead dancer: Bea"    | false
}

test "a costume goes on exactly if its end or the next line's margin says so" {
  for margin in ["", "  ", "- "] {
    for next_margin in ["", "  ", "    ", "- ", "1. "] {
      is_deeper = markup.indent(next_margin) > markup.indent(margin)
      gains_bullet = not next_margin.is_blank() and margin.is_blank()
      for ending in Ending.all {
        first = "{margin}Costume: black{ending.text}"
        for next in NextLine.all {
          notes = "{first}\n{next_margin}{next.text}\n\nDancers: Ava"
          goes_on = next.may_be_more and (ending.is_open or is_deeper or gains_bullet)
          expect flagged(notes, notes).contains("Ava") == goes_on
        }

        for rest in [
          "",
          "\n  \n{next_margin}red skirt",
          "\n{next_margin}{first.trim_prefix(margin)}",
        ] {
          expect not needs_change(first + rest, first + rest)
        }
      }
    }
  }
}

test "a list of dancers that ends in with doesn't take in the next line" {
  expect dancers("Dancers: Ava with\nthe red chair") == "Ava with"
}

test "a name that's written in notes as it is on the roster is found" {
  joints = ["", " ", ". ", " & ", " and ", "/", " - ", "-", " but ", " | ", "; ", " J. ", " (x) "]
  for start in ["", "1. ", "2 ", "- ", "All ", "The whole team ", "1 2 3 4 5 "] {
    for first in joints {
      for second in joints {
        written = "{start}Ava{first}Bea{second}Cleo"
        for text in ["{written}", "Di = {written}", "{written}: Di\nDi"] {
          team = roster.parse(text)
          var lines = List<Text>(), outfit = Outfit {}
          read_file("Dancers: {written}", team, edit lines, edit outfit)
          found = team.finder.names_in(lines[0])
          expect found is [name] and not team.means_everyone(name)
          expect team.meant_by(found).keys() == [0]
        }
      }
    }
  }
}
