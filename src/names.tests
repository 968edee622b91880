fn split(name: Str) -> Text {
  parts = parse(name, Numbering(20))
  label = parts.label.map(found => "{found.number}{found.suffix}") else "none"
  "{label}|{parts.title}"
}

test split {
  "04 Tango.mp3"             => "4| Tango"
  "4b Tango.mp3"             => "4b| Tango"
  "4B - Tango.mp3"           => "4b| - Tango"
  "4b.mp3"                   => "4b|"
  "4.5_Tango.mp3"            => "4.5|_Tango"
  "4. Tango no. 2.mp3"       => "4|. Tango no. 2"
  "0 Tango.mp3"              => "0| Tango"
  "05~~ Tango.mp3"           => "5| Tango"
  "12 7 rings.mp3"           => "12| 7 rings"
  "Tango.mp3"                => "none| Tango"
  "3rd Act.mp3"              => "none| 3rd Act"
  "80s Medley.mp3"           => "none| 80s Medley"
  "1999.mp3"                 => "none| 1999"
  "01.09.2027 rehearsal.mp3" => "none| 01.09.2027 rehearsal"
  "4é.mp3"                   => "none| 4é"
}

expect parse("1999.mp3", Numbering(2000)).label == Label { number: 1999 }
expect parse("99999999999999999999 Tango.mp3", Numbering(20)).label is none

test kind_of {
  "04 Tango.MP3"      => :track
  "04 Tango.txt"      => :notes
  "._04 Tango.mp3"    => none
  "04 Tango.mp3.part" => none
  "04 Tango.txt~"     => none
  "mp3"               => none
}

test numbered {
  0, 9, " Tango"   => "01 Tango"
  98, 99, ""       => "99"
  0, 100, "-Tango" => "001-Tango"
}

type NamePart = Text where not it.contains("/")

test "a numbered or parked name reads back with its number and its title" (
  number: u8,
  rest: NamePart,
  position: u16,
  later: u16,
) {
  title = parse("{each("", "{number}", "4b", "4.5")}{rest}.mp3", Numbering(20)).title
  count = Int(position) + 1 + later
  name = "{numbered(position, count, title)}.mp3"
  expected = Parts { label: Label { number: Int(position) + 1 }, title }
  expect parse(name, Numbering(count)) == expected
  expect parse(parked(name, 2), Numbering(count)) == expected
}

test "filename order is the order of the numbers, whatever the titles" {
  count = each(2, 10, 99, 100, 1000)
  stems = List.filled_by(count, position => numbered(position, count, " {count - position}"))
  expect stems.is_sorted()
}
