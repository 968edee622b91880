fn team(text: Str) -> Text { parse(text).dancers.map(dancer => dancer.text).join("|") }

test team {
  "# Spring\n\nAva  Lee = Ava, Avie\r\n  # Cleo\rBea\nJV: Di" => "Ava Lee|Bea"
  "Bea\nAva Lee = Ava\nBEA = B\nava lee" => "Bea|Ava Lee"
  "Ava Lee = Ava\nAva"                   => "Ava Lee|Ava"
  "1. Ava (captain, from 7:30)\n- Bea."  => "Ava|Bea"
  "=====\n-----\n?\n= Ava\n: Bea"        => ""
  "Ava, Bea"                             => "Ava, Bea"
  "Ava = Avie: Bea"                      => ""
}

const sample = """
  Seniors: Varsity, Cleo
  Varsity: Bea, avie
  Ava Lee = Ava, Avie
  Ava Kim = Ava
  Bea
  Cleo
  Zoë = Zoe
  ava kim = Kimmy
  VARSITY: Zoe
  Tap: Bae, Kick
  Kick: Tap, Bea, Kick
  JV:
  Guests: Jo, JV
  Stars: Bea
  All Stars: Cleo
  Big: all Varsity, All Stars
  Cleo: Zoe
  5 6 7 8 Crew: Bea
  4:30 Class: Bea
  Row 1:2. Kimmy
  """

// The dancers that the name means in the sample.
fn meaning(written: Str) -> Text {
  roster = parse(sample)
  name = roster.finder.read_name(written) else panic("it's a name")
  dancers = roster.meant_by([name]).keys().sorted()
  expect roster.unknown_among([name]).has(name) == dancers.is_empty()
  dancers.map(dancer => roster.dancers[dancer].text).join("|")
}

test meaning {
  "AVIE!"            => "Ava Lee"
  "Ava"              => "Ava Lee|Ava Kim"
  "Kimmy"            => "Ava Kim"
  "Zoe\u{308}"       => "Zoë"
  "Varsity"          => "Ava Lee|Bea|Zoë"
  "all varsity"      => "Ava Lee|Bea|Zoë"
  "Seniors"          => "Ava Lee|Bea|Cleo|Zoë"
  "Tap"              => "Bea"
  "Cleo"             => "Cleo|Zoë"
  "All Stars"        => "Cleo|Zoë"
  "all All Stars"    => "Cleo|Zoë"
  "Big"              => "Ava Lee|Bea|Cleo|Zoë"
  "all 5 6 7 8 Crew" => "Bea"
  "4:30 Class"       => "Bea"
  "Row 1"            => "Ava Kim"
  "JV"               => ""
  "Guests"           => ""
  "all Bea"          => ""
  "Eve"              => ""
}

test "names are met depth first, and once each" {
  met = parse(sample).expand(entries.plain_names("Guests, Tap, jo, Di"))
  expect met.map(name => name.text).join("|") == "Guests|Jo|JV|Tap|Bae|Kick|Bea|Di"
}

test "groups can be nested deeper than a stack would go" {
  lines = List.filled_by(100_000, level => "G{level}: G{level + 1}")
  roster = parse("{lines.join("\n")}\nAva = G100000")
  expect roster.meant_by(entries.plain_names("G0")).keys() == [0]
}

test "any text is a roster, whose dancers' names mean them" (lines: List<Text>) {
  roster = parse(lines.join("\n"))
  for dancer, name in roster.dancers { expect roster.meant_by([name]).has(dancer) }
}
