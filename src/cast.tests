fn cast_of(notes: Str) -> Cast {
  var cast = Cast {}
  cast.add_notes(notes)
  cast
}

fn dancers(notes: Str) -> Text { cast_of(notes).dancers.map(dancer => dancer.text).join("|") }

test dancers {
  "Lights: blue\r\nDancers: Ava, Bea; Cleo & Di and Mary  Jo.\r\nEnter left" => "Ava|Bea|Cleo|Di|Mary Jo"
  "**DANCERS:** Ava (solo, front), Bea, and Cleo"  => "Ava|Bea|Cleo"
  "## Dancers:\n\n- Ava\n- Bea\n\nEnter left"      => "Ava|Bea"
  "Dancers: Ava,\n  Bea\nCostume: red\nEnter left" => "Ava|Bea"
  "Dancer: Zoë\nDancers: ZOË, Bea"                 => "Zoë|Bea"
  "Dancers: Ava (solo, Bea"                        => "Ava|solo|Bea"
  "Dancers: Ava (enters at 0:30), Bea"             => "Ava|Bea"
  "Dancers:\n- Ava (enters at 0:30)\n- Bea"        => "Ava|Bea"
  "The dancers enter left"                         => ""
}

fn flagged(first: Str, second: Str) -> Text {
  change = quick_change(cast_of(first), cast_of(second)) else return ""
  if change.is_everyone { "everyone" } else { change.dancers.map(dancer => dancer.text).join("|") }
}

test flagged {
  "Dancers: Ava, Bea\nCostume: red", "Dancers: bea, Cleo\nCostume: gold" => "bea"
  "Dancers: Ava\nCostume: red", "Dancers: Ava\nCostume: Red" => ""
  "Dancers: Ava\nCostume: red", "Dancers: Bea\nCostume: gold" => ""
  "Dancers: Ava\nCostume: red", "Dancers: Ava"               => "Ava"
  "Dancers: Ava\nCostume:", "Dancers: Ava\nCostume:"         => "Ava"
  "Dancers: Ava\nCostume: red\nCostume: gold", "Dancers: Ava\nCostume: red" => "Ava"
  "Dancers: Ava, Bea", "Dancers: Everyone"                   => "Ava|Bea"
  "Dancers: all but Cleo", "Dancers: Ava"                    => "Ava"
  "Dancers: all", "Dancers: full team"                       => "everyone"
  "Dancers: all", ""                                         => ""
}
