// The rosters and shows that the tests of the page and of the sheets share.
import file_details
import io
import ./scenes { on_machine, symbolic_link, with_roster, write }

pub const sample = """
  Ava Lee = Ava, Avie
  Ava Kim = Ava
  Bea
  Cleo
  Varsity: Ava Lee, Bea
  All Stars: Cleo
  Guests: Jo, Flo
  Pom: Bea, TBD
  Hip Hop: Bea, ?
  Duo: Ava, Bea
  """

pub fn with_spring_show(scene: fn()) {
  team = "# Spring show\nSeniors: Varsity, Cleo\nVarsity: Bea, Ava\n\nAva Lee = Ava, Avie\nBea\nCleo\nZoë = Zoe\nDi\n"
  tracks: List<(Str, Text)> = [
    ("Opening", "Dancers: Seniors\nCostume: red\n"),
    ("Solo", "Dancers: avie\nCostume: white\n"),
    ("Tango", "Dancers: Zoe, Varsity\nCostume: white\n"),
    ("Waltz", "Dancers: Zoë, Bea, Ava Lee\n"),
    ("Sting", ""),
  ]

  with_roster(team, tracks, scene)
}

pub fn with_exceptions(scene: fn()) {
  team = "Ava Lee = Ava\nAva Kim = Ava\nBea\nCleo\nDi\nVarsity: Ava Lee, Bea, Cleo\n"
  tracks: List<(Str, Text)> = [
    ("Opening", "Dancers: everyone but Bea and Di\nCostume: red\n"),
    ("Kick", "Dancers: all Varsity\nCostume: black\n"),
    ("Pom", "Dancers: Varsity except Cleo, Ava\nCostume: white\n"),
    ("Finale", "Dancers: everyone except Clio\nCostume: gold\n"),
    ("Bows", "Dancers: everyone\nCostume: blue\n"),
  ]

  with_roster(team, tracks, scene)
}

pub type Obstacle = denied | link | subfolder

// Adds a second roster, which can't be read.
pub fn add_unreadable_roster(obstacle: Obstacle) {
  match obstacle {
    :denied => {
      write("roster.txt", "Bea")
      on_machine(() => file_details.chmod("show/roster.txt", 0))
    }
    :link => symbolic_link("../elsewhere", "roster.txt")
    :subfolder => on_machine(() => io.make_folders("show/roster.txt"))
  }
}
