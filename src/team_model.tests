// Compares the page and the sheets with a slow, plain reading of the roster's rules.
import server/scenarios { CommandResult, run_command }
import ./scenes { drop_in, with_machine, write }

with scenarios

// Any of these can be a dancer, her other name, a group, several of those or unknown.
type Word = ava | bea | cleo | di | jv | pom

type Words = List<Word> where it.size <= 3

data Entry { start: Word, is_group: Bool, others: Words }

data Line { is_everyone: Bool, first: Word, others: Words, excepted: Words }

type Lines = List<Line> where it.size <= 2

data Act { lines: Lines, is_red: Bool }

fn spelled(words: [Word]) -> Text { words.map(word => word.name).join(", ") }

fn Entry.text(self) -> Text {
  "{@start.name}{if @is_group { ":" } else { " =" }} {spelled(@others)}"
}

fn Line.names(self) -> List<Word> {
  if @is_everyone { [] } else { [@first] + @others }
}

fn Line.text(self) -> Text {
  whole = if @is_everyone { "everyone" } else { spelled(@names()) }
  "Dancers: {whole}{if @excepted.is_empty() { "" } else { " but {spelled(@excepted)}" }}\n"
}

fn Act.costume(self) -> Text {
  if @is_red { "red" } else { "gold" }
}

fn Act.is_everyone(self) -> Bool { @lines.any(line => line.is_everyone) }

fn once_each(words: [Word]) -> List<Word> {
  var kept = List<Word>()
  for word in words { kept.push_unique(word) }
  kept
}

data Team { entries: List<Entry> }

fn Team.dancers(self) -> List<Word> {
  once_each(@entries.filter(entry => not entry.is_group).map(entry => entry.start))
}

fn Team.goes_by(self, dancer: Word, word: Word) -> Bool {
  @entries.any(entry => {
    not entry.is_group and entry.start == dancer and (word == dancer or entry.others.has(word))
  })
}

fn Team.groups_called(self, word: Word) -> List<Entry> {
  @entries.filter(entry => entry.is_group and entry.start == word)
}

fn Team.is_shared(self, word: Word) -> Bool {
  @dancers().count(dancer => @goes_by(dancer, word)) + min(@groups_called(word).size, 1) > 1
}

fn Team.visit(self, word: Word, avoids_shared: Bool, edit met: List<Word>) {
  if met.has(word) or (avoids_shared and @is_shared(word)) { return }
  met.push(word)
  for group in @groups_called(word) {
    for member in group.others { @visit(member, avoids_shared, edit met) }
  }
}

fn Team.leads_to(self, word: Word, dancer: Word, avoids_shared: Bool = false) -> Bool {
  var met = List<Word>()
  @visit(word, avoids_shared, edit met)
  met.any(name => @goes_by(dancer, name))
}

fn Team.unknown(self, words: [Word]) -> List<Word> {
  var met = List<Word>()
  for word in words { @visit(word, false, edit met) }
  met.filter(word => not @dancers().any(dancer => @leads_to(word, dancer)))
}

fn Team.is_named(self, dancer: Word, line: Line) -> Bool {
  line.is_everyone or line.names().any(word => @leads_to(word, dancer))
}

fn Team.dances(self, dancer: Word, act: Act) -> Bool {
  act.lines.any(line => {
    @is_named(dancer, line) and not line.excepted.any(word => @leads_to(word, dancer, true))
  })
}

fn Team.column(self, act: Act) -> Text {
  var texts = List<Text>()
  for line in act.lines {
    out = once_each(line.excepted).filter(word => {
      @dancers().any(dancer => @is_named(dancer, line) and @leads_to(word, dancer, true))
    })

    whole = if line.is_everyone { "everyone" } else { spelled(once_each(line.names())) }
    if not out.is_empty() {
      texts.push("{whole} (not {spelled(out)})")
    } else if line.is_everyone {
      return whole
    } else {
      for word in line.names() { texts.push_unique(word.name) }
    }
  }

  if texts.is_empty() { "(none listed)" } else { texts.join(", ") }
}

fn Team.warning(self, act: Act) -> Text {
  if act.lines.is_empty() { return "  !! Not checked: dancers unknown\n" }
  unknown = @unknown(act.lines.flat_map(line => line.names() + line.excepted))
  if unknown.is_empty() { "" } else { "  !! Not on the roster: {spelled(unknown)}\n" }
}

fn Team.flagged(self, first: Act, second: Act) -> Text {
  if first.is_red == second.is_red { return "" }
  shared = @dancers().filter(dancer => @dances(dancer, first) and @dances(dancer, second))
  if first.is_everyone() and second.is_everyone() and shared == @dancers() { return "everyone" }
  before = @unknown(first.lines.flat_map(line => line.names()))
  after = @unknown(second.lines.flat_map(line => line.names()))
  unknown = once_each(if second.is_everyone() { before + after } else { after + before })
    .filter(word => {
      (first.is_everyone() or before.has(word)) and (second.is_everyone() or after.has(word))
    })

  spelled(shared + unknown)
}

fn Team.page(self, acts: [Act]) -> Text {
  var page = "Running order\n#   Track  Costume  Dancers\n"
  for index, act in acts {
    if index > 0 and @flagged(acts[index - 1], act) != "" {
      who = @flagged(acts[index - 1], act)
      page.add("  !! Quick change for {who}: {acts[index - 1].costume()} -> {act.costume()}\n")
    }

    page.add(
      "0{index + 1}  T{index}     {act.costume().pad_end(7)}  {@column(act)}\n{@warning(act)}"
    )
  }

  page
}

// A sheet's changes are read off the page's flags.
fn Team.sheets(self, dancers: [Word], acts: [Act]) -> Text {
  var sheets = List<Text>(), in_doubt = List<Text>()
  for dancer in dancers {
    var sheet = ""
    for index, act in acts {
      who = if index == 0 { "" } else { @flagged(acts[index - 1], act) }
      if who == "everyone" or who.split_text(", ").has(dancer.name) {
        sheet.add("  !! Quick change: {acts[index - 1].costume()} -> {act.costume()}\n")
      }

      if @dances(dancer, act) { sheet.add("0{index + 1}  T{index} ({act.costume()})\n") }
    }

    sheets.push("{dancer.name}\n{if sheet.is_empty() { "(no tracks)\n" } else { sheet }}")
  }

  for index, act in acts {
    if @warning(act) != "" { in_doubt.push("0{index + 1}") }
  }

  sheets.join("\n")
    + if in_doubt.is_empty() { "" } else { "\nMay be incomplete: see {in_doubt.join(", ")}\n" }
}

test "the page and the sheets are as the plain rules say" (
  entries: [Entry?; 7],
  acts: [Act; 9],
  asked: Word,
) {
  team = Team { entries: entries.filter_map(entry => entry) }
  with_machine(() => {
    write("Roster.txt", team.entries.map(entry => entry.text()).join("\n"))
    for index, act in acts {
      drop_in("0{index + 1} T{index}.mp3")
      dancers = act.lines.map(line => line.text()).join("")
      write("0{index + 1} T{index}.txt", "{dancers}Costume: {act.costume()}")
    }

    expect run_command("print show") == CommandResult { stdout: team.page(acts) }
    expect run_command("sheets show") == CommandResult { stdout: team.sheets(team.dancers(), acts) }

    meant = team.dancers().filter(dancer => team.leads_to(asked, dancer))
    outcome = run_command("sheets show {asked.name}")
    expect (outcome.exit_code, outcome.stdout)
      == if meant.is_empty() { (1, "") } else { (0, team.sheets(meant, acts)) }
  })
}
