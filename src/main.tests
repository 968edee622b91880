// These tests run the real main on a simulated machine.
import file_details
import io
import json
import server/scenarios { CommandResult, main_host, run_command }
import ./scenes {
  contents, drop_in, listing, origins, remove, rename, sound, symbolic_link, visible_names, write,
}
import ./show { Show }

with scenarios

fn with_settled(names: Str, scene: fn()) {
  scenarios.run(main, autostart: false, () => {
    drop_in(names)
    settle()
    scene()
  })
}

fn settle() { expect run_command("settle show").exit_code == 0 }

test "a track that's renamed to 1b is inserted, and a second run does nothing" {
  with_settled("01 A.mp3, 02 B.mp3, 03 C.mp3, cover.jpg", () => {
    rename("03 C.mp3", "1b C.mp3")
    expect run_command("settle show")
      == CommandResult { stdout: "Renamed 1b C.mp3 -> 02 C.mp3\nRenamed 02 B.mp3 -> 03 B.mp3\n" }
    expect listing() == "01 A.mp3, 02 C.mp3, 03 B.mp3, cover.jpg"
    expect run_command("settle show") == CommandResult {}
  })
}

test "tracks that have only numbers are swapped and shifted without loss" {
  with_settled("01.mp3, 02.mp3, 03.mp3", () => {
    for (from, to) in [("01.mp3", "x"), ("03.mp3", "01.mp3"), ("x", "03.mp3")] { rename(from, to) }
    drop_in("0.mp3")
    settle()
    expect listing() == "01.mp3, 02.mp3, 03.mp3, 04.mp3"
    expect origins() == "0.mp3, 03.mp3, 02.mp3, 01.mp3"
  })
}

test "she can undo a move by giving a track the name that it had" {
  with_settled("01 A.mp3, 02 B.mp3, 03 C.mp3", () => {
    rename("03 C.mp3", "01 C.mp3")
    settle()
    rename("02 A.mp3", "01 A.mp3")
    settle()
    expect listing() == "01 A.mp3, 02 C.mp3, 03 B.mp3"
  })
}

test "a damaged memory stops the renumbering until it's deleted" {
  with_settled("01 A.mp3", () => {
    drop_in("5 B.mp3")
    write(folder.saved_name, "\{")
    refusal = run_command("settle show")
    expect refusal.exit_code == 1 and refusal.stderr.contains("is damaged")
    expect listing() == "01 A.mp3, 5 B.mp3"

    remove(folder.saved_name)
    settle()
    expect listing() == "01 A.mp3, 02 B.mp3"
  })
}

test "a memory with a slash in a name is damaged too" {
  with_settled("01 A.mp3", () => {
    write(folder.saved_name, contents(folder.saved_name).replace("01 A.mp3", "01 A/B.mp3"))
    rename("01 A.mp3", "2 A.mp3")
    refusal = run_command(each("settle show", "print show"))
    expect refusal.exit_code == 1 and refusal.stderr.contains("is damaged")
  })
}

type Field = name | next | title | notes | stray

test "whatever text the memory holds, it's refused as damaged exactly if no name could have that" {
  text =
    each("", ".", "..", "/", "../x.mp3", "x/y.txt", "\u{0}", "01 A.mp3", "02.mp3", "1.5~", "é\n")
  field = each(Field.all)
  with_settled("01 A.mp3, 01 A.txt, 02.mp3, B.txt", () => {
    var saved = json.decode<Show>(contents(folder.saved_name))
    match field {
      :name => saved.tracks[0].file.name = text
      :next => saved.tracks[0].file.next = text
      :title => saved.tracks[0].title = " {text.replace("/", "\u{0}")}"
      :notes => saved.tracks[0].notes[0].name = text
      :stray => saved.strays[0].name = text
    }

    write(folder.saved_name, json.encode(saved))
    rename("02.mp3", "0.mp3")
    outcome = run_command("settle show")
    is_damaged = text.contains("/") or text.contains("\u{0}")
    expect outcome.stderr.contains("is damaged") == is_damaged
    expect outcome.exit_code == if is_damaged { 1 } else { 0 }
    expect visible_names().size == 4
  })
}

test "a missing folder and a wrong command line are reported" {
  with_settled("01 A.mp3", () => {
    expect run_command("settle nowhere") == CommandResult {
      exit_code: 1,
      stderr: "running-order: \"nowhere\": no such file or folder\n",
    }

    expect run_command("settle").exit_code == 2
  })
}

test "the running order flags quick changes, and says what it couldn't check" {
  with_settled(
    "01 Opening.mp3, 02 Tango.mp3, 03 Duet.mp3, 04.mp3, 05 Finale.mp3, 05 Finale.pdf",
    () => {
      write("01 Opening.txt", "\u{feff}Dancers: Ava, Bea, Cleo\r\nCostume: red\r\n")
      write("02 Tango.md", "Dancers: Ava, Cleo, Di\nCostume: black")
      write("03 Duet.txt", "Dancers: Ava, Di\nCostume: black")
      write("05 Finale.txt", "Dancers: everyone")
      drop_in("09 Waltz.txt, Program.txt")
      expect run_command("print show") == CommandResult {
        stdout: """
          Running order
          #   Track       Costume  Dancers
          01  Opening     red      Ava, Bea, Cleo
            !! Quick change for Ava, Cleo: red -> black
          02  Tango       black    Ava, Cleo, Di
          03  Duet        black    Ava, Di
          04  (untitled)  ?        (none listed)
          05  Finale      ?        everyone
          Notes without a track: 09 Waltz.txt

          """,
      }
    },
  )
}

type Dancer = ava | bea | cleo
type Costume = red | gold

// `dancers` has a Bool for each Dancer.
data Act { dancers: [Bool; 3], is_everyone: Bool, costume: Costume? }

fn Act.has(self, dancer: Dancer) -> Bool { @is_everyone or @dancers[Int(dancer)] }

test "the page flags exactly those who have to change, between the right two tracks" (
  acts: [Act; 5],
) {
  with_settled("01 T0.mp3, 02 T1.mp3, 03 T2.mp3, 04 T3.mp3, 05 T4.mp3", () => {
    for index, act in acts {
      team = Dancer.all.filter(dancer => act.has(dancer)).map(dancer => dancer.name).join(", ")
      write("0{index + 1} T{index}.txt", "Dancers: {if act.is_everyone { "all" } else { team }}")
      if act.costume is some(worn) { write("0{index + 1} T{index}.md", "Costume: {worn.name}") }
    }

    settle()
    rename("05 T4.mp3", "2b T4.mp3")
    var expected = List<Text>()
    playing = [0, 1, 4, 2, 3]
    for position, index in playing {
      (first, second) = (acts[playing[max(position - 1, 0)]], acts[index])
      shared = Dancer.all.filter(dancer => first.has(dancer) and second.has(dancer))
      keeps_costume = first.costume is not none and first.costume == second.costume
      if position > 0 and not shared.is_empty() and not keeps_costume {
        named = shared.map(dancer => dancer.name).join(", ")
        who = if first.is_everyone and second.is_everyone { "everyone" } else { named }
        expected.push("  !! Quick change for {who}:")
      }

      expected.push("0{position + 1}  T{index} ")
    }

    page = run_command("print show").stdout
    lines = page.lines()
    expect lines.size == expected.size + 3
    for index, start in expected { expect lines[index + 2].starts_with(start) }
  })
}

test "print shows the order that she has asked for, and renames nothing" {
  with_settled("01 A.mp3, 02 B.mp3, 03 C.mp3", () => {
    for name in ["01 A.txt", "03 C.txt"] { write(name, "Dancers: Ava") }
    rename("03 C.mp3", "1b C.mp3")
    expect run_command("print show").stdout == """
      Running order
      #   Track  Costume  Dancers
      01  A      ?        Ava
        !! Quick change for Ava: ? -> ?
      02  C      ?        Ava
      03  B      ?        (none listed)
      The files haven't been renumbered to this order yet.

      """
    expect listing() == "01 A.mp3, 01 A.txt, 02 B.mp3, 03 C.txt, 1b C.mp3"
  })
}

test "notes that can't be read are named in the running order" {
  with_settled("01 A.mp3, 01 A.txt", () => {
    main_host().run_function(() => {
      file_details.chmod("show/01 A.txt", 0) catch e { panic("{e}") }
    })

    expect run_command("print show").stdout.contains("!! Not checked: show/01 A.txt")
  })
}

test "a name can't garble the terminal" {
  with_settled("01 A.mp3", () => {
    drop_in("B\u{1b}[2J\n.mp3, 7 \u{1b}.txt")
    for command in ["print", "settle"] {
      printed = run_command("{command} show").stdout
      expect printed.contains("[2J") and not printed.contains("\u{1b}")
    }
  })
}

test "names that differ only in case don't collide on a disk that ignores it" {
  with_settled("01 tango.mp3, 02 Tango.mp3, 02 TANGO.txt", () => {
    main_host().edit_disk((edit disk) => { disk.ignores_case = true })
    rename("02 Tango.mp3", "0 Tango.mp3")
    settle()
    expect listing() == "01 Tango.mp3, 01 Tango.txt, 02 tango.mp3"
    expect origins() == "02 Tango.mp3, 02 TANGO.txt, 01 tango.mp3"
  })
}

test "a reprise that's a link to another track isn't left playing a different one" {
  with_settled("01.mp3, 02.mp3", () => {
    symbolic_link("01.mp3", "03 Reprise.mp3")
    settle()
    rename("02.mp3", "0.mp3")
    refusal = run_command("settle show")
    expect sound("03 Reprise.mp3") == "01.mp3"
    expect refusal.exit_code == 1 and refusal.stderr.contains("is a link to")
  })
}

test "no renumbering changes what a link plays, and only one that would is refused" {
  (way, target) = (each("", "./", "../show/", "HERE/"), each("01.mp3", "02.mp3", "03.mp3"))
  moved = each("02.mp3", "03.mp3", "04 Reprise.mp3")
  with_settled("01.mp3, 02.mp3, 03.mp3", () => {
    here = main_host().run_function(() => io.real_path("show") catch e { panic("{e}") })
    symbolic_link(way.replace("HERE", here) + target, "04 Reprise.mp3")
    settle()
    rename(moved, "1b{moved[2..]}")
    before = listing()

    is_refused = run_command("settle show").exit_code == 1
    expect is_refused == ((target != "01.mp3" and moved != "02.mp3") or target == moved)
    if is_refused {
      expect listing() == before
    } else {
      expect visible_names().filter(name => name.contains("Reprise")).map(name => sound(name))
        == [target]
    }
  })
}

test "a link out of the folder is renumbered, even if its target has a track's name" {
  with_settled("01.mp3, 02.mp3", () => {
    symbolic_link(each("../music/01.mp3", "old/01.mp3"), "0 Link.mp3")
    settle()
    expect listing() == "01 Link.mp3, 02.mp3, 03.mp3"
  })
}

fn with_five_tracks(scene: fn()) {
  stems = ["01 Opening", "02 Tango", "03 Waltz", "04 Duet", "05 Finale"]
  with_settled(stems.map(stem => "{stem}.mp3, {stem}.txt").join(", "), scene)
}

test "a track that's renamed to just a number keeps its title, its extension and its notes" {
  name = each("4b", "4b.mp3")
  with_five_tracks(() => {
    rename("02 Tango.mp3", name)
    settle()
    stems = ["01 Opening", "02 Waltz", "03 Duet", "04 Tango", "05 Finale"]
    expect listing() == stems.map(stem => "{stem}.mp3, {stem}.txt").join(", ")
    expect contents("04 Tango.mp3") == "02 Tango.mp3" and contents("04 Tango.txt") == "02 Tango.txt"
  })
}
