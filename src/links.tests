// What the real main does with symbolic links among the tracks.
import io
import server/scenarios { run_command }
import ./scenes {
  listing, on_machine, rename, settle_show, sound, symbolic_link, visible_names, with_settled,
}

with scenarios

test "a reprise that's a link to another track isn't left playing a different one" {
  with_settled("01.mp3, 02.mp3", () => {
    symbolic_link("01.mp3", "03 Reprise.mp3")
    settle_show()
    rename("02.mp3", "0.mp3")
    refusal = run_command("settle show")
    expect sound("03 Reprise.mp3") == "01.mp3"
    expect refusal.exit_code == 1 and refusal.stderr.contains("is a link to")
  })
}

test "no renumbering changes what a link plays, and only one that would is refused" {
  (way, target) = (each("", "./", "../show/", "HERE/"), each("01.mp3", "02.mp3", "03.mp3"))
  moved = each("02.mp3", "03.mp3", "04 Reprise.mp3")
  with_settled("01.mp3, 02.mp3, 03.mp3", () => {
    here = on_machine(() => io.real_path("show"))
    symbolic_link(way.replace("HERE", here) + target, "04 Reprise.mp3")
    settle_show()
    rename(moved, "1b{moved[2..]}")
    before = listing()

    is_refused = run_command("settle show").exit_code == 1
    expect is_refused == ((target != "01.mp3" and moved != "02.mp3") or target == moved)
    if is_refused {
      expect listing() == before
    } else {
      expect visible_names().filter(name => name.contains("Reprise")).map(name => sound(name))
        == [target]
    }
  })
}

test "a link out of the folder is renumbered, even if its target has a track's name" {
  with_settled("01.mp3, 02.mp3", () => {
    symbolic_link(each("../music/01.mp3", "old/01.mp3"), "0 Link.mp3")
    settle_show()
    expect listing() == "01 Link.mp3, 02.mp3, 03.mp3"
  })
}

test "a link that has lost its extension stops a renumbering, unless it's no track" {
  with_settled("01.mp3, 02.mp3", () => {
    symbolic_link("01.mp3", "03 Reprise.mp3")
    settle_show()
    rename("02.mp3", "0.mp3")
    rename("03 Reprise.mp3", "5")
    expect run_command("settle show").stderr.contains("is a link to")
    rename("5", "5 Reprise.webm")
    settle_show()
  })
}
