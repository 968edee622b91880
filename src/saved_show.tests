// What the real main does with .running-order.json when it's damaged, or is for an older version.
import json
import server/scenarios { CommandResult, run_command }
import ./folder
import ./scenes {
  contents, drop_in, hard_link, listing, remove, rename, settle_show, visible_names, with_settled,
  write,
}
import ./show { Show }

with scenarios

test "a damaged saved show stops the renumbering until it's deleted" {
  with_settled("01 A.mp3", () => {
    drop_in("5 B.mp3")
    write(folder.saved_name, "\{")
    refusal = run_command("settle show")
    expect refusal.exit_code == 1 and refusal.stderr.contains("is damaged")
    expect listing() == "01 A.mp3, 5 B.mp3"

    remove(folder.saved_name)
    settle_show()
    expect listing() == "01 A.mp3, 02 B.mp3"
  })
}

test "a saved show with a slash in a name is refused as damaged" {
  with_settled("01 A.mp3", () => {
    write(folder.saved_name, contents(folder.saved_name).replace("01 A.mp3", "01 A/B.mp3"))
    rename("01 A.mp3", "2 A.mp3")
    refusal = run_command(each("settle show", "print show"))
    expect refusal.exit_code == 1 and refusal.stderr.contains("is damaged")
  })
}

type Field = name | next | title | notes | stray

test "a saved show is refused as damaged exactly if it holds text that no name could have" {
  text =
    each("", ".", "..", "/", "../x.mp3", "x/y.txt", "\u{0}", "01 A.mp3", "02.mp3", "1.5~", "é\n")
  field = each(Field.all)
  with_settled("01 A.mp3, 01 A.txt, 02.mp3, B.txt", () => {
    var saved = json.decode<Show>(contents(folder.saved_name))
    match field {
      :name => saved.tracks[0].file.name = text
      :next => saved.tracks[0].file.next = text
      :title => saved.tracks[0].title = " {text.replace("/", "\u{0}")}"
      :notes => saved.tracks[0].notes[0].name = text
      :stray => saved.strays[0].name = text
    }

    write(folder.saved_name, json.encode(saved))
    rename("02.mp3", "0.mp3")
    outcome = run_command("settle show")
    is_damaged = text.contains("/") or text.contains("\u{0}")
    expect outcome.stderr.contains("is damaged") == is_damaged
    expect outcome.exit_code == if is_damaged { 1 } else { 0 }
    expect visible_names().size == 4
  })
}

test "a show of under 1,000 tracks is saved without their count, which an older version refuses" {
  with_settled("01 A.mp3", () => {
    expect not contents(folder.saved_name).contains("most_tracks")
  })
}

test "an older version's plan to rename the roster is dropped, even if it was half made" {
  is_half_made = each(false, true)
  with_settled("01 Roster.mp3, 01 Roster.txt", () => {
    var saved = json.decode<Show>(contents(folder.saved_name))
    saved.tracks[0].notes[0].name = "Roster.txt"
    saved.tracks[0].notes[0].next = "01 Roster.txt"
    write(folder.saved_name, json.encode(saved))
    rename("01 Roster.txt", "Roster.txt")
    if is_half_made { hard_link("Roster.txt", "01 Roster.txt") }
    expect run_command("settle show") == CommandResult {}
    expect contents("Roster.txt") == "01 Roster.txt"
  })
}
