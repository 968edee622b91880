// What happens to a renumbering when the machine fails, or when she's busy in the folder too.
import tasks
import server/scenarios { CommandResult, kill, main_host, power_loss, run_command }
import ./scenes {
  contents, drop_in, during, hard_link, listing, origins, remove, rename, settle_show,
  visible_names, with_folder, with_settled, write,
}

with scenarios

// She has moved the last track to the front, as `typed`. Every file has to be renamed, and some
// need a name that another one holds.
fn with_request(typed: Str, scene: fn()) {
  with_settled("01.mp3, 01.txt, 02.mp3, 02.txt, 03 C.mp3, 03 C.txt", () => {
    rename("03 C.mp3", typed)
    scene()
  })
}

fn expect_request_met() {
  expect listing() == "01 C.mp3, 01 C.txt, 02.mp3, 02.txt, 03.mp3, 03.txt"
  expect origins() == "03 C.mp3, 03 C.txt, 01.mp3, 01.txt, 02.mp3, 02.txt"
}

test "whatever fails, the next run finishes with the order that she asked for" {
  with_request("01 C.mp3", () => {
    _ = simulate(() => run_command("settle show"))
    expect visible_names().size == 6
    settle_show()
    expect_request_met()
  })
}

test "whatever fails on a disk that renames by making a link, as NFS does, the next run finishes" {
  with_request("01 C.mp3", () => {
    main_host().edit_disk((edit disk) => { disk.supports_new_renames = false })
    _ = simulate(() => run_command("settle show"))
    settle_show()
    expect_request_met()
  })
}

test "a renumbering that has finished outlasts a power cut" {
  with_request("01 C.mp3", () => {
    settle_show()
    power_loss()
    expect_request_met()
    expect run_command("settle show").stdout == ""
  })
}

fn during_a_run(act: concurrent fn()) -> CommandResult {
  during(120, () => run_command("settle show"), act).0
}

fn name_now(origin: Str) -> Text {
  visible_names().first_where(name => contents(name) == origin) else panic("{origin} was lost")
}

test "a track that was renamed to just a number outlasts whatever fails, on either kind of disk" {
  (typed, is_like_nfs) = (each("0.5", "1.mp3"), each(false, true))
  with_request(typed, () => {
    main_host().edit_disk((edit disk) => { disk.supports_new_renames = not is_like_nfs })
    _ = simulate(() => run_command("settle show"))
    settle_show()
    expect_request_met()
  })
}

test "a track that was renamed to just a number outlasts any kill, even if she renames it again" {
  is_renamed_again = each(false, true)
  with_request("1", () => {
    _ = during_a_run(() => kill())
    if is_renamed_again { rename(name_now("03 C.mp3"), "0b") }
    settle_show()
    expect_request_met()
  })
}

test "a rename and an edit that she makes after a crash both count" {
  with_request("01 C.mp3", () => {
    _ = during_a_run(() => kill())
    rename(name_now("02.mp3"), "0 B.mp3")
    write(name_now("01.txt"), "edited")
    settle_show()
    expect listing() == "01 B.mp3, 01 B.txt, 02 C.mp3, 02 C.txt, 03.mp3, 03.txt"
    expect origins() == "02.mp3, 02.txt, 03 C.mp3, 03 C.txt, 01.mp3, edited"
  })
}

test "a rename of hers in the middle of a renumbering is a request" {
  with_request("01 C.mp3", () => {
    _ = during_a_run(() => rename(name_now("02.mp3"), "0 B.mp3"))
    settle_show()
    expect origins() == "02.mp3, 02.txt, 03 C.mp3, 03 C.txt, 01.mp3, 01.txt"
  })
}

test "a file that she drops in under a name that's about to be used isn't overwritten" {
  with_request("01 C.mp3", () => {
    _ = during_a_run(() => drop_in(if visible_names().has("03.mp3") { "9.mp3" } else { "03.mp3" }))
    settle_show()
    tracks = visible_names().filter(name => name.ends_with(".mp3")).map(name => contents(name))
    expect tracks.size == 4
    expect tracks.filter(origin => origin is not "03.mp3" | "9.mp3").join(", ")
      == "03 C.mp3, 01.mp3, 02.mp3"
  })
}

test "a numbered file that arrives or goes in the middle of a renumbering doesn't stop it" {
  with_request("01 C.mp3", () => {
    drop_in("2b Old.webm")
    outcome = during_a_run(() => {
      drop_in("2c New.webm")
      remove("2b Old.webm")
    })

    expect outcome.exit_code == 0 and listing().starts_with("01 C.mp3, 01 C.txt, 02.mp3")
  })
}

test "a file that she puts in another's place at the last moment isn't moved by mistake" {
  with_settled("01 A.mp3, 02 B.mp3, 03 C.mp3, 04 D.mp3", () => {
    rename("04 D.mp3", "0 D.mp3")
    _ = during_a_run(() => {
      rename(name_now("01 A.mp3"), "9 A.mp3")
      rename(name_now("03 C.mp3"), "01 A.mp3")
    })

    settle_show()

    // If D has become 01 by then, in the folder or in the plan, C goes before it.
    expect origins() is "04 D.mp3, 03 C.mp3, 02 B.mp3, 01 A.mp3"
      | "03 C.mp3, 04 D.mp3, 02 B.mp3, 01 A.mp3"
  })
}

test "a file that was moved by mistake gets her name for it back" {
  with_settled("01 A.mp3, 02 B.mp3, 03 C.mp3", () => {
    rename("01 A.mp3", "9 A.mp3")

    // If C were left as "03 A.mp3", which was meant for A, it would play before A.
    _ = during_a_run(() => {
      rename(name_now("01 A.mp3"), "8 Z.mp3")
      rename(name_now("03 C.mp3"), "9 A.mp3")
    })

    settle_show()
    expect origins() == "02 B.mp3, 01 A.mp3, 03 C.mp3"
  })
}

test "two runs at once make the request once" {
  with_request("01 C.mp3", () => {
    results = simulate(only: [], () => tasks.map_index(2, _ => run_command("settle show")))
    expect results.any(result => result.exit_code == 0)
    expect results.all(result => result.exit_code == 0 or result.stderr.contains("another"))
    expect_request_met()
  })
}

test "a hard link that she renames after a crash isn't cleared up as half a rename" {
  with_folder("01 A.mp3, 02 Break.mp3, 03 C.mp3", () => {
    hard_link("02 Break.mp3", "04 Break.mp3")
    settle_show()
    rename("01 A.mp3", "2b A.mp3")
    _ = during_a_run(() => kill())
    if not visible_names().has("01 Break.mp3") { rename("04 Break.mp3", "01 Break.mp3") }
    settle_show()
    expect visible_names().size == 4
  })
}
