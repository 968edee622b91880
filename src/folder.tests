// What happens to a renumbering when the machine fails, or when she's busy in the folder too.
import sim
import tasks
import server/scenarios { kill, main_host, power_loss, run_command }
import ./main
import ./scenes {
  contents, drop_in, hard_link, listing, origins, remove, rename, visible_names, write,
}

with scenarios

// She has moved the last track to the front. Every file has to be renamed, and some need a name
// that another one holds.
fn with_request(scene: fn()) { with_request_as("01 C.mp3", scene) }

fn with_request_as(typed: Str, scene: fn()) {
  scenarios.run(main.main, autostart: false, () => {
    drop_in("01.mp3, 01.txt, 02.mp3, 02.txt, 03 C.mp3, 03 C.txt")
    settle_again()
    rename("03 C.mp3", typed)
    scene()
  })
}

fn settle_again() { expect run_command("settle show").exit_code == 0 }

fn expect_request_met() {
  expect listing() == "01 C.mp3, 01 C.txt, 02.mp3, 02.txt, 03.mp3, 03.txt"
  expect origins() == "03 C.mp3, 03 C.txt, 01.mp3, 01.txt, 02.mp3, 02.txt"
}

test "whatever fails, the next run finishes with the order that she asked for" {
  with_request(() => {
    _ = simulate(() => run_command("settle show"))
    expect visible_names().size == 6
    settle_again()
    expect_request_met()
  })
}

test "that holds on a disk that renames by making a link, as NFS does" {
  with_request(() => {
    main_host().edit_disk((edit disk) => { disk.supports_new_renames = false })
    _ = simulate(() => run_command("settle show"))
    settle_again()
    expect_request_met()
  })
}

test "a renumbering that has finished outlasts a power cut" {
  with_request(() => {
    settle_again()
    power_loss()
    expect_request_met()
    expect run_command("settle show").stdout == ""
  })
}

const operation_count = 120

// Does something just before one of a run's file operations, and tries that for each of them.
fn during_a_run(act: concurrent fn()) {
  operation = each(1..=operation_count)
  (_, acted) =
    sim.pause_at_file_operation(operation, 1m, () => run_command("settle show"), _ => act())
  if operation == operation_count { expect acted is none }  // So none was left out.
  if acted is none { act() }
}

fn name_now(origin: Str) -> Text {
  visible_names().first_where(name => contents(name) == origin) else panic("{origin} was lost")
}

test "a track that was renamed to just a number outlasts whatever fails, on either kind of disk" {
  (typed, is_like_nfs) = (each("0.5", "1.mp3"), each(false, true))
  with_request_as(typed, () => {
    main_host().edit_disk((edit disk) => { disk.supports_new_renames = not is_like_nfs })
    _ = simulate(() => run_command("settle show"))
    settle_again()
    expect_request_met()
  })
}

test "it outlasts a kill at any point, even if she renames it again" {
  is_renamed_again = each(false, true)
  with_request_as("1", () => {
    during_a_run(() => kill())
    if is_renamed_again { rename(name_now("03 C.mp3"), "0b") }
    settle_again()
    expect_request_met()
  })
}

test "what she does after a crash counts too" {
  with_request(() => {
    during_a_run(() => kill())
    rename(name_now("02.mp3"), "0 B.mp3")
    write(name_now("01.txt"), "edited")
    settle_again()
    expect listing() == "01 B.mp3, 01 B.txt, 02 C.mp3, 02 C.txt, 03.mp3, 03.txt"
    expect origins() == "02.mp3, 02.txt, 03 C.mp3, 03 C.txt, 01.mp3, edited"
  })
}

test "a rename of hers in the middle of a renumbering is a request" {
  with_request(() => {
    during_a_run(() => rename(name_now("02.mp3"), "0 B.mp3"))
    settle_again()
    expect origins() == "02.mp3, 02.txt, 03 C.mp3, 03 C.txt, 01.mp3, 01.txt"
  })
}

test "a file that she drops in under a name that's about to be used isn't overwritten" {
  with_request(() => {
    during_a_run(() => drop_in(if visible_names().has("03.mp3") { "9.mp3" } else { "03.mp3" }))
    settle_again()
    tracks = visible_names().filter(name => name.ends_with(".mp3")).map(name => contents(name))
    expect tracks.size == 4
    expect tracks.filter(origin => origin is not "03.mp3" | "9.mp3").join(", ")
      == "03 C.mp3, 01.mp3, 02.mp3"
  })
}

test "a numbered file that arrives or goes in the middle of a renumbering doesn't stop it" {
  with_request(() => {
    drop_in("2b Old.webm")
    operation = each(1..=operation_count)
    (outcome, _) = sim.pause_at_file_operation(
      operation,
      1m,
      () => run_command("settle show"),
      _ => {
        drop_in("2c New.webm")
        remove("2b Old.webm")
      },
    )

    expect outcome.exit_code == 0 and listing().starts_with("01 C.mp3, 01 C.txt, 02.mp3")
  })
}

test "a file that she puts in another's place at the last moment isn't moved by mistake" {
  scenarios.run(main.main, autostart: false, () => {
    drop_in("01 A.mp3, 02 B.mp3, 03 C.mp3, 04 D.mp3")
    settle_again()
    rename("04 D.mp3", "0 D.mp3")
    during_a_run(() => {
      rename(name_now("01 A.mp3"), "9 A.mp3")
      rename(name_now("03 C.mp3"), "01 A.mp3")
    })

    settle_again()

    // If D has become 01 by then, in the folder or in the plan, C goes before it.
    expect origins() is "04 D.mp3, 03 C.mp3, 02 B.mp3, 01 A.mp3"
      | "03 C.mp3, 04 D.mp3, 02 B.mp3, 01 A.mp3"
  })
}

test "a file that was moved by mistake gets her name for it back" {
  scenarios.run(main.main, autostart: false, () => {
    drop_in("01 A.mp3, 02 B.mp3, 03 C.mp3")
    settle_again()
    rename("01 A.mp3", "9 A.mp3")

    // If C were left as "03 A.mp3", which was meant for A, it would play before A.
    during_a_run(() => {
      rename(name_now("01 A.mp3"), "8 Z.mp3")
      rename(name_now("03 C.mp3"), "9 A.mp3")
    })

    settle_again()
    expect origins() == "02 B.mp3, 01 A.mp3, 03 C.mp3"
  })
}

test "two runs at once make the request once" {
  with_request(() => {
    results = simulate(only: [], () => tasks.map_index(2, _ => run_command("settle show")))
    expect results.any(result => result.exit_code == 0)
    expect results.all(result => result.exit_code == 0 or result.stderr.contains("another"))
    expect_request_met()
  })
}

test "a hard link that she renames after a crash isn't cleared up as half a rename" {
  scenarios.run(main.main, autostart: false, () => {
    drop_in("01 A.mp3, 02 Break.mp3, 03 C.mp3")
    hard_link("02 Break.mp3", "04 Break.mp3")
    settle_again()
    rename("01 A.mp3", "2b A.mp3")
    during_a_run(() => kill())
    if not visible_names().has("01 Break.mp3") { rename("04 Break.mp3", "01 Break.mp3") }
    settle_again()
    expect visible_names().size == 4
  })
}
