import ./listings { Listing }
import ./requests

// Returns the folder's names after each step.
fn steps(start: Str) -> Text {
  var listing = Listing(start), seen = List<Text>()
  var show = requests.interpret(Show {}, listing.sorted_files())
  loop {
    show = plan_step(show, [])
    if show.renames().is_empty() { return seen.join(" / ") }
    expect show.renames().all(rename => not listing.files.has(rename.to))
    for rename in show.renames() { listing.rename(rename.from, rename.to) }
    show.finish_renames()
    seen.push(listing.names())
  }
}

test steps {
  "01 A.mp3, 02 B.mp3"                 => ""
  "1 A.mp3, 1b-B.WAV, 7. C.mp3, D.mp3" => "01 A.mp3, 02-B.WAV, 03. C.mp3, 04 D.mp3"
  "0.mp3, 01.mp3, 02.mp3"              => "01~.mp3, 02~.mp3, 03.mp3 / 01.mp3, 02.mp3, 03.mp3"
  "0.mp3, 01.mp3, 01~.mp3"             => "01~~.mp3, 02.mp3, 03.mp3 / 01.mp3, 02.mp3, 03.mp3"
  "0 a.mp3, 01 A.mp3"                  => "01~ a.mp3, 02 A.mp3 / 01 a.mp3, 02 A.mp3"
}

test "the numbers widen for a hundredth track" {
  start = List.filled_by(100, position => "{position + 1} A.mp3").join(", ")
  expect steps(start).starts_with("001 A.mp3, 002 A.mp3")
}

test "nothing is planned if a subfolder has a name that's needed" {
  show = requests.interpret(Show {}, Listing("1 A.mp3, 2 B.mp3").sorted_files())
  expect plan_step(show, ["02 B.mp3"]) fails :in_the_way("02 B.mp3")
}

test "nothing is planned if a number would make a name too long" {
  expect steps("{"x".repeat(248)}.mp3").size == 255
  expect steps("{"x".repeat(249)}.mp3") fails :too_long(_)
}
