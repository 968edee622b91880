import ./listings { Listing }
import ./renumber
import ./requests

fn settle(edit show: Show, edit listing: Listing) {
  show = requests.interpret(show, listing.sorted_files())
  for _ in 0..2 {
    show = renumber.plan_step(show, [])
    for rename in show.renames() { listing.rename(rename.from, rename.to) }
    show.finish_renames()
  }
}

// Settles a folder, makes the changes and settles it again. "a>b" renames a file, "+a" writes one,
// "-a" deletes one, and "pause" settles in between.
fn after(start: Str, changes: Str) -> Text {
  var listing = Listing(start), show = Show {}
  settle(edit show, edit listing)
  for change in changes.split_text(", ") {
    if change.cut('>') is (from, some(to)) { listing.rename(from, to) }
    if change.strip_prefix("+") is some(name) { listing.write(name) }
    if change.strip_prefix("-") is some(name) { listing.remove(name) }
    if change == "pause" { settle(edit show, edit listing) }
  }

  settle(edit show, edit listing)
  listing.names()
}

test "notes of every kind come along, even to a new title" {
  expect after("01 A.mp3, 01 A.pdf, 01 A.txt, 02 B.mp3, 02 B.md", "01 A.mp3>2b Z.mp3")
    == "01 B.md, 01 B.mp3, 02 Z.mp3, 02 Z.pdf, 02 Z.txt"
}

test "notes follow their track, and not the name that it had" {
  swap = "01.mp3>x, 02.mp3>01.mp3, x>02.mp3"
  expect after("01.mp3, 01.txt, 02.mp3", swap) == "01.mp3, 02.mp3, 02.txt"
  expect after("01 A.mp3, 01 A.txt", "+01 A.wav") == "01 A.wav, 02 A.mp3, 02 A.txt"
}

test "she may rename, edit or write the notes in the same pause" {
  change = each("02 B.txt>0 Z.txt", "+02 B.txt", "-02 B.txt, +Z.txt")
  expect after("01 A.mp3, 02 B.mp3, 02 B.txt", "{change}, 02 B.mp3>0 Z.mp3")
    == "01 Z.mp3, 01 Z.txt, 02 A.mp3"
  expect after("01.mp3, 02.mp3", "+02.txt, 02.mp3>0.mp3") == "01.mp3, 01.txt, 02.mp3"
}

test "she may rename the notes first, or give them to another track" {
  start = "01.mp3, 02.mp3, 02.txt"
  expect after(start, "02.txt>0.txt, pause, 02.mp3>0.mp3") == "01.mp3, 01.txt, 02.mp3"
  expect after(start, "02.txt>01.txt") == "01.mp3, 01.txt, 02.mp3"
}

test "a deleted track's notes wait for a new cut with its title" {
  start = "01 A.mp3, 01 A.txt, 02 B.mp3"
  expect after(start, "-01 A.mp3") == "01 A.txt, 01 B.mp3"
  expect after(start, "-01 A.mp3, pause, +A.wav") == "01 B.mp3, 02 A.txt, 02 A.wav"
  expect after(start, "-01 A.mp3, 02 B.mp3>01 A.mp3") == "01 A.mp3, 01 A.txt"
}

test "a deleted track's notes never pass to the track that gets its number" {
  change = each("-01.mp3", "-01.mp3, 02.mp3>01.mp3")
  expect after("01.mp3, 01.txt, 02.mp3", change) == "01.mp3, unused 01.txt"
  expect after("01 A.mp3, 01 A.txt, 02 A.mp3", "-01 A.mp3, 02 A.mp3>5 A.mp3")
    == "01 A.mp3, unused 01 A.txt"
  expect after("01.mp3, 01.txt, 02.mp3, 02.txt, unused 01.txt", "-01.mp3")
    == "01.mp3, 01.txt, unused (2) 01.txt, unused 01.txt"
}

test "nor do they pass to one that gets its number in a later pause, unless she edits or renames them" {
  start = "01.mp3, 02.mp3, 03.mp3, 03.txt"
  expect after(start, "-03.mp3, pause, pause, 01.mp3>03.mp3") == "01.mp3, 02.mp3, 03.txt"
  expect after(start, "-03.mp3, pause, +03.mp3") == "01.mp3, 02.mp3, 03.mp3, unused 03.txt"
  expect after(start, "-03.mp3, pause, +03.mp3, +03.txt") == "01.mp3, 02.mp3, 03.mp3, 03.txt"
  expect after(start, "-03.mp3, pause, 03.txt>01.txt") == "01.mp3, 01.txt, 02.mp3"
}

test "notes that could be for either of two tracks are left alone" {
  expect after("01 A.mp3, 02 A.mp3", "+A.txt") == "01 A.mp3, 02 A.mp3, A.txt"
}

test "a track never gets two files that need one name, even if the saved show says so" {
  var listing = Listing("01 A.mp3, 01 A.txt, other.txt"), show = Show {}
  settle(edit show, edit listing)
  show.tracks[0].notes.push(show.strays.remove(0))
  settle(edit show, edit listing)
  expect listing.names() == "01 A.mp3, 01 A.txt, other.txt"
}

test "notes for a track that already has some don't go to another with its title" {
  start = "01 T.mp3, 01 T.txt, 02 B.mp3, 03 T.mp3"
  expect after(start, "01 T.mp3>2b T.mp3, pause, +01 T.txt")
    == "01 B.mp3, 01 T.txt, 02 T.mp3, 02 T.txt, 03 T.mp3"
}
