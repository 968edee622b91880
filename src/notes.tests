import ./listings { Crash, Listing, name_of, run }

// Settles a folder, makes the changes and settles it again. "a>b" renames a file, "+a" writes one,
// "-a" deletes one, and "pause" settles in between.
fn after(start: Str, changes: Str) -> Text {
  var listing = Listing(start), show = Show {}
  run(edit show, edit listing, none)
  for change in changes.split_text(", ") {
    if change.cut('>') is (from, some(to)) { listing.rename(from, to) }
    if change.strip_prefix("+") is some(name) { listing.write(name) }
    if change.strip_prefix("-") is some(name) { listing.remove(name) }
    if change == "pause" { run(edit show, edit listing, none) }
  }

  run(edit show, edit listing, none)
  listing.names()
}

test "notes of every kind come along, even to a new title" {
  expect after("01 A.mp3, 01 A.pdf, 01 A.txt, 02 B.mp3, 02 B.md", "01 A.mp3>2b Z.mp3")
    == "01 B.md, 01 B.mp3, 02 Z.mp3, 02 Z.pdf, 02 Z.txt"
}

test "notes follow their track, and not the name that it had" {
  swap = "01.mp3>x, 02.mp3>01.mp3, x>02.mp3"
  expect after("01.mp3, 01.txt, 02.mp3", swap) == "01.mp3, 02.mp3, 02.txt"
  expect after("01 A.mp3, 01 A.txt", "+01 A.wav") == "01 A.wav, 02 A.mp3, 02 A.txt"
}

test "notes come along if she renames, edits or writes them in the pause in which she moves their track" {
  change = each("02 B.txt>0 Z.txt", "+02 B.txt", "-02 B.txt, +Z.txt")
  expect after("01 A.mp3, 02 B.mp3, 02 B.txt", "{change}, 02 B.mp3>0 Z.mp3")
    == "01 Z.mp3, 01 Z.txt, 02 A.mp3"
  expect after("01.mp3, 02.mp3", "+02.txt, 02.mp3>0.mp3") == "01.mp3, 01.txt, 02.mp3"
}

test "she may rename notes before their track, or give them to another track" {
  start = "01.mp3, 02.mp3, 02.txt"
  expect after(start, "02.txt>0.txt, pause, 02.mp3>0.mp3") == "01.mp3, 01.txt, 02.mp3"
  expect after(start, "02.txt>01.txt") == "01.mp3, 01.txt, 02.mp3"
}

test "a deleted track's notes wait for a new cut with its title" {
  start = "01 A.mp3, 01 A.txt, 02 B.mp3"
  expect after(start, "-01 A.mp3") == "01 A.txt, 01 B.mp3"
  expect after(start, "-01 A.mp3, pause, +A.wav") == "01 B.mp3, 02 A.txt, 02 A.wav"
  expect after(start, "-01 A.mp3, 02 B.mp3>01 A.mp3") == "01 A.mp3, 01 A.txt"
}

test "a deleted track's notes never pass to the track that gets its number" {
  change = each("-01.mp3", "-01.mp3, 02.mp3>01.mp3")
  expect after("01.mp3, 01.txt, 02.mp3", change) == "01.mp3, unused 01.txt"
  expect after("01 A.mp3, 01 A.txt, 02 A.mp3", "-01 A.mp3, 02 A.mp3>5 A.mp3")
    == "01 A.mp3, unused 01 A.txt"
  expect after("01.mp3, 01.txt, 02.mp3, 02.txt, unused 01.txt", "-01.mp3")
    == "01.mp3, 01.txt, unused (2) 01.txt, unused 01.txt"
}

test "a deleted track's notes only pass to a later track with its number if she edits or renames them" {
  start = "01.mp3, 02.mp3, 03.mp3, 03.txt"
  expect after(start, "-03.mp3, pause, pause, 01.mp3>03.mp3") == "01.mp3, 02.mp3, 03.txt"
  expect after(start, "-03.mp3, pause, +03.mp3") == "01.mp3, 02.mp3, 03.mp3, unused 03.txt"
  expect after(start, "-03.mp3, pause, +03.mp3, +03.txt") == "01.mp3, 02.mp3, 03.mp3, 03.txt"
  expect after(start, "-03.mp3, pause, 03.txt>01.txt") == "01.mp3, 01.txt, 02.mp3"
}

test "notes that could be for either of two tracks are left alone" {
  expect after("01 A.mp3, 02 A.mp3", "+A.txt") == "01 A.mp3, 02 A.mp3, A.txt"
}

test "a track never gets two files that need one name, even if the saved show says so" {
  var listing = Listing("01 A.mp3, 01 A.txt, other.txt"), show = Show {}
  run(edit show, edit listing, none)
  show.tracks[0].notes.push(show.strays.remove(0))
  run(edit show, edit listing, none)
  expect listing.names() == "01 A.mp3, 01 A.txt, other.txt"
}

test "notes for a track that already has some don't go to another with its title" {
  start = "01 T.mp3, 01 T.txt, 02 B.mp3, 03 T.mp3"
  expect after(start, "01 T.mp3>2b T.mp3, pause, +01 T.txt")
    == "01 B.mp3, 01 T.txt, 02 T.mp3, 02 T.txt, 03 T.mp3"
}

// What she does to the second track in the pause in which a cut may arrive.
type Fate = untouched | renamed | deleted

// What becomes of its notes. They can only follow a track that's renamed.
type OldNotes = left | deleted | following

// Where the cut's own notes come from, if it has any.
type NewNotes = missing | written | renamed_draft | written_over_stray

fn inode_at(listing: Listing, name: Str) -> Int? { listing.files.get(name)?.inode }

fn notes_of(listing: Listing, audio: Int, extension: Str) -> Int? {
  inode_at(listing, names.with_stem(extension, names.stem(name_of(listing, audio))))
}

test "a new cut gets the notes that arrive with it, and a track that's still there keeps its own" {
  (title, fate, old_notes) = (each("", " Tango"), each(Fate.all), each(OldNotes.all))
  (label, extension) = (each("02", "03", "7", ""), each(".mp3", ".m4a"))
  (new_notes, kind) = (each(NewNotes.all), each(".txt", ".md"))
  stem = "{label}{title}".trim()
  if stem.is_empty() or (old_notes is :following and fate is not :renamed) { return }

  var listing = Listing("01 A.mp3, 02{title}.mp3, 02{title}.txt, 03 B.mp3, draft{kind}")
  var saved = Show {}
  if new_notes is :written_over_stray { listing.write("{stem}{kind}") }
  run(edit saved, edit listing, none)
  (track, own) = (listing.files["02{title}.mp3"].inode, listing.files["02{title}.txt"].inode)
  if new_notes is :written_over_stray
      and not saved.strays.any(file => file.name == "{stem}{kind}") {
    return
  }

  if fate is :renamed { listing.rename("02{title}.mp3", "7{title}.mp3") }
  if fate is :deleted { listing.remove("02{title}.mp3") }
  if old_notes is :following {
    if listing.files.has("7{title}.txt") { return }
    listing.rename("02{title}.txt", "7{title}.txt")
  }

  if old_notes is :deleted { listing.remove("02{title}.txt") }

  // She overwrites nothing else.
  name = "{stem}{kind}"
  is_taken = listing.files.has(name) and new_notes is :written | :renamed_draft
  if is_taken or listing.files.has("{stem}{extension}") { return }
  listing.write("{stem}{extension}")
  cut = listing.write_count
  if new_notes is :written | :written_over_stray { listing.write(name) }
  if new_notes is :renamed_draft { listing.rename("draft{kind}", name) }
  var brought = if new_notes is :missing { none } else { inode_at(listing, name) }
  var kept: Int? = if old_notes is :deleted { none } else { own }

  // Nobody could tell these from a remaining track's own notes, which she has edited.
  is_in_their_place = name == "02{title}.txt" or (fate is :renamed and name == "7 Tango.txt")
  if fate is not :deleted
      and old_notes is :deleted
      and new_notes is :written
      and is_in_their_place {
    (kept, brought) = (brought, none)
  }

  // It takes the place of a deleted track with its title or its very name.
  is_successor = fate is :deleted and (title != "" or "{stem}{extension}" == "02.mp3")
  inherited: Int? = if is_successor and old_notes is :left { own } else { none }

  run(edit saved, edit listing, Crash { is_in_second_step: each(false, true), renames_made: 5 })
  for _ in 0..2 {
    run(edit saved, edit listing, none)
    expect notes_of(listing, cut, ".txt")
      == if kind == ".txt" { brought else inherited } else { inherited }
    expect notes_of(listing, cut, ".md") == if kind == ".md" { brought } else { none }
    if fate is not :deleted { expect notes_of(listing, track, ".txt") == kept }
  }
}

test "new notes never displace those of a track that she has left alone or only renamed" {
  expect after("01 A.mp3, 01 A.txt", "01 A.mp3>2 A.mp3, +2 A.txt") == "01 A.mp3, 01 A.txt, 2 A.txt"
  expect after("01 A.mp3, 01 A.txt", "+A.txt") == "01 A.mp3, 01 A.txt, A.txt"
  expect after("01.mp3, 01.txt", "01.mp3>5.mp3, +01.m4a, +01.txt") == "01.m4a, 02.mp3, 02.txt"
}

test "notes saved over those of a track that's still there stay with it, and not with a new cut" {
  start = "01.wav, 02.wav, 02.txt"
  expect after(start, "+02.m4a, +02.txt") == "01.wav, 02.m4a, 03.txt, 03.wav"
  expect after(start, "02.wav>0.wav, +02.m4a, +02.txt") == "01.txt, 01.wav, 02.wav, 03.m4a"
}

test "notes that were left over before a new cut came don't displace those that it takes over" {
  expect after("01 A.mp3, 01 A.txt, 5 A.txt", "-01 A.mp3, +5 A.mp3")
    == "01 A.mp3, 01 A.txt, 5 A.txt"
}

test "notes that arrive with two new cuts of one name go to neither" {
  expect after("01 A.mp3", "+B.mp3, +B.wav, +B.txt") == "01 A.mp3, 02 B.mp3, 03 B.wav, B.txt"
}
