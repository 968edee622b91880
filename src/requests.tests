import ./listings { Listing }

fn first_look(listing: Listing) -> Show { interpret(Show {}, listing.sorted_files()) }

fn titles(saved: Show, listing: Listing) -> Text {
  interpret(saved, listing.sorted_files()).tracks.map(track => track.title).join("").trim()
}

test "a folder that's seen for the first time is taken in the order of its numbers" {
  listing = Listing("10 C.mp3, 2 A.mp3, 2b B.wav, E.mp3, D.mp3, cover.jpg, .1 hidden.mp3")
  expect titles(Show {}, listing) == "A B C D E"
}

fn after_rename(from: Str, to: Str) -> Text {
  var listing = Listing("01 A.mp3, 02 B.mp3, 03 C.mp3, 04 D.mp3")
  saved = first_look(listing)
  listing.rename(from, to)
  titles(saved, listing)
}

test after_rename {
  "04 D.mp3", "1b D.mp3" => "A D B C"
  "04 D.mp3", "02 D.mp3" => "A D B C"
  "01 A.mp3", "03 A.mp3" => "B C A D"
  "01 A.mp3", "3 Z.mp3"  => "B C Z D"
  "02 B.mp3", "2 Z.mp3"  => "A Z C D"
  "02 B.mp3", "Z.mp3"    => "A Z C D"
  "02 B.mp3", "3b.mp3"   => "A C B D"
  "02 B.mp3", "02.mp3"   => "A B C D"
  "02 B.mp3", "4 - .mp3" => "A C D B"
  "02 B.mp3", "_.mp3"    => "A B C D"
  "02 B.mp3", "02 B.old" => "A C D"
}

test "a new cut goes in at its number, or in the place of the track that it replaces" {
  var listing = Listing("01 A.mp3, 02 B.mp3, 03 C.mp3")
  saved = first_look(listing)
  listing.remove("01 A.mp3")
  for name in ["A.wav", "03 N.mp3", "M.mp3"] { listing.write(name) }
  expect titles(saved, listing) == "A B N C M"
}

test "a rename of the watcher's asks for nothing, whether or not it was made" {
  var listing = Listing("01 A.mp3, 1b 1999.mp3, 02 B.mp3")
  var saved = first_look(listing)
  saved.tracks[1].file.next = "02 1999.mp3"
  saved.tracks[2].file.next = "03 B.mp3"
  if each(true, false) { listing.rename("1b 1999.mp3", "02 1999.mp3") }
  if each(true, false) { listing.rename("02 B.mp3", "03 B.mp3") }
  expect titles(saved, listing) == "A 1999 B"
}

test "a track that's retitled after a crash doesn't keep another from its number" {
  var listing = Listing("01 A.mp3, 1b B.mp3, 03 C.mp3")
  var saved = first_look(listing)
  saved.tracks[1].file.next = "02 B.mp3"
  listing.rename("1b B.mp3", "02 Z.mp3")
  listing.rename("03 C.mp3", "02 C.mp3")
  expect titles(saved, listing) == "A C Z"
}
