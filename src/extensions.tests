import ./listings { Listing, run }

// Stands for copying the folder, or plugging its stick in again.
fn deal_inodes_again(edit listing: Listing) {
  for name in listing.files.keys() { listing.files[name].inode += 100 }
}

test "a track that has lost its extension is found on a disk that hasn't kept its inodes" {
  var listing = Listing("01 A.mp3, 02 B.wav, 02 B.txt"), saved = Show {}
  run(edit saved, edit listing, none)
  listing.rename("02 B.wav", each("0", "0 B"))
  if each(false, true) { listing.rename("01 A.mp3", "3") }
  deal_inodes_again(edit listing)
  run(edit saved, edit listing, none)
  expect listing.names() == "01 B.txt, 01 B.wav, 02 A.mp3"
}

test "hard links that are both in the show are told apart" {
  var listing = Listing("01 A.mp3, 02 B.mp3"), saved = Show {}
  listing.files["03 C.wav"] = listing.files["01 A.mp3"]
  run(edit saved, edit listing, none)
  listing.rename("03 C.wav", "1b")
  run(edit saved, edit listing, none)
  expect listing.names() == "01 A.mp3, 02 C.wav, 03 B.mp3"
}

test "a track that's edited and loses its extension in one pause is left alone" {
  var listing = Listing("01 A.mp3, 02 B.mp3"), saved = Show {}
  run(edit saved, edit listing, none)
  listing.rename("01 A.mp3", "3 A")
  listing.change("3 A")
  run(edit saved, edit listing, none)
  expect listing.names() == "01 B.mp3, 3 A"
}

test "a copy from an earlier pause isn't taken for a track that she deletes, even if inodes can't tell" {
  is_hard_link = each(true, false)
  var listing = Listing("01 A.mp3, 02 B.mp3"), saved = Show {}
  listing.files["4b"] = listing.files["01 A.mp3"]
  if not is_hard_link { listing.files["4b"].inode = 9 }
  run(edit saved, edit listing, none)
  listing.remove("01 A.mp3")
  if not is_hard_link { deal_inodes_again(edit listing) }
  run(edit saved, edit listing, none)
  expect listing.names() == "01 B.mp3, 4b"
}

test "a copy from an earlier pause doesn't hide its track, even if she gives the track its name" {
  name = each("3", "4b")
  var listing = Listing("01 A.mp3, 02 B.mp3"), saved = Show {}
  listing.files["4b"] = Stamp { ..listing.files["01 A.mp3"], inode: 9 }
  run(edit saved, edit listing, none)
  if name == "4b" { listing.remove("4b") } else { deal_inodes_again(edit listing) }
  listing.rename("01 A.mp3", name)
  run(edit saved, edit listing, none)
  expect listing.names().trim_suffix(", 4b") == "01 B.mp3, 02 A.mp3"
}
