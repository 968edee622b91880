fn file(name: Str, inode: Int, written: Int) -> File {
  File { name, stamp: Stamp { inode, size: 100, modified: FileTime.from_seconds(written) } }
}

fn paired(known: [File], found: [File]) -> Text {
  pair(known, found, Numbering(9)).map(index => index.map(at => "{at}") else "new").join(" ")
}

test "a renamed file is recognized, even under the name that another had" {
  known = [file("01.mp3", 1, 10), file("02.mp3", 2, 10)]
  expect paired(known, [file("01.mp3", 2, 10), file("02.mp3", 1, 10)]) == "1 0"
}

test "a new file that gets a deleted one's inode is new" {
  expect paired([file("01 Tango.mp3", 1, 10)], [file("05 Waltz.mp3", 1, 20)]) == "new"
}

test "a new cut takes the place of a file with its name or its title" {
  found = file(each("01 Tango.mp3", "4b tango.mp3", "Tango.wav"), 7, 20)
  expect paired([file("01 Tango.mp3", 1, 10)], [found]) == "0"
}

test "a new cut is new if the file that had its name is still there" {
  found = [file("01 Tango.mp3", 7, 20), file("01 Old tango.mp3", 1, 10)]
  expect paired([file("01 Tango.mp3", 1, 10)], found) == "new 0"
}

test "a title that two files have is no clue" {
  known = [file("01 Break.mp3", 1, 10), file("05 Break.mp3", 2, 11)]
  expect paired(known, [file("03 Break.mp3", 7, 20)]) == "new"
}

test "files are recognized on a stick that has dealt out its inodes again" {
  known = [file("01 Tango.wav", 1, 10), file("02 Waltz.wav", 2, 10), file("03.wav", 3, 11)]
  found = [file("01 Tango.wav", 2, 10), file("02 Waltz.wav", 1, 10), file("0.wav", 4, 11)]
  expect paired(known, found) == "0 1 2"
}

test "hard links are told apart by their names" {
  known = [file("01.mp3", 1, 10), file("05.mp3", 1, 10)]
  expect paired(known, [file("3b.mp3", 1, 10), file("01.mp3", 1, 10)]) == "1 0"
}

test "a file that was edited after the watcher renamed it is recognized" {
  known = File { ..file("4b.mp3", 1, 10), next: "05.mp3" }
  expect paired([known], [file("05.mp3", 7, 20)]) == "0"
}

test "notes that were written at once aren't mixed up when the watcher gives one the other's title" {
  known = [
    File { ..file("01 A.txt", 1, 10), next: "02 B.txt" },
    File { ..file("03 B.txt", 2, 10), next: "04 C.txt" },
  ]

  expect paired(known, [file("02 B.txt", 1, 10), file("04 C.txt", 2, 10)]) == "0 1"
}

type Few = Int where 0 <= it <= 2

test "no file is taken for two" (before: List<(Few, Few, Few)>, now: List<(Few, Few, Few)>) {
  known = before.map(((name, inode, written)) => file("{name} {inode}.mp3", inode, written))
  found = now.map(((name, inode, written)) => file("{name} {written}.mp3", inode, written))
  indexes = pair(known, found, Numbering(9)).filter_map(index => index)
  expect Set.of(indexes).size == indexes.size
}

test "a copy isn't taken for a track that she has edited or retitled" {
  known = [file("01 A.mp3", 1, 5), file("02 Tango.mp3", 2, 10), file("03 C.mp3", 3, 6)]
  original = each(file("02 Tango.mp3", 2, 20), file("02 Tango JV.mp3", 2, 10))
  expect paired(known, [known[0], original, known[2], file("4 Tango.mp3", 7, 10)]) == "0 1 2 new"
}

test "two copies of one track aren't exchanged when a stick deals out its inodes again" {
  known = [file("01 A.mp3", 1, 5), file("02 Break.mp3", 2, 10), file("03 Break.mp3", 3, 10)]
  found = [file("01 A.mp3", 4, 5), file("02 Break.mp3", 3, 10), file("03 Break.mp3", 2, 10)]
  expect paired(known, found) == "0 1 2"
}

// A track that may share its title and its contents with others. She may copy it, and then she
// either edits it, renames it or leaves it.
data Drawn { title: Few, written: Few, copy_title: Few?, is_edited: Bool, new_title: Few? }

fn titled(number: Int, title: Few) -> Text { "{number}{["", " Tango", " Waltz"][title]}.mp3" }

// The drawn tracks come first, and then more than as many that she leaves alone.
fn show_of(drawn: [Drawn]) -> List<File> {
  List.filled_by(2 * drawn.size + 1, at => {
    track = drawn.get(at) else return file("{at} Cut {at}.mp3", at, 10 + at)
    file(titled(at, track.title), at, track.written)
  })
}

test "on a disk that keeps its inodes, each track is itself and each copy is new" (
  drawn: [Drawn; 3],
) {
  known = show_of(drawn)
  var found = copy known, expected = "0 1 2 3 4 5 6"
  for at, track in drawn {
    if track.copy_title is some(title) {
      found.push(file(titled(20 + at, title), 20 + at, track.written))
      expected.add(" new")
    }

    if track.is_edited {
      found[at] = file(known[at].name, at, 30 + at)
    } else if track.new_title is some(title) {
      found[at].name = titled(10 + at, title)
    }
  }

  expect paired(known, found) == expected
}

test "when the inodes are dealt out again, each track is still itself" (drawn: [Drawn; 3]) {
  known = show_of(drawn)
  shift = each(1..7)
  var found = copy known
  for edit moved in found { moved.stamp.inode = (moved.stamp.inode + shift) % 7 }
  expect paired(known, found) == "0 1 2 3 4 5 6"
}

test "a swap is seen on a stick that deals out the same inodes to the same names" {
  known = List.filled_by(5, at => file("{at}.mp3", at, at))
  expect paired(known, [file("0.mp3", 0, 1), file("1.mp3", 1, 0)] + known[2..]) == "1 0 2 3 4"
}
