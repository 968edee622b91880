fn label_of(text: Str) -> Label? { names.parse("{text}.mp3", names.Numbering(9)).label }

// Applies changes to the show ABCDEF. "C=5" renames a track, "N=2" drops in a new one, "N=" drops
// it in without a number, and "C=gone" deletes one.
fn after(changes: Str) -> Text {
  var titles: List<Text> = ["A", "B", "C", "D", "E", "F"]
  var entries = List.filled_by(6, index => Entry { index, request: :stay(index + 1) })
  for change in changes.words() {
    (title, some(typed)) = change.cut('=') else panic("a change has an =")
    if titles.find(title) is some(index) {
      entries.retain(entry => entry.index != index)
      if label_of(typed) is some(to) {
        entries.push(Entry { index, request: :move(index + 1, to) })
      }
    } else {
      request: Request = if label_of(typed) is some(at) { :insert(at) } else { :append }
      entries.push(Entry { index: titles.size, request })
      titles.push(title)
    }
  }

  arrange(entries).map(entry => titles[entry.index]).join("")
}

test after {
  ""             => "ABCDEF"
  "F=4b"         => "ABCDFE"
  "A=4b"         => "BCDAEF"
  "D=4b"         => "ABCDEF"
  "F=2b A=2a"    => "BAFCDE"
  "F=2.5 E=2.25" => "ABEFCD"
  "E=2"          => "AEBCDF"
  "B=5"          => "ACDEBF"
  "F=0"          => "FABCDE"
  "A=99"         => "BCDEFA"
  "B=5 E=2"      => "AECDBF"
  "B=5 E=2 N=1b" => "ANECDBF"
  "A=2 B=3 C=1"  => "CABDEF"
  "F=2 E=2"      => "AEFBCD"
  "B=4 F=4"      => "ACFDBE"
  "N=3"          => "ABNCDEF"
  "N= M= A=99"   => "BCDEFANM"
  "C=gone"       => "ABDEF"
  "C=gone N=3"   => "ABNDEF"
  "B=gone F=5"   => "ACDFE"
}

test "a track that's given a number in use ends up with that number" {
  (from, to) = (each(0..6), each(0..6))
  var expected: List<Text> = ["A", "B", "C", "D", "E", "F"]
  title = expected.remove(from)
  expected.insert(to, title)
  expect after("{title}={to + 1}") == expected.join("")
}

test "exchanging two numbers swaps those tracks and moves no other" {
  (first, second) = (each(0..6), each(0..6))
  var titles: List<Text> = ["A", "B", "C", "D", "E", "F"]
  changes = "{titles[first]}={second + 1} {titles[second]}={first + 1}"
  titles.swap(first, second)
  expect after(changes) == titles.join("")
}
