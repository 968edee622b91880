import ./listings { Listing, name_of, run }

// Settles the folder, and checks that the page names all the notes that have ever been set aside.
// `set_aside` has their inodes.
fn settle(edit saved: Show, edit listing: Listing, edit set_aside: Set<Int>) {
  before = copy listing
  run(edit saved, edit listing, none)
  for stray in saved.strays {
    if not before.files.has(stray.name) { set_aside.add(stray.stamp.inode) }
  }

  notes = saved.tracks.map(_ => TrackNotes { has_files: false })
  page = running_order(saved, notes, [], [], none)
  lines = page.lines().filter(text => text.starts_with("Notes without a track: "))
  for inode in set_aside {
    expect lines.has("Notes without a track: {name_of(listing, inode)}")
  }

  expect lines.is_sorted()

  below = lines.map(text => "{text}\n").join("")
  expect sheets(saved, notes, [], Set()) == if below.is_empty() { "" } else { "\n{below}" }
}

type Choice = Int where 0 <= it <= 3

test "whatever notes a renumbering sets aside, the page and the sheets name them from then on" (
  pauses: [[(Choice, Choice, Choice); 6]; 5],
) {
  var saved = Show {}, listing = Listing("01.mp3, 02.mp3, 03 É.mp3"), set_aside = Set<Int>()
  for pause in pauses {
    for (label, title, kind) in pause {
      stem = "{["01", "02", "03", " 02"][label]}{["", " ", " é", " É"][title]}"
      name = "{stem}{[".mp3", ".txt", ".TXT", ".pdf"][kind]}"
      if listing.files.has(name) { listing.remove(name) } else { listing.write(name) }
    }

    settle(edit saved, edit listing, edit set_aside)
  }
}

test "set-aside notes are still named when the show gets too short for numbers as long as theirs" {
  var listing = Listing(List.filled_by(1001, at => "{(at + 1).zero_pad(4)}.mp3").join(", "))
  var saved = Show {}, set_aside = Set<Int>()
  number = each("0002", "1000")
  listing.write("{number}.txt")
  settle(edit saved, edit listing, edit set_aside)
  for deleted in ["{number}.mp3", "0001.mp3", "001.mp3"] {
    listing.remove(deleted)
    settle(edit saved, edit listing, edit set_aside)
  }

  expect set_aside.size == 1 and saved.tracks.size == 998
}

fn is_listed(name: Str) -> Bool {
  var saved = Show {}, listing = Listing("01 A.mp3, {name}")
  run(edit saved, edit listing, none)
  left_over_lines(saved).contains(name)
}

test is_listed {
  "unused 4b.pdf"                   => true
  "unused (12) 02 - Tango.txt"      => true
  "unused ideas.txt"                => false
  "unused (2) ideas.txt"            => false
  "unused (old) 02 Tango.txt"       => false
  "unused 2027 budget.txt"          => false
  "unused 80s Medley.txt"           => false
  "unused 01.09.2027 rehearsal.txt" => false
}

test "the heading lines up with the rows, however wide their numbers are" {
  count = each(1, 99, 100, 1000)
  var saved = Show {}, listing = Listing(List.filled_by(count, at => "{at + 1} A.mp3").join(", "))
  run(edit saved, edit listing, none)
  page = running_order(saved, saved.tracks.map(_ => TrackNotes { has_files: false }), [], [], none)
  lines = page.lines()
  expect page.starts_with(page_start) and lines[1].find('T') == lines[2].find('A')
}
