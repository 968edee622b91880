import system
import ./listings { Crash, Listing, name_of, run }
import ./requests

// Returns the folder's names after each step.
fn steps(start: Str) -> Text {
  var listing = Listing(start), seen = List<Text>()
  var show = requests.interpret(Show {}, listing.sorted_files())
  loop {
    show = plan_step(show, [])
    if show.renames().is_empty() { return seen.join(" / ") }
    expect show.renames().all(rename => not listing.files.has(rename.to))
    for rename in show.renames() { listing.rename(rename.from, rename.to) }
    show.finish_renames()
    seen.push(listing.names())
  }
}

test steps {
  "01 A.mp3, 02 B.mp3"                 => ""
  "1 A.mp3, 1b-B.WAV, 7. C.mp3, D.mp3" => "01 A.mp3, 02-B.WAV, 03. C.mp3, 04 D.mp3"
  "0.mp3, 01.mp3, 02.mp3"              => "01~.mp3, 02~.mp3, 03.mp3 / 01.mp3, 02.mp3, 03.mp3"
  "0.mp3, 01.mp3, 01~.mp3"             => "01~~.mp3, 02.mp3, 03.mp3 / 01.mp3, 02.mp3, 03.mp3"
  "0 a.mp3, 01 A.mp3"                  => "01~ a.mp3, 02 A.mp3 / 01 a.mp3, 02 A.mp3"
}

test "the numbers widen for a hundredth track" {
  start = List.filled_by(100, position => "{position + 1} A.mp3").join(", ")
  expect steps(start).starts_with("001 A.mp3, 002 A.mp3")
}

test "nothing is planned if a subfolder has a name that's needed" {
  show = requests.interpret(Show {}, Listing("1 A.mp3, 2 B.mp3").sorted_files())
  expect plan_step(show, ["02 B.mp3"]) fails :in_the_way("02 B.mp3")
}

test "nothing is planned if a number would make a name too long" {
  expect steps("{"x".repeat(248)}.mp3").size == 255
  expect steps("{"x".repeat(249)}.mp3") fails :too_long(_)
}

type Choice = Int where 0 <= it <= 5

test "any folder settles in filename order, even if its names differ only in case or spacing" (
  drawn: List<(Choice, Choice, Choice)>,
) {
  labels = ["", "0", "01", "01~", "02", "unused 01"]
  titles = ["", " ", " é", " É", " e\u{301}", ".5.x"]
  extensions = [".mp3", ".MP3", ".wav", ".txt", ".TXT", ".md"]
  var listing = Listing {}, saved = Show {}
  for (label, title, extension) in drawn.first_items(30) {
    listing.write("{labels[label]}{titles[title]}{extensions[extension]}")
  }

  run(edit saved, edit listing, none)
  tracks = listing.files.keys().sorted().filter(name => names.kind_of(name) == :track)
  expect tracks == saved.tracks.map(track => track.file.name)
  for index, name in tracks { expect name.starts_with((index + 1).zero_pad(2)) }

  // What the watcher did asks for nothing more.
  settled = listing.names()
  run(edit saved, edit listing, none)
  expect listing.names() == settled
}

// The model is a plain list of the tracks, in the order that she means. It knows a file by its
// inode.
data ModelTrack { audio: Int, notes: Int?, title: Text }

// With so few titles, tracks often need each other's names.
table FewTitles | text: Str {
  untitled      | ""
  tango         | " Tango"
  waltz         | " Waltz"
}

type Spot = Int where 0 <= it <= 7

type Change =
  | insert_after(track: Spot, number: Spot)
  | give_number(track: Spot, number: Spot)
  | swap(Spot, Spot)
  | drop_in(title: FewTitles, number: Spot?)
  | delete(Spot)

data Round { change: Change, crashes: List<Crash> }

fn make_change(edit model: List<ModelTrack>, edit listing: Listing, change: Change) {
  match change {
    :insert_after(at, number) if at < model.size => {
      track = model[at]
      listing.rename(name_of(listing, track.audio), "{number}b{track.title}.mp3")
      model.insert(min(number, model.size), track)
      model.remove(if number <= at { at + 1 } else { at })
    }
    :give_number(at, number) if at < model.size => {
      track = model.remove(at)
      listing.rename(name_of(listing, track.audio), "{number + 1}{track.title}.mp3")
      model.insert(min(number, model.size), track)
    }
    :swap(first, second) if first < model.size and second < model.size => {
      model.swap(first, second)
      for at in Set.of([first, second]) {
        listing.rename(name_of(listing, model[at].audio), "{at + 1}{model[at].title}.mp3")
      }
    }
    :drop_in(title, number) => {
      // It has a title of its own, or it could be the new cut of a track that was deleted.
      own_title = if title is :untitled { "" } else { "{title.text} {listing.write_count}" }
      name = if number is some(at) { "{at + 1}{own_title}.mp3" } else { "New{own_title}.mp3" }
      listing.write(name)
      track = ModelTrack {
        audio: listing.write_count,
        notes: none,
        title: if number is none { " New{own_title}" } else { own_title },
      }

      model.insert(min(number else model.size, model.size), track)
    }
    :delete(at) if at < model.size => listing.remove(name_of(listing, model.remove(at).audio))
    else => {}
  }
}

test "the folder agrees with a plain list, however often the renumbering is cut short" (
  start: [(FewTitles, Bool); 5],
  rounds: List<Round>,
) {
  var listing = Listing {}, model = List<ModelTrack>(), saved = Show {}
  for index, (title, has_notes) in start {
    listing.write("0{index + 1}{title.text}.mp3")
    var track = ModelTrack { audio: listing.write_count, notes: none, title: title.text }
    if has_notes {
      listing.write("0{index + 1}{title.text}.txt")
      track.notes = listing.write_count
    }

    model.push(track)
  }

  run(edit saved, edit listing, none)
  for round in rounds.first_items(8) {
    make_change(edit model, edit listing, round.change)
    for crash in round.crashes.first_items(3) { run(edit saved, edit listing, crash) }
    run(edit saved, edit listing, none)

    expect listing.files.count((name, _) => name.ends_with(".mp3")) == model.size
    for index, track in model {
      stem = "{(index + 1).zero_pad(2)}{track.title}"
      expect listing.files.get("{stem}.mp3")?.inode == track.audio
      expect listing.files.get("{stem}.txt")?.inode == track.notes
    }
  }
}

test "a name that isn't UTF-8 is measured by its bytes on the disk" {
  title = system.decode_file_name(List.filled(248, u8(0xe0)))
  expect steps("{title}.mp3") == "01 {title}.mp3"
  expect steps("{title}x.mp3") fails :too_long(_)
}
