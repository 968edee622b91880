// Plans the renames that make the folder's names say the running order.
//
// They're made in steps, and a step only uses names that are free when it begins. So its renames
// don't depend on each other, and whichever of them a crash leaves out, each name that the step
// mentions can only belong to one file. A file whose name is still taken is parked in the first
// step, and gets its name in the second.
import ./names
import ./show { File, Show, Track }

const max_name_bytes = 255  // Linux allows no more.

// Why the folder can't be renumbered until she has changed something.
pub type Obstacle = in_the_way(Text) | too_long(Text)

pub Obstacle is Shown {
  fn text(self) -> LogLine {
    match self {
      :in_the_way(name) => "{name} isn't a file, and a track needs that name"
      :too_long(name) => "the name of {name} is too long to number"
    }
  }
}

// Both sets hold `names.key`s. `fixed` are the names that no step will free.
type Space { taken: Set<Text>, fixed: Set<Text> }

// Returns the show with the next step's renames planned. There are none once it has settled.
// `non_files` are the names of the subfolders and the like.
pub fn plan_step(show: Show, non_files: [Text]) -> Show {
  // A plan keeps every track, in its place.
  claim if succeeds {
    result.tracks.size == show.tracks.size and every position, track in result.tracks {
      track.file.name == show.tracks[position].file.name
    }
  }

  // When no track is left to rename, their numbers run from one without gaps.
  claim if succeeds {
    every position, track in result.tracks {
      if track.file.next is none { is_numbered(track.file.name, position + 1, show.tracks.size) }
    }
  }

  fixed = Set.of(non_files.map(name => names.key(name)))
  var space = Space { taken: Set.of(show.files().map(file => names.key(file.name))), fixed }
  space.taken.add_all(fixed)

  var tracks = List<Track>(), stems = Set<Text>()
  for position, track in show.tracks {
    stem = names.numbered(position, show.tracks.size, track.title)
    file = space.aim(track.file, stem)
    var notes = List<File>()
    for notes_file in track.notes { notes.push(space.aim(notes_file, stem)) }
    tracks.push(Track { file, title: track.title, notes })
    stems.add(names.key(stem))
  }

  // Stray notes are left alone, unless they'd pass for a track's.
  var strays = List<File>()
  for stray in show.strays {
    if stems.has(names.key(names.stem(stray.name))) {
      strays.push(space.reserve(stray, attempt => names.set_aside(stray.name, attempt)))
    } else {
      strays.push(stray)
    }
  }

  Show { tracks, strays }
}

spec fn is_numbered(name: Str, number: Int, track_count: Size) -> Bool {
  name.starts_with(number.zero_pad(names.width(track_count)))
}

// Returns the file with its next rename on the way to having that stem.
fn Space.aim(edit self, file: File, stem: Str) -> File {
  claim if succeeds { result.name == file.name }
  claim if succeeds and result.next is none { file.name.starts_with(stem) }

  goal = "{stem}{names.extension(file.name)}"
  if file.name == goal { return File { ..file, next: none } }
  if @fixed.has(names.key(goal)) { fail Obstacle.in_the_way(goal) }
  @reserve(file, attempt => names.parked(goal, attempt))
}

// Plans to rename the file to the first free name of `candidate(0)`, `candidate(1)` and so on.
fn Space.reserve(edit self, file: File, candidate: fn(Size) -> Text) -> File {
  claim if succeeds { result.name == file.name and result.next is not none }

  var attempt = 0
  while @taken.has(names.key(candidate(attempt))) { attempt += 1 }
  next = candidate(attempt)
  if next.size > max_name_bytes { fail Obstacle.too_long(file.name) }
  @taken.add(names.key(next))
  File { ..file, next }
}
