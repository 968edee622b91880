// Plans the renames that make the folder's names say the running order.
//
// They're made in steps, and a step only uses names that are free when it begins. So its renames
// don't depend on each other, and whichever of them a crash leaves out, each name that the step
// mentions can only belong to one file. A file whose name is still taken is parked in the first
// step, and gets its name in the second.
import ./names
import ./show { File, Show, Track }

const max_name_bytes = 255  // Linux allows no more.

// Why the folder can't be renumbered until she has changed something.
pub type Obstacle = in_the_way(Text) | too_long(Text)

pub Obstacle is Shown {
  fn text(self) -> LogLine {
    match self {
      :in_the_way(name) => "{name} isn't a file, and a track needs that name"
      :too_long(name) => "the name of {name} is too long to number"
    }
  }
}

// Both sets hold `names.key`s. `fixed` are the names that no step will free.
type Space { taken: Set<Text>, fixed: Set<Text> }

// Returns the show with the next step's renames planned. There are none once it has settled.
// `non_files` are the names of the subfolders and the like.
pub fn plan_step(show: Show, non_files: [Text]) -> Show {
  // A plan keeps every track in its place, with as many notes as it had.
  claim if succeeds {
    result.tracks.size == show.tracks.size and every position, track in result.tracks {
      track.file.name == show.tracks[position].file.name
        and track.notes.size == show.tracks[position].notes.size
    }
  }

  // When nothing is left to rename, the numbers run from one without gaps, and each track's notes
  // have its number and its title.
  claim if succeeds {
    every position, track in result.tracks {
      number = (position + 1).zero_pad(names.width(show.tracks.size))
      is_settled_as(track, number.bytes + show.tracks[position].title.bytes)
    }
  }

  fixed = Set.of(non_files.map(name => names.key(name)))
  var space = Space { taken: Set.of(show.files().map(file => names.key(file.name))), fixed }
  space.taken.add_all(fixed)

  var tracks = List<Track>(), stems = Set<Text>()
  for position, track in show.tracks {
    stem = names.numbered(position, show.tracks.size, track.title)
    tracks.push(space.aim_track(track, stem))
    stems.add(names.key(stem))
  }

  // Stray notes are left alone, unless they'd pass for a track's.
  var strays = List<File>()
  for stray in show.strays {
    if stems.has(names.key(names.stem(stray.name))) {
      strays.push(space.reserve(stray, attempt => names.set_aside(stray.name, attempt)))
    } else {
      strays.push(stray)
    }
  }

  Show { tracks, strays }
}

// Each of the track's files either has a rename to come, or has that stem.
spec fn is_settled_as(track: Track, stem: [u8]) -> Bool {
  has_stem_or_rename(track.file, stem)
    and every file in track.notes { has_stem_or_rename(file, stem) }
}

spec fn has_stem_or_rename(file: File, stem: [u8]) -> Bool {
  file.next is not none or file.name.bytes == stem + names.extension(file.name).bytes
}

fn Space.aim_track(edit self, track: Track, stem: Str) -> Track {
  claim if succeeds {
    result.file.name == track.file.name and result.notes.size == track.notes.size
  }

  claim if succeeds { is_settled_as(result, stem.bytes) }

  file = @aim(track.file, stem)
  var notes = List<File>()
  for notes_file in track.notes { notes.push(@aim(notes_file, stem)) }
  Track { file, title: track.title, notes }
}

// Returns the file with its next rename on the way to having that stem.
fn Space.aim(edit self, file: File, stem: Str) -> File {
  claim if succeeds { result.name == file.name }
  claim if succeeds { has_stem_or_rename(result, stem.bytes) }

  goal = "{stem}{names.extension(file.name)}"
  if file.name == goal { return File { ..file, next: none } }
  if @fixed.has(names.key(goal)) { fail Obstacle.in_the_way(goal) }
  @reserve(file, attempt => names.parked(goal, attempt))
}

// Plans to rename the file to the first free name of `candidate(0)`, `candidate(1)` and so on.
fn Space.reserve(edit self, file: File, candidate: fn(Size) -> Text) -> File {
  claim if succeeds { result.name == file.name and result.next is not none }

  var attempt = 0
  while @taken.has(names.key(candidate(attempt))) { attempt += 1 }
  next = candidate(attempt)
  if next.size > max_name_bytes { fail Obstacle.too_long(file.name) }
  @taken.add(names.key(next))
  File { ..file, next }
}
