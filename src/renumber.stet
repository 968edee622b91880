// Plans the renames that make the folder's names say the running order.
//
// They're made in steps, and a step only uses names that are free when it begins. So its renames
// don't depend on each other, and whichever of them a crash leaves out, each name that the step
// mentions can only belong to one file. A file whose name is still taken is parked in the first
// step, and gets its name in the second.
part renumber_rules

import system
import ./names { FileKey }
import ./show { File, Show, Track }

const max_name_bytes = 255  // Linux allows no more.

// Why the folder can't be renumbered until she has changed something.
pub type Obstacle = in_the_way(Text) | too_long(Text)

pub Obstacle is Shown {
  fn text(self) -> LogLine {
    match self {
      :in_the_way(name) => "{name} isn't a file, and a track needs that name"
      :too_long(name) => "the name of {name} is too long to number"
    }
  }
}

// The names that are in use when a step begins. `fixed` are those that no step will free, and
// `stems` are the `names.key`s of the tracks' stems once they've settled.
data Space { present: Set<FileKey>, fixed: Set<FileKey>, stems: Set<Text> }

// The names that are spoken for, each with the present name of the file that it's for.
type Reserved = Map<FileKey, Text>

// Returns the show with the next step's renames planned. There are none once it has settled.
// `non_files` are the names of the subfolders and the like.
pub fn plan_step(show: Show, non_files: [Text]) -> Show {
  // A plan keeps every track in its place, with its title and with the very notes that it had.
  claim if succeeds { has_same_files(show, result) }

  // A planned name has the file's extension, even if she had left that out.
  claim if succeeds {
    every track in result.tracks { keeps_extension(track.file) }
  }

  // Every planned name is free, and no two files are given the same one.
  claim if succeeds { uses_free_names(result, non_files) }

  // When nothing is left to rename, the numbers run from one without gaps, and each track's notes
  // have its number and its title.
  claim if succeeds {
    every position, track in result.tracks {
      number = zero_padded(position + 1, names.width(show.tracks.size))
      is_settled_as(track, number + show.tracks[position].title.bytes)
    }
  }

  // Two steps are enough: the first clears the way, the second settles the show, and then there's
  // nothing left to rename.
  claim if succeeds { ends_clear(result) }
  claim if succeeds and show.has_no_renames() and ends_clear(show) { ends_settled(result) }
  claim if succeeds and show.has_no_renames() and ends_settled(show) { result.has_no_renames() }

  stems = final_stems(show)
  space = survey(show, stems, non_files)
  var reserved = reserve_goals(show.tracks, stems)

  tracks = space.aim_tracks(show.tracks, stems, edit reserved)
  strays = space.clear_strays(show.strays, edit reserved)
  plan = Show { tracks, strays, copies: copy show.copies, most_tracks: show.most_tracks }

  prove has_goals(reserved, show.tracks, stems)
  proof step_gets_closer(show, plan, stems, space, reserved)
  proof stems_decide(plan, stems)
  prove every file: File {
    if plan.has(file) { space.allows(file, reserved) }
  }

  prove every file: File {
    if plan.has(file) { space.present.has(names.file_key(file.name)) }
  } by {
    prove any earlier: File { show.has(earlier) and earlier.name == file.name } by {
      has_earlier_self(show, plan, file)
    }
  }

  plan
}

fn final_stems(show: Show) -> List<Text> {
  claim are_final_stems(result, show)

  List.filled_by(
    show.tracks.size,
    position => names.numbered(position, show.tracks.size, show.tracks[position].title),
  )
}

fn survey(show: Show, stems: [Text], non_files: [Text]) -> Space {
  claim every key: FileKey {
    result.present.has(key)
      == any file: File { show.has(file) and names.file_key(file.name) == key }
  }

  claim every key: FileKey {
    if result.present.has(key) { is_present(show, key) }
  }

  claim every key: FileKey {
    result.fixed.has(key) == any name in non_files { names.file_key(name) == key }
  }

  claim every key: Text {
    result.stems.has(key) == any stem in stems { key_of(stem) == key }
  }

  Space {
    present: Set.of(show.files().map(file => names.file_key(file.name))),
    fixed: Set.of(non_files.map(name => names.file_key(name))),
    stems: Set.of(stems.map(stem => names.key(stem))),
  }
}

// Reserves each file's final name for it.
fn reserve_goals(tracks: [Track], stems: [Text]) -> Reserved {
  proved require stems.size == tracks.size
  claim has_goals(result, tracks, stems)

  var reserved = Reserved()
  for position, track in tracks {
    invariant has_goals(reserved, tracks[..position], stems[..position])

    reserve_goal(edit reserved, track.file, stems[position])
    for index, file in track.notes {
      invariant has_goals(reserved, tracks[..position], stems[..position])
      invariant has_goal(reserved, track.file, stems[position])
      invariant every done in 0..index { has_goal(reserved, track.notes[done], stems[position]) }

      reserve_goal(edit reserved, file, stems[position])
    }
  }

  reserved
}

fn reserve_goal(edit reserved: Reserved, file: File, stem: Str) {
  claim extends(reserved, old reserved) and has_goal(reserved, file, stem)

  // Tracks differ in their numbers, and a track's files in their extensions.
  key = names.file_key(names.with_stem(file.full_name(), stem))
  if reserved.has(key) or not file.full_name().has('.') {
    panic("each file has a final name of its own")
  }

  reserved[key] = file.name
}

fn Space.aim_tracks(self, tracks: [Track], stems: [Text], edit reserved: Reserved) -> List<Track> {
  proved require has_goals(reserved, tracks, stems)
  claim extends(reserved, old reserved)
  claim if succeeds {
    result.size == tracks.size and every position, planned in result {
      is_same_track(tracks[position], planned)
        and keeps_extension(planned.file)
        and is_settled_as(planned, stems[position].bytes)
        and @is_aimed_track(planned, stems[position])
        and every file: File {
          if planned.has(file) { @allows(file, reserved) }
        }
    }
  }

  var aimed = List<Track>()
  for position, track in tracks {
    invariant aimed.size == position and extends(reserved, old reserved)

    aimed.push(@aim_track(track, stems[position], edit reserved))
  }

  aimed
}

fn Space.aim_track(self, track: Track, stem: Str, edit reserved: Reserved) -> Track {
  proved require has_goal(reserved, track.file, stem)
    and every file in track.notes { has_goal(reserved, file, stem) }
  claim extends(reserved, old reserved)
  claim if succeeds { @is_aimed_track(result, stem) }
  claim if succeeds {
    is_same_track(track, result)
      and keeps_extension(result.file)
      and is_settled_as(result, stem.bytes)
  }

  claim if succeeds {
    every file: File {
      if result.has(file) { @allows(file, reserved) }
    }
  }

  file = @aim(track.file, stem, edit reserved)
  var notes = List<File>()
  for index, notes_file in track.notes {
    invariant extends(reserved, old reserved) and @allows(file, reserved) and notes.size == index

    notes.push(@aim(notes_file, stem, edit reserved))
  }

  Track { file, title: track.title, notes }
}

// Returns the file with its next rename on the way to having that stem.
fn Space.aim(self, file: File, stem: Str, edit reserved: Reserved) -> File {
  proved require has_goal(reserved, file, stem)
  claim extends(reserved, old reserved)
  claim if succeeds { is_same_file(file, result) and @allows(result, reserved) }
  claim if succeeds {
    keeps_extension(result) and has_stem_or_rename(result, stem.bytes) and @is_aimed(result, stem)
  }

  goal = names.with_stem(file.full_name(), stem)
  if file.name == goal { return File { ..file, next: none } }
  key = names.file_key(goal)
  if @fixed.has(key) { fail Obstacle.in_the_way(goal) }
  if not @present.has(key) { return renaming(file, goal) }
  @put_aside(file, attempt => names.parked(stem, attempt + 1), edit reserved)
}

// Stray notes are left alone, unless they'd pass for a track's.
fn Space.clear_strays(self, strays: [File], edit reserved: Reserved) -> List<File> {
  claim extends(reserved, old reserved)
  claim if succeeds {
    are_same_files(strays, result) and every file in result { @allows(file, reserved) }
  }

  claim if succeeds {
    every file in result { @is_cleared(file) }
  }

  var planned = List<File>()
  for index, stray in strays {
    invariant extends(reserved, old reserved) and planned.size == index
    invariant every done, file in planned {
      is_same_file(strays[done], file) and @allows(file, reserved)
    }

    if @stems.has(names.file_key(stray.name).stem) {
      planned.push(
        @put_aside(
          stray,
          attempt => names.set_aside(names.stem(stray.name), attempt),
          edit reserved,
        )
      )
    } else {
      planned.push(File { ..stray, next: none })
    }
  }

  planned
}

// Plans to give the file the first stem of `candidate(0)`, `candidate(1)` and so on that makes a
// free name, and that no track will have.
fn Space.put_aside(self, file: File, candidate: fn(Size) -> Text, edit reserved: Reserved) -> File {
  claim extends(reserved, old reserved)
  claim if succeeds {
    is_same_file(file, result) and @allows(result, reserved) and result.next is not none
  }

  claim if succeeds and file.full_name().has('.') { keeps_extension(result) }
  claim if succeeds { not @needs(result.renamed().name) }

  var attempt = 0
  loop {
    next = names.with_stem(file.full_name(), candidate(attempt))
    key = names.file_key(next)
    if not (@present.has(key) or @fixed.has(key) or reserved.has(key) or @stems.has(key.stem)) {
      reserved[key] = file.name
      return renaming(file, next)
    }

    attempt += 1
  }
}

fn renaming(file: File, next: Text) -> File {
  if system.raw_name_bytes(next).size > max_name_bytes { fail Obstacle.too_long(file.name) }
  File { ..file, next }
}
