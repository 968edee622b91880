// The words that the claims on `plan_step` use, and why two steps are enough.
part of renumber

// Whether the two have the same tracks in the same order, each with the same notes, whatever
// renames are planned.
pub spec fn has_same_files(show: Show, plan: Show) -> Bool {
  plan.tracks.size == show.tracks.size
    and (every position, track in plan.tracks { is_same_track(show.tracks[position], track) })
    and are_same_files(show.strays, plan.strays)
}

spec fn is_same_track(track: Track, planned: Track) -> Bool {
  planned.title == track.title
    and is_same_file(track.file, planned.file)
    and are_same_files(track.notes, planned.notes)
}

spec fn are_same_files(files: [File], planned: [File]) -> Bool {
  planned.size == files.size and every index, file in planned { is_same_file(files[index], file) }
}

spec fn is_same_file(file: File, planned: File) -> Bool {
  planned == File { ..file, next: planned.next }
}

// Whether each planned name is one that nothing has, and that no other file is given, even on a
// disk that ignores case.
pub spec fn uses_free_names(plan: Show, non_files: [Text]) -> Bool {
  every file: File {
    if plan.has(file) and file.next is some(next) {
      (every name in non_files { names.file_key(name) != names.file_key(next) })
        and every other: File {
          if plan.has(other) {
            names.file_key(other.name) != names.file_key(next)
              and if other.next is some(other_next) and other.name != file.name {
                names.file_key(other_next) != names.file_key(next)
              }
          }
        }
    }
  }
}

proof fn has_earlier_self(show: Show, plan: Show, file: File) {
  require has_same_files(show, plan), plan.has(file)
  claim any earlier: File { show.has(earlier) and earlier.name == file.name }

  if plan.strays.find(file) is some(index) {
    prove show.has(show.strays[index])
  } else if plan.tracks.find_where(track => track.has(file)) is some(position) {
    prove show.has(show.tracks[position].file)
    if plan.tracks[position].notes.find(file) is some(index) {
      prove show.has(show.tracks[position].notes[index])
    }
  }
}
