// The words that the claims on `plan_step` use, and why two steps are enough.
part of renumber

// Whether the two have the same tracks in the same order, each with the same notes, whatever
// renames are planned.
pub spec fn has_same_files(show: Show, plan: Show) -> Bool {
  plan.tracks.size == show.tracks.size
    and (every position, track in plan.tracks { is_same_track(show.tracks[position], track) })
    and are_same_files(show.strays, plan.strays)
}

spec fn is_same_track(track: Track, planned: Track) -> Bool {
  planned.title == track.title
    and is_same_file(track.file, planned.file)
    and are_same_files(track.notes, planned.notes)
}

spec fn are_same_files(files: [File], planned: [File]) -> Bool {
  planned.size == files.size and every index, file in planned { is_same_file(files[index], file) }
}

spec fn is_same_file(file: File, planned: File) -> Bool {
  planned == File { ..file, next: planned.next }
}

spec fn keeps_extension(file: File) -> Bool {
  names.extension(file.next else file.name) == names.extension(file.full_name())
}

// Whether each planned name is one that nothing has, and that no other file is given, even on a
// disk that ignores case.
pub spec fn uses_free_names(plan: Show, non_files: [Text]) -> Bool {
  every file: File {
    if plan.has(file) and file.next is some(next) {
      (every name in non_files { names.file_key(name) != names.file_key(next) })
        and every other: File {
          if plan.has(other) {
            names.file_key(other.name) != names.file_key(next)
              and if other.next is some(other_next) and other.name != file.name {
                names.file_key(other_next) != names.file_key(next)
              }
          }
        }
    }
  }
}

// Whether each file's final name is reserved for it.
spec fn has_goals(reserved: Reserved, tracks: [Track], stems: [Text]) -> Bool {
  stems.size == tracks.size and every position, track in tracks {
    has_goal(reserved, track.file, stems[position])
      and every file in track.notes { has_goal(reserved, file, stems[position]) }
  }
}

spec fn has_goal(reserved: Reserved, file: File, stem: Str) -> Bool {
  file.full_name().has('.') and any key: FileKey {
    is_key(key, file.full_name(), stem) and reserved.get(key) == file.name
  }
}

spec fn extends(reserved: Reserved, earlier: Reserved) -> Bool {
  every key: FileKey {
    earlier.get(key) is none or reserved.get(key) == earlier.get(key)
  }
}

// Whether the file's planned name, if it has one, is free and reserved for it.
spec fn Space.allows(self, file: File, reserved: Reserved) -> Bool {
  if file.next is some(next) {
    key = names.file_key(next)
    not @present.has(key) and not @fixed.has(key) and reserved.get(key) == file.name
  } else {
    true
  }
}

// Each of the track's files either has a rename to come, or has that stem.
spec fn is_settled_as(track: Track, stem: [u8]) -> Bool {
  has_stem_or_rename(track.file, stem)
    and every file in track.notes { has_stem_or_rename(file, stem) }
}

spec fn has_stem_or_rename(file: File, stem: [u8]) -> Bool {
  file.next is not none or file.name.bytes == stem + names.extension(file.full_name()).bytes
}

proof fn has_earlier_self(show: Show, plan: Show, file: File) {
  require has_same_files(show, plan), plan.has(file)
  claim any earlier: File { show.has(earlier) and earlier.name == file.name }

  if plan.tracks.find_where(track => track.has(file)) is some(position) {
    if plan.tracks[position].notes.find(file) is some(index) {
      prove show.has(show.tracks[position].notes[index])
    }
  }
}

// Whether no file will hold a name that another needs, once the planned renames have been made.
pub spec fn ends_clear(show: Show) -> Bool {
  opaque
  every stems: List<Text> {
    if are_final_stems(stems, show) { will_be_clear(show, stems) }
  }
}

// Whether each file will have its final name then.
pub spec fn ends_settled(show: Show) -> Bool {
  opaque
  every stems: List<Text> {
    if are_final_stems(stems, show) { will_be_settled(show, stems) }
  }
}

spec fn are_final_stems(stems: [Text], show: Show) -> Bool {
  stems.size == show.tracks.size and every position, stem in stems {
    stem.bytes
      == zero_padded(position + 1, names.width(stems.size)) + show.tracks[position].title.bytes
  }
}

// A show has only one list of final stems.
proof fn stems_decide(show: Show, stems: [Text]) {
  require are_final_stems(stems, show), stems.size <= 1 << 48
  claim ends_clear(show) == will_be_clear(show, stems)
  claim ends_settled(show) == will_be_settled(show, stems)
}

spec fn will_be_clear(show: Show, stems: [Text]) -> Bool {
  opaque
  stems.size == show.tracks.size
    and (every file in show.strays { not is_needed(file.renamed().name, stems) })
    and every position, track in show.tracks {
      every file: File {
        if track.has(file) {
          will_have_stem(file, stems[position]) or not is_needed(file.renamed().name, stems)
        }
      }
    }
}

spec fn will_be_settled(show: Show, stems: [Text]) -> Bool {
  opaque
  stems.size == show.tracks.size
    and (every file in show.strays { not is_needed(file.renamed().name, stems) })
    and every position, track in show.tracks {
      every file: File {
        if track.has(file) { will_have_stem(file, stems[position]) }
      }
    }
}

spec fn will_have_stem(file: File, stem: Str) -> Bool { has_stem(file.renamed(), stem) }

spec fn has_stem(file: File, stem: Str) -> Bool {
  opaque
  file.name.bytes == stem.bytes + names.extension(file.full_name()).bytes
}

// `names.key`, in the form that proofs can follow. It's none only if that call doesn't return.
fn key_of(text: Str) -> Text? { names.key(text) }

// Whether that's the key of the name, once it has that stem.
spec fn is_key(key: FileKey, name: Str, stem: Str) -> Bool {
  key_of(stem) == key.stem and key_of(names.extension(name)) == key.extension
}

spec fn is_needed(name: Str, stems: [Text]) -> Bool {
  key_of(names.stem(name)) is some(key) and any stem in stems { key_of(stem) == key }
}

spec fn Space.needs(self, name: Str) -> Bool {
  key_of(names.stem(name)) is some(key) and @stems.has(key)
}

// A track's file stays if it has its final name, gets that if it's free, and is parked otherwise.
spec fn Space.is_aimed(self, file: File, stem: Str) -> Bool {
  opaque
  if has_stem(file, stem) { return file.next is none }
  is_taken = any key: FileKey { @present.has(key) and is_key(key, file.full_name(), stem) }
  will_have_stem(file, stem) or (is_taken and not @needs(file.renamed().name))
}

spec fn Space.is_aimed_track(self, track: Track, stem: Str) -> Bool {
  @is_aimed(track.file, stem) and every file in track.notes { @is_aimed(file, stem) }
}

spec fn Space.is_cleared(self, stray: File) -> Bool {
  opaque
  not @needs(stray.renamed().name) and (stray.next is none or @needs(stray.name))
}

// What `plan_step` knows when it has aimed every file.
spec fn is_step(show: Show, plan: Show, stems: [Text], space: Space, reserved: Reserved) -> Bool {
  has_same_files(show, plan)
    and has_goals(reserved, show.tracks, stems)
    and (every position, track in plan.tracks { space.is_aimed_track(track, stems[position]) })
    and (every stray in plan.strays { space.is_cleared(stray) })
    and (every key: Text {
      space.stems.has(key) == any stem in stems { key_of(stem) == key }
    })
    and every key: FileKey {
      if space.present.has(key) { is_present(show, key) }
    }
}

proof fn step_gets_closer(show: Show, plan: Show, stems: [Text], space: Space, reserved: Reserved) {
  require is_step(show, plan, stems, space, reserved)
  claim will_be_clear(plan, stems)
  claim if show.has_no_renames() and will_be_clear(show, stems) { will_be_settled(plan, stems) }
  claim if show.has_no_renames() and will_be_settled(show, stems) { plan.has_no_renames() }

  prove every position, track in plan.tracks {
    every file: File {
      if show.has_no_renames() and track.has(file) {
        (not will_be_clear(show, stems) or will_have_stem(file, stems[position]))
          and (not will_be_settled(show, stems) or file.next is none)
      }
    }
  } by {
    file_gets_closer(show, plan, stems, space, reserved, position, file)
  }

  prove every index, stray in plan.strays {
    if show.has_no_renames() and will_be_settled(show, stems) { stray.next is none }
  } by {
    prove show.has(show.strays[index])
  }
}

proof fn file_gets_closer(
  show: Show,
  plan: Show,
  stems: [Text],
  space: Space,
  reserved: Reserved,
  position: Int,
  planned: File,
) {
  require is_step(show, plan, stems, space, reserved), show.has_no_renames()
  require 0 <= position < plan.tracks.size, plan.tracks[position].has(planned)
  claim if will_be_clear(show, stems) { will_have_stem(planned, stems[position]) }
  claim if will_be_settled(show, stems) { planned.next is none }

  spec track = show.tracks[position]
  spec file = if plan.tracks[position].notes.find(planned) is some(index) {
    track.notes[index]
  } else {
    track.file
  }

  prove track.has(file) and show.has(file) and file.name == planned.name and file.next is none
  prove space.is_aimed(planned, stems[position])
  if will_be_clear(show, stems) {
    prove every key: FileKey {
      if space.present.has(key) and is_key(key, file.full_name(), stems[position]) {
        has_stem(file, stems[position])
      }
    } by {
      only_its_owner_has_a_goal(show, stems, reserved, position, file, key)
    }
  }
}

spec fn is_present(show: Show, key: FileKey) -> Bool {
  opaque
  any file: File {
    show.has(file) and is_key(key, file.name, names.stem(file.name))
  }
}

// Once the way is clear, a final name is either free or held by the file that it's for.
proof fn only_its_owner_has_a_goal(
  show: Show,
  stems: [Text],
  reserved: Reserved,
  position: Int,
  file: File,
  key: FileKey,
) {
  require show.has_no_renames(), will_be_clear(show, stems), has_goals(reserved, show.tracks, stems)
  require 0 <= position < show.tracks.size, show.tracks[position].has(file)
  require is_present(show, key), is_key(key, file.full_name(), stems[position])
  claim has_stem(file, stems[position])

  prove has_goal(reserved, file, stems[position])
  prove show.has(file) and file.renamed().name == file.name
  prove every other: File {
    if show.has(other) and is_key(key, other.name, names.stem(other.name)) {
      has_stem(file, stems[position])
    }
  } by {
    prove is_needed(other.name, stems) and other.renamed().name == other.name
    prove not show.strays.has(other)
    if show.tracks.find_where(track => track.has(other)) is some(at) {
      prove has_stem(other, stems[at]) and has_goal(reserved, other, stems[at])
      prove names.stem(other.name) == stems[at] by { stem_reads_back(other, stems[at]) }
      prove reserved.get(key) == other.name and reserved.get(key) == file.name
    }
  }
}

proof fn stem_reads_back(file: File, stem: Str) {
  require has_stem(file, stem), file.full_name().has('.')
  claim names.stem(file.name) == stem
  claim names.extension(file.name) == names.extension(file.full_name())
}

// Making the planned renames leaves the show as the plan said it would.
pub proof fn outcome_is_as_planned(plan: Show, outcome: Show) {
  require outcome.is_outcome_of(plan)
  claim outcome.has_no_renames()
  claim if ends_clear(plan) { ends_clear(outcome) }
  claim if ends_settled(plan) { ends_settled(outcome) }

  prove every position, track in outcome.tracks {
    every file: File {
      if track.has(file) {
        any planned: File {
          plan.tracks[position].has(planned) and file == planned.renamed()
        }
      }
    }
  }
}
