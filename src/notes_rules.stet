// The words that the claims on `attach` use. `found` are the files of notes in the folder, and
// `positions` says where each track was saved.
part of notes

// Whether a track has all its untouched notes, and none of another track's that's still there. It
// needn't have a file if it's a new cut with its own of that kind, or if the saved show gives it
// another of the same kind, which only damage does.
pub spec fn has_own_notes(
  track: Track,
  owner: Int,
  positions: [Size?],
  saved: Show,
  found: [File],
) -> Bool {
  0 <= owner < positions.size and every index, file in found {
    every rightful, place in positions {
      if place is some(position) and is_untouched(saved, position, found, index) {
        if rightful == owner {
          track.notes.has(file)
            or is_replaced(file, track, saved, position)
            or any other, twin in found {
              other != index
                and extension_key(twin) == extension_key(file)
                and was_saved_with(saved, position, twin)
            }
        } else {
          not track.notes.has(file)
        }
      }
    }
  }
}

// Whether the track isn't the one that was saved at `position`, and has notes of that kind under
// its own name.
spec fn is_replaced(file: File, track: Track, saved: Show, position: Int) -> Bool {
  0 <= position < saved.tracks.size
    and not saved.tracks[position].file.has_contents_of(track.file)
    and any own in track.notes {
      extension_key(own) == extension_key(file) and stem_key(own) == stem_key(track.file)
    }
}

// Whether `found[index]` was saved with the track at `position`, and she hasn't touched it.
spec fn is_untouched(saved: Show, position: Int, found: [File], index: Int) -> Bool {
  opaque
  known = known_notes(saved)
  any at in 0..known.size {
    known[at].position == position
      and recognize.is_untouched(known.map(notes => notes.file), at, found, index)
  }
}

spec fn was_saved_with(saved: Show, position: Int, file: File) -> Bool {
  opaque
  0 <= position < saved.tracks.size and any notes in saved.tracks[position].notes {
    notes.name == file.name or notes.next == file.name
  }
}

pub spec fn has_no_repeats(positions: [Size?]) -> Bool {
  every j in 0..positions.size {
    every i in 0..j { positions[i] is none or positions[i] != positions[j] }
  }
}

// Whether untouched notes count as kept by their track, and no notes count as another track's.
spec fn is_fair_status(
  status: Status,
  index: Int,
  positions: [Size?],
  saved: Show,
  found: [File],
) -> Bool {
  0 <= index < found.size
    and (if status is :tied(:kept, owner) {
      owner < positions.size
        and positions[owner] is some(position)
        and was_saved_with(saved, position, found[index])
    })
    and every rightful, place in positions {
      if place is some(position) and is_untouched(saved, position, found, index) {
        status is :tied(:kept, owner) and owner == rightful
      }
    }
}

// Whether notes only count as having come with a track if they have its name, and only as brought
// by the one new cut that has it.
spec fn fits_owner(status: Status, file: File, owners: [Owner]) -> Bool {
  match status {
    :tied(:kept, owner) => owner < owners.size
    :tied(:brought, owner) => owner < owners.size and every other, track in owners {
      (track.is_new_cut() and stem_key(track.now.file) == stem_key(file)) == (other == owner)
    }
    :tied(:following, owner) =>
      owner < owners.size and stem_key(owners[owner].now.file) == stem_key(file)
    :fresh | :stray | :left_behind => true
  }
}

// Whether kept notes are with their track, and those that were left behind are with none.
spec fn honors(holders: [Size?], statuses: [Status], found: [File]) -> Bool {
  holders.size == found.size and statuses.size == found.size and every index, holder in holders {
    match statuses[index] {
      :tied(:kept, owner) =>
        holder == owner or (holder is none and has_twin(index, owner, holders, statuses, found))
      :left_behind => holder is none
      :tied(:brought | :following, _) | :fresh | :stray => true
    }
  }
}

// Whether the track has other notes of that kind, which it has kept or brought.
spec fn has_twin(
  index: Int,
  owner: Size,
  holders: [Size?],
  statuses: [Status],
  found: [File],
) -> Bool {
  0 <= index < found.size
    and statuses.size == found.size
    and holders.size == found.size
    and any other, twin in found {
      holders[other] == owner
        and (statuses[other] == :tied(:kept, owner) or statuses[other] == :tied(:brought, owner))
        and extension_key(twin) == extension_key(found[index])
    }
}

// Whether each of the deal's `kinds` comes from a file that it has given out.
spec fn Deal.is_tallied(self, found: [File]) -> Bool {
  @holders.size == found.size and every kind in @kinds {
    any index, file in found { @holders[index] == kind.0 and extension_key(file) == kind.1 }
  }
}

// Whether the notes fit that track in some way that they fit no other, even one that has notes.
spec fn is_only_match(
  owners: [Owner],
  owner: Int,
  file: File,
  status: Status,
  numbering: Numbering,
) -> Bool {
  opaque
  any way: Match {
    notes_key(file, way, numbering) is some(key) and every other, track in owners {
      (track.key(way) == key and track.may_adopt(status, way)) == (other == owner)
    }
  }
}
