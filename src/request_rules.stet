// The words that the claims on `interpret` use. `found` are the tracks' files in the folder.
part of requests

// Whether `tracks` are in an order that goes against none of the requests, which are for `found`.
spec fn meets(tracks: [Track], found: [File], requests: [Request]) -> Bool {
  requests.size == found.size and every j in 0..tracks.size {
    every i in 0..j {
      if found.find(tracks[i].file) is some(earlier) and found.find(tracks[j].file) is some(later) {
        not order.must_precede(requests[later], requests[earlier])
      }
    }
  }
}

spec fn keeps_untouched_order(saved: Show, found: [File], tracks: [Track]) -> Bool {
  every j in 0..tracks.size {
    every i in 0..j {
      if found.find(tracks[i].file) is some(earlier) and found.find(tracks[j].file) is some(later) {
        every first in 0..saved.tracks.size {
          every second in 0..first {
            not (is_untouched(saved, first, found, earlier)
              and is_untouched(saved, second, found, later))
          }
        }
      }
    }
  }
}

spec fn makes_moves(saved: Show, found: [File], tracks: [Track], numbering: Numbering) -> Bool {
  every i in 0..tracks.size {
    every j in 0..tracks.size {
      if i != j
          and found.find(tracks[i].file) is some(moved)
          and found.find(tracks[j].file) is some(other) {
        every from in 0..saved.tracks.size {
          every position in 0..saved.tracks.size {
            if from != position
                and new_label(saved, from, found, moved, numbering) is some(typed)
                and is_untouched(saved, position, found, other) {
              (i > j) == belongs_after(from + 1, typed, position + 1)
            }
          }
        }
      }
    }
  }
}

// Whether a track that was number `from`, and is now labeled `typed`, plays after the one that's
// still number `other`. 4b comes after 4, and a track that's given 4 passes the one that has it.
spec fn belongs_after(from: Int, typed: Label, other: Int) -> Bool {
  if typed.number == other { typed.suffix != "" or from < other } else { typed.number > other }
}

// Whether `found[index]` is the track that was saved at `position`, and she hasn't touched it.
spec fn is_untouched(saved: Show, position: Int, found: [File], index: Int) -> Bool {
  opaque
  recognize.is_untouched(saved.tracks.map(track => track.file), position, found, index)
}

// The label that she typed, if `found[index]` is that track and she has only renamed it, to a label
// that it didn't have.
spec fn new_label(
  saved: Show,
  position: Int,
  found: [File],
  index: Int,
  numbering: Numbering,
) -> Label? {
  opaque
  known = saved.tracks.map(track => track.file)
  if not recognize.is_only_renamed(known, position, found, index) { return none }
  if known[position].name == found[index].name or known[position].next == found[index].name {
    return none
  }

  typed = names.label_of(found[index].full_name(), numbering)
  if typed == names.label_of(known[position].full_name(), numbering) { none } else { typed }
}

// Whether `found[index]` loses nothing by having that title, if it's a track that she only renamed.
spec fn keeps_title(
  saved: Show,
  found: [File],
  index: Int,
  title: Str,
  numbering: Numbering,
) -> Bool {
  every position, known in saved.tracks {
    if recognize.is_only_renamed(saved.tracks.map(track => track.file), position, found, index) {
      (names.bare_title(known.title).is_empty() or not names.bare_title(title).is_empty())
        and if found[index].lost_extension is not none
            or names.parse(found[index].full_name(), numbering).title.is_empty() {
              title == known.title
            }
    }
  }
}

// Whether an untouched track is read as staying, and one with a new label as moving there.
spec fn is_fair_reading(
  saved: Show,
  found: [File],
  index: Int,
  request: Request,
  numbering: Numbering,
) -> Bool {
  every position in 0..saved.tracks.size {
    stays = request is :stay(number) and number == position + 1
    (stays or not is_untouched(saved, position, found, index))
      and if new_label(saved, position, found, index, numbering) is some(typed) {
        if typed.number == position + 1 and typed.suffix == "" {
          stays
        } else {
          request is :move(from, to) and from == position + 1 and to == typed
        }
      }
  }
}

proof fn requests_give_order(
  saved: Show,
  found: [File],
  requests: [Request],
  tracks: [Track],
  numbering: Numbering,
) {
  require meets(tracks, found, requests)
  require every index, request in requests {
    is_fair_reading(saved, found, index, request, numbering)
  }

  claim keeps_untouched_order(saved, found, tracks)
  claim makes_moves(saved, found, tracks, numbering)
}

proof fn reordering(arranged: [Entry], entries: [Entry], tracks: [Track]) {
  require is_permutation(arranged, entries), entries.size == tracks.size
  require every index, entry in entries { entry.index == index }
  require every entry in arranged { entry.index < tracks.size }
  claim is_permutation(arranged.map(entry => tracks[entry.index]), tracks)

  if tracks.first() is some(first) {
    permutation_map(arranged, entries, entry => tracks.get(entry.index) else first)
    prove entries.map(entry => tracks.get(entry.index) else first) == tracks
  }
}
