// Why the next run finishes what a crash cut short, and takes none of it for a request.
part of requests

// Whichever of a plan's renames have been made, the folder reads back as the same tracks in the
// same order. `now` are the tracks' files, each under its old name or its planned one, and the
// folder has those tracks and no others.
pub proof fn partly_made_plan_reads_back(
  show: Show,
  non_files: [Text],
  now: [File],
  files: [File],
) {
  require show.tracks.all_distinct(track => track.file.name)
  claim if renumber.plan_step(show, non_files) returns plan
      and is_partly_made(plan, now)
      and interpret(plan, files) returns again
      and is_permutation(of_kind(files, :track), now) {
    again.tracks.map(track => track.file) == now
  }

  if renumber.plan_step(show, non_files) returns plan
      and is_partly_made(plan, now)
      and interpret(plan, files) returns again
      and is_permutation(of_kind(files, :track), now) {
    spec found = of_kind(files, :track)
    plan_shares_no_names(show, plan, non_files)
    prove now.all_distinct(file => file.name)
    all_are_untouched(plan, now, found)
    untouched_order_is_saved_order(plan, now, found, again.tracks)
  }
}

spec fn is_partly_made(plan: Show, now: [File]) -> Bool {
  now.size == plan.tracks.size
    and every position, file in now { plan.tracks[position].file.was_left_as(file) }
}

// Whether each name that the plan mentions can only belong to one track.
spec fn shares_no_names(plan: Show) -> Bool {
  every i, first in plan.tracks {
    every j, second in plan.tracks {
      i == j
        or (first.file.name != second.file.name
          and first.file.next != second.file.name
          and (first.file.next is none or first.file.next != second.file.next))
    }
  }
}

proof fn plan_shares_no_names(show: Show, plan: Show, non_files: [Text]) {
  require show.tracks.all_distinct(track => track.file.name)
  require renumber.has_same_files(show, plan), renumber.uses_free_names(plan, non_files)
  claim shares_no_names(plan)
}

proof fn all_are_untouched(plan: Show, now: [File], found: [File]) {
  require shares_no_names(plan), is_partly_made(plan, now)
  require is_permutation(found, now), found.all_distinct(file => file.name)
  claim every position, file in now {
    found.find(file) is some(index) and is_untouched(plan, position, found, index)
  }
}

proof fn untouched_order_is_saved_order(plan: Show, now: [File], found: [File], tracks: [Track]) {
  require now.size == plan.tracks.size,
    now.all_distinct(file => file.name),
    is_permutation(found, now)
  require is_permutation(tracks.map(track => track.file), found),
    keeps_untouched_order(plan, found, tracks)
  require every position, file in now {
    found.find(file) is some(index) and is_untouched(plan, position, found, index)
  }

  claim tracks.map(track => track.file) == now

  spec played = tracks.map(track => track.file)

  // Both lists have the same files, and both are sorted by where those were saved.
  prove every j in 0..played.size {
    every i in 0..j { (now.find(played[i]) else 0) <= (now.find(played[j]) else 0) }
  }

  permutation_sorted(played, now, (a, b) => (now.find(a) else 0) < (now.find(b) else 0))
}
