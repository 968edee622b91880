// Decides which track each file of notes belongs to. Notes that she hasn't renamed stay with their
// track, unless a new cut of it brings its own. Only the others are matched by name.
part notes_rules

import ./names { Numbering }
import ./recognize
import ./show { File, Show, Track }

// Saved notes, and their track's position if they had one.
data Known { file: File, position: Size? }

// What can tie notes to one track. If it would have two of a kind, those that come first here win.
type Tie =
  | brought    // They've arrived with that new cut, under its name.
  | kept       // They were saved with that track, and she hasn't renamed them.
  | following  // She has renamed them to the name that their own track has now.

type Status =
  | tied(Tie, owner: Size)
  | fresh  // She has just made or renamed them.
  | stray
  | left_behind  // Their track has gone, and a bare number doesn't show what replaces it.

// A track as it is now, and the file that it was saved with, which is none if it's new.
data Owner { now: Track, before: File? }

// A track that she has edited counts too, since nothing tells that from a cut saved over it.
fn Owner.is_new_cut(self) -> Bool {
  not (@before is some(file) and file.has_contents_of(@now.file))
}

// Whether she has renamed its notes, which were saved as `known`, to the name that it has now.
fn Owner.is_followed_by(self, notes: File, known: File) -> Bool {
  not @is_new_cut()
    and @key(:name) == stem_key(notes)
    and extension_key(known) == extension_key(notes)
}

// The ways that notes can match a track, with the surest first.
type Match = name | former_name | title

// Which track has each file of notes so far. `kinds` has each track with the extensions of its
// notes. It can't have two with one extension, since they'd need the same name.
data Deal { holders: List<Size?>, kinds: Set<(Size, Text)> }

// Gives the tracks their notes, and returns the notes that are left over. `positions` says where
// each track is in `saved`.
pub fn attach(
  edit tracks: List<Track>,
  positions: [Size?],
  saved: Show,
  found: [File],
  numbering: Numbering,
) -> List<File> {
  proved require positions.size == tracks.size and every track in tracks { track.notes.is_empty() }
  proved require has_no_repeats(positions)
  claim tracks.size == old tracks.size
  claim every owner, track in tracks {
    track.file == (old tracks)[owner].file and track.title == (old tracks)[owner].title
  }

  // Each file of notes is with one track, or else left over.
  claim tracks.sum(track => track.notes.size) + result.size == found.size
  claim every file in found {
    (any track in tracks { track.notes.has(file) })
      or any stray in result { stray.name == file.name }
  }

  // Notes that she hasn't touched stay with their track, unless it's a new cut that has brought its
  // own. No other track gets them.
  claim if found.all_distinct(file => file.name) {
    every owner, track in tracks { has_own_notes(track, owner, positions, saved, found) }
  }

  owners = List.filled_by(tracks.size, owner => {
    Owner { now: tracks[owner], before: positions[owner].map(at => saved.tracks[at].file) }
  })

  statuses = read_statuses(owners, positions, saved, found, numbering)
  holders = choose_holders(owners, statuses, found, numbering)
  hand_out(edit tracks, holders, statuses, found)
}

fn read_statuses(
  owners: [Owner],
  positions: [Size?],
  saved: Show,
  found: [File],
  numbering: Numbering,
) -> List<Status> {
  proved require has_no_repeats(positions) and owners.size == positions.size
  claim result.size == found.size
  claim every index, status in result { fits_owner(status, found[index], owners) }
  claim every index, status in result { is_fair_status(status, index, positions, saved, found) }

  owner_at = owners_by_position(positions)
  known = known_notes(saved)
  pairs = recognize.pair(known.map(notes => notes.file), found, numbering)
  new_cuts = index_by(owners.map(owner => if owner.is_new_cut() { owner.key(:name) } else { none }))
  var statuses = List<Status>()
  for index, file in found {
    invariant statuses.size == index

    cut: Size? = if new_cuts.get(stem_key(file)) is some([only]) { only } else { none }
    status: Status = if pairs[index] is some(at) {
      owner: Size? = if known[at].position is some(position) {
        owner_at.get(position)
      } else {
        none
      }

      status_of_known(file, known[at], owner, cut, owners, numbering)
    } else {
      status_of_arriving(cut)
    }

    prove is_fair_status(status, index, positions, saved, found)
    prove fits_owner(status, file, owners)
    statuses.push(status)
  }

  statuses
}

fn owners_by_position(positions: [Size?]) -> Map<Size, Size> {
  proved require has_no_repeats(positions)
  claim every position, owner in result { owner < positions.size and positions[owner] == position }
  claim every owner, position in positions {
    if position is some(at) { result.get(at) == owner }
  }

  var owner_at = Map<Size, Size>()
  for owner, position in positions {
    if position is some(at) { owner_at[at] = owner }
  }

  owner_at
}

fn known_notes(saved: Show) -> List<Known> {
  // It lists each track's notes with that track's position.
  claim every notes in result {
    if notes.position is some(at) {
      at < saved.tracks.size and saved.tracks[at].notes.has(notes.file)
    } else {
      saved.strays.has(notes.file)
    }
  }

  claim every position, track in saved.tracks {
    every file in track.notes { result.has(Known { file, position }) }
  }

  claim result.size == saved.tracks.sum(track => track.notes.size) + saved.strays.size

  var known = List<Known>()
  for position, track in saved.tracks { known += track.notes.map(file => Known { file, position }) }

  known + saved.strays.map(file => Known { file, position: none })
}

// For notes that were saved as `known`. `owner` is their track, if it's still there, and `cut` is
// the new cut that has their name, if just one has.
fn status_of_known(
  file: File,
  known: Known,
  owner: Size?,
  cut: Size?,
  owners: [Owner],
  numbering: Numbering,
) -> Status {
  is_renamed = not known.file.is_known_as(file.name)
  match (is_renamed, owner) {
    (false, some(own)) => :tied(:kept, own)
    (false, none) => status_of_left_over(file, known, cut, numbering)
    (true, some(own)) if owners[own].is_followed_by(file, known.file) => :tied(:following, own)
    (true, _) => status_of_arriving(cut)
  }
}

// For notes that she has just made, or has given a name for some other track.
fn status_of_arriving(cut: Size?) -> Status {
  if cut is some(owner) { :tied(:brought, owner) } else { :fresh }
}

// For notes that have the name that they were saved with, and no track.
fn status_of_left_over(file: File, known: Known, cut: Size?, numbering: Numbering) -> Status {
  // A new cut's notes can have the name of old ones that no track has any more.
  is_rewritten = not file.has_contents_of(known.file)
  if is_rewritten and cut is not none { return status_of_arriving(cut) }

  has_just_lost_track = known.position is not none
  is_left_behind = if has_just_lost_track {
    names.title_key(file.title(numbering)) is none
  } else {
    known.file.is_left_behind and not is_rewritten
  }

  if is_left_behind { :left_behind } else { :stray }
}

// Returns the track that gets each file of notes, or none if it's left over.
fn choose_holders(
  owners: [Owner],
  statuses: [Status],
  found: [File],
  numbering: Numbering,
) -> List<Size?> {
  proved require statuses.size == found.size
  proved require every index, status in statuses { fits_owner(status, found[index], owners) }

  claim honors(result, statuses, found)

  // Other notes only go to the one track that has their name, or had it, or has their title.
  claim every index, holder in result {
    if holder is some(owner) {
      owner < owners.size
        and (statuses[index] is :tied(_, own) and own == owner
          or is_only_match(owners, owner, found[index], statuses[index], numbering))
    }
  }

  var deal = Deal { holders: List.filled_by(found.size, _ => none), kinds: Set() }
  for tie in Tie.all { deal.give(tie, statuses, found) }
  for way in Match.all { deal.adopt(way, owners, statuses, found, numbering) }
  deal.holders
}

// Gives each file with that tie to its track, unless that has one of its kind.
fn Deal.give(edit self, tie: Tie, statuses: [Status], found: [File]) {
  proved require @is_tallied(found) and statuses.size == found.size
  proved require every index, holder in @holders {
    holder is none or statuses[index].owner_by(tie) is none
  }

  claim @is_tallied(found)
  claim every index, holder in @holders {
    holder == (old @holders)[index]
      or ((old @holders)[index] is none and holder == statuses[index].owner_by(tie))
  }

  claim every index, file in found {
    if statuses[index].owner_by(tie) is some(owner) { @kinds.has((owner, extension_key(file))) }
  }

  for index, file in found {
    if statuses[index].owner_by(tie) is some(owner) and @kinds.add((owner, extension_key(file))) {
      @holders[index] = owner
    }
  }
}

fn Status.owner_by(self, tie: Tie) -> Size? {
  if self is :tied(own, owner) and own == tie { owner } else { none }
}

// Gives away the loose notes that match exactly one track in this way.
fn Deal.adopt(
  edit self,
  way: Match,
  owners: [Owner],
  statuses: [Status],
  found: [File],
  numbering: Numbering,
) {
  proved require statuses.size == found.size and @holders.size == found.size
  claim @holders.size == found.size
  claim every index, holder in @holders {
    holder == (old @holders)[index]
      or (statuses[index] is :fresh | :stray
        and holder is some(owner)
        and owner < owners.size
        and is_only_match(owners, owner, found[index], statuses[index], numbering))
  }

  owners_by_key = index_by(owners.map(owner => owner.key(way)))
  for index, file in found {
    if @holders[index] is not none or statuses[index] is not :fresh | :stray { continue }
    key = notes_key(file, way, numbering) else continue
    matching = owners_by_key.get(key) else continue
    kind = extension_key(file)
    willing = matching.filter(owner => owners[owner].may_adopt(statuses[index], way))
    if willing is [owner] and not @kinds.has((owner, kind)) {
      @holders[index] = owner
      @kinds.add((owner, kind))
    }
  }
}

// Groups the indexes by their keys, and leaves out those that have none.
fn index_by(keys: [Text?]) -> Map<Text, List<Size>> {
  claim every key, group in result {
    every index in group { index < keys.size and keys[index] == key }
  }

  claim every index, key in keys {
    if key is some(text) { result.get(text) is some(group) and group.has(index) }
  }

  var groups = Map<Text, List<Size>>()
  for index, key in keys {
    if key is some(text) { groups.get_or_insert(text, []).push(index) }
  }

  groups
}

// The notes keep the order of `found`, so that a folder that hasn't changed gives an equal show.
fn hand_out(
  edit tracks: List<Track>,
  holders: [Size?],
  statuses: [Status],
  found: [File],
) -> List<File> {
  proved require holders.size == found.size and every track in tracks { track.notes.is_empty() }
  claim tracks.size == old tracks.size
  claim every owner, track in tracks {
    track.file == (old tracks)[owner].file and track.title == (old tracks)[owner].title
  }

  claim tracks.sum(track => track.notes.size) + result.size == found.size
  claim every index, file in found {
    if holders[index] is some(owner) {
      owner < tracks.size and tracks[owner].notes.has(file)
    } else {
      any stray in result { stray.name == file.name }
    }
  }

  claim every owner, track in tracks {
    every file in track.notes {
      any index in 0..found.size { found[index] == file and holders[index] == owner }
    }
  }

  var strays = List<File>()
  for index, file in found {
    if holders[index] is some(owner) {
      tracks[owner].notes.push(file)
    } else {
      strays.push(File { ..file, is_left_behind: statuses[index] is :left_behind })
    }
  }

  strays
}

fn Owner.key(self, way: Match) -> Text? {
  match way {
    :name => stem_key(@now.file)
    :former_name => stem_key(try @before)
    :title => names.title_key(@now.title)
  }
}

fn notes_key(file: File, way: Match, numbering: Numbering) -> Text? {
  if way is :title { names.title_key(file.title(numbering)) } else { stem_key(file) }
}

// It takes something that she did to bring a track and notes together. A name that the watcher gave
// the track never does.
fn Owner.may_adopt(self, status: Status, way: Match) -> Bool {
  before = @before else return true
  status is :fresh or (way is :name and not before.is_known_as(@now.file.name))
}

fn stem_key(file: File) -> Text { names.key(names.stem(file.full_name())) }

fn extension_key(file: File) -> Text { names.key(names.extension(file.name)) }
