// Compares the renumbering with a plain model of NOTES.md, when she does several things in a pause.
import random
import ./listings { Crash, Listing, name_of, run }
import ./show { Show }

type Spot = Int where 0 <= it <= 6
type TitleKind = untitled | shared | own

table Suffix | text: Str {
  plain      | ""
  a          | "a"
  b          | "b"
}

// What she types for a number.
data Typed { number: Spot, suffix: Suffix, is_padded: Bool }

fn Typed.text(self) -> Text {
  "{@number.zero_pad(if @is_padded { 2 } else { 1 })}{@suffix.text}"
}

// Whether she types the track's title and its extension after the number.
table Spelling      | has_title: Bool | extension: Str {
  in_full           | true            | ".mp3"
  without_title     | false           | ".mp3"
  without_extension | true            | ""
  number_alone      | false           | ""
}

type Change =
  | renumber(Spot, Typed, Spelling)
  | retitle(Spot, TitleKind)
  | drop_number(Spot)
  | edit_track(Spot)
  | replace(Spot)
  | edit_notes(Spot, is_saved_anew: Bool)
  | drop_in(Typed?, has_title: Bool)
  | delete(Spot)

// If the pause isn't `finished`, her next changes come on top of what the last crash left.
data Pause { changes: List<Change>, new_notes: Spot?, crashes: List<Crash>, is_finished: Bool }

// The model knows a file by its inode. `seen` is the track's number when the pause began.
data ModelTrack {
  audio: Int,
  title: Text,
  notes: Int? = none,
  seen: Int? = none,
  typed: Typed? = none,
  is_rewritten: Bool = false,
}

// `tracks` are in the order that she saw, followed by the new ones.
data World {
  listing: Listing = Listing {},
  saved: Show = Show {},
  tracks: List<ModelTrack> = [],
  title_count: Int = 0,
}

fn World.new_title(edit self, kind: TitleKind) -> Text {
  @title_count += 1
  match kind {
    :untitled => ""
    :shared => " Tango"
    :own => " Cut {@title_count}"
  }
}

fn World.name(self, at: Size) -> Text { name_of(@listing, @tracks[at].audio) }

fn World.saved_file(self, at: Size) -> show.File? { @saved.tracks[try @tracks[at].seen - 1].file }

fn World.saved_title(self, at: Size) -> Text? { @saved.tracks[try @tracks[at].seen - 1].title }

fn notes_name(track_name: Str) -> Text { "{track_name.trim_suffix(".mp3")}.txt" }

// What a name has before its title, such as "4b" or "05~".
fn label_in(name: Str) -> Str { name[..name.find_in(ascii_set(" .")) else name.size] }

fn is_same_label(a: Str, b: Str) -> Bool {
  a.trim_chars("~").pad_start(3, '0') == b.trim_chars("~").pad_start(3, '0')
}

fn World.make(edit self, change: Change) {
  match change {
    :renumber(at, typed, spelling) if at < @tracks.size => {
      if @is_old_number(at, typed.text()) { return }
      title: Text = if spelling.has_title { @tracks[at].title } else { "" }
      if @try_rename(at, typed.text(), title, spelling.extension) { @tracks[at].typed = typed }
    }
    :retitle(at, kind) if at < @tracks.size => {
      name = @name(at)
      if name[0].is_digit() { _ = @try_rename(at, label_in(name), @new_title(kind)) }
    }
    :drop_number(at) if at < @tracks.size and @tracks[at].title.starts_with(" Cut") => {
      if @try_rename(at, "", @tracks[at].title) { @tracks[at].typed = none }
    }
    :edit_track(at) | :replace(at) if at < @tracks.size => {
      name = @name(at)
      if not @can_be_told_by(at, name, @tracks[at].title) { return }
      if change is :replace(_) { @listing.write(name) } else { @listing.change(name) }
      (@tracks[at].audio, @tracks[at].is_rewritten) = (@listing.files[name].inode, true)
    }
    :edit_notes(at, is_saved_anew) if at < @tracks.size => {
      name = name_of(@listing, @tracks[at].notes else return)
      if is_saved_anew { @listing.write(name) } else { @listing.change(name) }
      @tracks[at].notes = @listing.files[name].inode
    }
    :drop_in(typed, has_title) => {
      title = @new_title(if has_title or typed is none { :own } else { :untitled })
      name = "{typed.map(label => label.text()) else ""}{title}.mp3".trim()

      // With a name that the show knows, it would be a new cut of that track.
      if @listing.files.has(name) or @saved.tracks.any(track => track.file.is_known_as(name)) {
        return
      }

      @listing.write(name)
      @tracks.push(ModelTrack { audio: @listing.write_count, title, typed })
    }
    :delete(at) if at < @tracks.size => {
      @listing.remove(@name(at))
      @tracks.remove(at)
    }
    else => {}
  }
}

// A track with new contents needs its extension, and its name or a title of its own. Or else it's a
// new file.
fn World.can_be_told_by(self, at: Size, name: Str, title: Str) -> Bool {
  file = @saved_file(at) else return true
  has_own_title = name.contains(" Cut") and title == @saved_title(at)
  name.ends_with(".mp3") and (file.is_known_as(name) or has_own_title)
}

// A number that an unfinished renumbering was about to change isn't a request.
fn World.is_old_number(self, at: Size, label: Str) -> Bool {
  @saved_file(at) is some(file)
    and file.next is not none
    and is_same_label(label_in(file.name), label)
}

// Returns false if the name is in use, or if NOTES.md gives the rename another meaning.
fn World.try_rename(
  edit self,
  at: Size,
  label: Str,
  typed_title: Str,
  extension: Str = ".mp3",
) -> Bool {
  name = "{label}{typed_title}{extension}".trim()
  title: Text = if typed_title.is_empty() { @saved_title(at) else "" } else { typed_title }
  if @listing.files.has(name) { return false }
  if @tracks[at].is_rewritten and not @can_be_told_by(at, name, title) { return false }
  if extension.is_empty() and title != @saved_title(at) { return false }

  // It could be the new cut of a deleted track.
  if @saved_file(at) is none
      and (title == " Tango" or @saved.tracks.any(track => track.file.is_known_as(name))) {
    return false
  }

  @listing.rename(@name(at), name)
  @tracks[at].title = title
  true
}

fn World.write_notes(edit self, at: Size) {
  // Only a new cut's notes take the place of others.
  if at >= @tracks.size or (@tracks[at].notes is not none and not @tracks[at].is_rewritten) {
    return
  }

  name = notes_name(@name(at))
  if @listing.files.has(name) or @saved.files().any(file => file.is_known_as(name)) { return }

  // Nobody could tell whether a new "05.txt" is for "05" or for "05.mp3".
  if ["", ".mp3"].all(extension => @listing.files.has(name.replace(".txt", extension))) { return }
  @listing.write(name)
  @tracks[at].notes = @listing.write_count
}

// A track that she has given the very name of a deleted track's notes, title and all, gets them.
fn World.pick_up_notes(edit self) {
  for at in 0..@tracks.size {
    name = @name(at)
    notes = @listing.files.get(notes_name(name))?.inode else continue
    is_renamed = @saved_file(at) is some(file) and not file.is_known_as(name)
    is_free = not @tracks.any(track => track.notes == notes)
    has_title = name.contains("Cut") or name.contains("Tango")
    if is_renamed and is_free and @tracks[at].notes is none and has_title {
      @tracks[at].notes = notes
    }
  }
}

// Deals the tracks out number by number, as NOTES.md describes it, and doesn't sort by places.
fn World.end_pause(edit self) {
  new = @tracks
    .filter(track => track.seen is none)
    .sorted_by(track => name_of(@listing, track.audio))
  known = @tracks.filter(track => track.seen is not none)
  var order = List<ModelTrack>()
  for number in 0..=max(@saved.tracks.size, 6) {
    asking = (new + known).filter(track => asks_for(track, number, :plain))
    order += asking.filter(track => track.seen is none)
    order += asking.filter(track => track.seen is some(seen) and seen > number)
    order += known.filter(
      track => track.seen == number and (track.typed is none or asks_for(track, number, :plain))
    )
    order += asking.filter(track => track.seen is some(seen) and seen < number)
    for suffix in [Suffix.a, :b] {
      order += (new + known).filter(track => asks_for(track, number, suffix))
    }
  }

  order += new.filter(track => track.typed is none)
  @tracks.clear()
  for index, track in order {
    @tracks.push(ModelTrack { ..track, seen: index + 1, typed: none, is_rewritten: false })
  }
}

fn asks_for(track: ModelTrack, number: Int, suffix: Suffix) -> Bool {
  track.typed is some(typed) and typed.number == number and typed.suffix == suffix
}

fn World.expect_settled(self) {
  expect @listing.files.count((name, _) => name.ends_with(".mp3")) == @tracks.size
  for index, track in @tracks {
    stem = "{(index + 1).zero_pad(2)}{track.title}"
    expect @listing.files.get("{stem}.mp3")?.inode == track.audio
    expect @listing.files.get("{stem}.txt")?.inode == track.notes
  }
}

fn play(start: [(TitleKind, Bool)], pauses: [Pause]) {
  var world = World {}
  for index, (kind, has_notes) in start {
    title = world.new_title(kind)
    world.listing.write("0{index + 1}{title}.mp3")
    world.tracks.push(ModelTrack { audio: world.listing.write_count, title, seen: index + 1 })
    if has_notes { world.write_notes(index) }
  }

  run(edit world.saved, edit world.listing, none)
  for pause in pauses {
    for change in pause.changes.first_items(6) { world.make(change) }
    if pause.new_notes is some(at) { world.write_notes(at) }
    world.pick_up_notes()
    world.end_pause()

    for crash in pause.crashes.first_items(2) { run(edit world.saved, edit world.listing, crash) }
    if pause.is_finished or pause.crashes.is_empty() {
      run(edit world.saved, edit world.listing, none)
      world.expect_settled()
    }
  }

  run(edit world.saved, edit world.listing, none)
  world.expect_settled()
}

test "several changes in a pause give the order that she meant, and notes stay with their tracks" (
  start: [(TitleKind, Bool); 5],
  pauses: List<Pause>,
) {
  play(start, pauses.first_items(6))
}

// Drawn lists are mostly short, and some mistakes need several changes to meet on one number.
test "in busy pauses, the order is the one that she meant and notes stay with their tracks" (
  seed: Int,
) {
  var rng = random.new(seed)
  for _ in 0..10 {
    start = List.filled_by(5, _ => (TitleKind.all[rng.below(3)], rng.below(2) == 0))
    play(start, List.filled_by(4, _ => busy_pause(edit rng)))
  }
}

fn busy_pause(edit rng: random.Rng) -> Pause {
  Pause {
    changes: List.filled_by(2 + rng.below(5), _ => any_change(edit rng)),
    new_notes: rng.below(7),
    crashes: List.filled_by(rng.below(3), _ => {
      Crash { is_in_second_step: rng.below(2) == 0, renames_made: u16(rng.below(1 << 16)) }
    }),
    is_finished: rng.below(2) == 0,
  }
}

fn any_change(edit rng: random.Rng) -> Change {
  (at, is_heads) = (rng.below(6), rng.below(2) == 0)
  suffix = if rng.below(2) == 0 { Suffix.plain } else { Suffix.all[rng.below(3)] }
  typed = Typed { number: rng.below(7), suffix, is_padded: rng.below(2) == 0 }
  match rng.below(12) {
    0 | 1 => :retitle(at, TitleKind.all[rng.below(3)])
    2 => :drop_number(at)
    3 => :edit_track(at)
    4 => :replace(at)
    5 => :edit_notes(at, is_heads)
    6 => :drop_in(if rng.below(3) == 0 { none } else { typed }, is_heads)
    7 => :delete(at)
    else => :renumber(at, typed, if is_heads { :in_full } else { Spelling.all[rng.below(4)] })
  }
}
