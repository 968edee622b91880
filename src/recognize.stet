// Tells which of the files in the folder are ones that were there before, whatever they're called.
import ./names
import ./show { File }

type Clue =
  | contents_and_title
  | same_file
  | contents  // A copied folder has new inodes, and so does a USB stick each time it's plugged in.
  | next_name
  | name   // She edited the file, or saved a new cut over it.
  | title  // She did that and gave it another number too.

// The surest clue comes first. Hard links share a stamp, so `same_file` gets a second turn once the
// links that kept their names are out of the way.
const clues: List<Clue> = [
  :contents_and_title,
  :same_file,
  :contents,
  :next_name,
  :name,
  :same_file,
  :title,
]

// Returns, for each file that was found, its index in `known`, or none if it's new. A clue only
// counts if it fits exactly one file on each side.
pub fn pair(known: [File], found: [File], track_count: Size) -> List<Size?> {
  var pairs = List<Size?>(), is_paired = List.filled(known.size, false)
  pairs.grow_to(found.size, none)
  for clue in clues {
    known_by_key = index_by(known.size, index => {
      if is_paired[index] { none } else { known_key(clue, known[index], track_count) }
    })

    found_by_key = index_by(found.size, index => {
      if pairs[index] is none { found_key(clue, found[index], track_count) } else { none }
    })

    for key, candidates in found_by_key {
      if candidates is [index] and known_by_key.get(key) is some([known_index]) {
        pairs[index] = known_index
        is_paired[known_index] = true
      }
    }
  }

  pairs
}

// Groups the indexes below `count` by their keys, and leaves out those that have none.
pub fn index_by(count: Size, key_of: fn(Size) -> Text?) -> Map<Text, List<Size>> {
  var groups = Map<Text, List<Size>>()
  for index in 0..count {
    if key_of(index) is some(key) { groups.get_or_insert(key, []).push(index) }
  }

  groups
}

fn known_key(clue: Clue, file: File, track_count: Size) -> Text? {
  if clue is :next_name { file.next } else { found_key(clue, file, track_count) }
}

fn found_key(clue: Clue, file: File, track_count: Size) -> Text? {
  match clue {
    :contents_and_title => "{contents_key(file)} {try title_key(file, track_count)}"
    :same_file => "{contents_key(file)} {file.stamp.inode}"
    :contents => contents_key(file)
    :next_name | :name => file.name
    :title => title_key(file, track_count)
  }
}

fn contents_key(file: File) -> Text { "{file.stamp.size} {file.stamp.modified}" }

fn title_key(file: File, track_count: Size) -> Text? {
  names.title_key(names.parse(file.name, track_count).title)
}
