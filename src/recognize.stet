// Tells which of the files in the folder are ones that were there before, whatever they're called.
import system { FileTime }
import ./names { Numbering }
import ./show { File, Stamp }

// What a file that was found can have in common with a known one.
type Clue =
  | same_file_and_name
  | same_file_and_next_name
  | same_file
  | edit_in_place  // It has the inode and the name, and contents that no known file had.
  | contents_and_title
  | contents  // A copied folder has new inodes, and so does a USB stick each time it's plugged in.
  | next_name
  | name
  | title

// What the disk has done with its inodes since the show was saved.
type Inodes = kept | dealt_again | unknown

type When = always | if_inodes_kept | unless_dealt_again

// The order in which the clues are tried, with the surest first. Each round is named for the files
// that it finds.
//
// A copy can have the size, the time and the title of its original, so inodes count for more if
// they've been kept, and for less if that's unknown. Hard links share a stamp, so they get a last
// turn once those that kept their names are paired.
table Round               | clue: Clue               | when: When {
  untouched               | :same_file_and_name      | :always
  renumbered              | :same_file_and_next_name | :always
  renamed                 | :same_file               | :if_inodes_kept
  edited                  | :edit_in_place           | :if_inodes_kept
  copied_with_title       | :contents_and_title      | :always
  likely_renamed          | :same_file               | :unless_dealt_again
  copied                  | :contents                | :always
  renumbered_and_replaced | :next_name               | :always
  replaced                | :name                    | :always
  hard_linked             | :same_file               | :always
  replaced_and_moved      | :title                   | :always
}

fn Round.applies(self, inodes: Inodes) -> Bool {
  match @when {
    :always => true
    :if_inodes_kept => inodes is :kept
    :unless_dealt_again => inodes is not :dealt_again
  }
}

// What two files have in common if a clue fits them.
data Mark { size: Int = 0, modified: FileTime? = none, inode: Int = 0, text: Text = "" }

// The pairs so far, looked up from either side.
type Pairing { of_known: List<Size?>, of_found: List<Size?> }
  claim every index, at in @of_found {
    if at is some(k) { k < @of_known.size and @of_known[k] == index }
  }
  claim every at, index in @of_known {
    if index is some(i) { i < @of_found.size and @of_found[i] == at }
  }

// Whether `found[index]` is just as the watcher left `known[at]`, or as it planned to, and nothing
// else could pass for either.
pub spec fn is_untouched(known: [File], at: Int, found: [File], index: Int) -> Bool {
  0 <= at < known.size
    and 0 <= index < found.size
    and (every other, file in known { file.was_left_as(found[index]) == (other == at) })
    and (every other, file in found { known[at].was_left_as(file) == (other == index) })
}

// Whether those two have the same size and time of writing, and no other file has. If the original
// has been edited and is still there, `found[index]` is a copy.
pub spec fn is_only_renamed(known: [File], at: Int, found: [File], index: Int) -> Bool {
  0 <= at < known.size
    and 0 <= index < found.size
    and (every other, file in known { file.has_contents_of(found[index]) == (other == at) })
    and (every other, file in found { known[at].has_contents_of(file) == (other == index) })
    and every file in found { not is_edit(known, known[at], file) }
}

// Whether `found` has the inode and the name of `original`, and contents that no known file had.
spec fn is_edit(known: [File], original: File, found: File) -> Bool {
  fits(:edit_in_place, original, found) and every file in known { not file.has_contents_of(found) }
}

// Returns, for each file that was found, its index in `known`, or none if it's new. A clue only
// counts if it fits exactly one file on each side.
pub fn pair(known: [File], found: [File], numbering: Numbering) -> List<Size?> {
  claim result.size == found.size
  claim every at in result {
    if at is some(k) { k < known.size }
  }

  // No file is taken for two.
  claim every j in 0..result.size {
    every i in 0..j { result[i] is none or result[i] != result[j] }
  }

  // A file that she hasn't touched is recognized, whatever she has done to the others.
  claim every index in 0..found.size {
    every at in 0..known.size {
      if is_untouched(known, at, found, index) { result[index] == at }
    }
  }

  // So is one that she has renamed, whatever she has called it.
  claim every index in 0..found.size {
    every at in 0..known.size {
      if is_only_renamed(known, at, found, index) { result[index] == at }
    }
  }

  inodes = judge_inodes(known, found, file => contents_mark(file))
  var pairing = Pairing.new(known.size, found.size)
  for done, round in Round.all {
    // An untouched file is paired in one of the first two rounds, by the name that it has.
    invariant every index in 0..found.size {
      every at in 0..known.size {
        if is_untouched(known, at, found, index) {
          has_had_turn = done > Int(Round.renumbered)
            or (done > Int(Round.untouched) and known[at].name == found[index].name)
          pairing.of_found[index] == at or (not has_had_turn and pairing.are_free(at, index))
        }
      }
    }

    // One that was only renamed is paired by its contents at the latest.
    invariant every index in 0..found.size {
      every at in 0..known.size {
        if is_only_renamed(known, at, found, index) {
          pairing.of_found[index] == at
            or (done <= Int(Round.copied) and pairing.are_free(at, index))
        }
      }
    }

    if round.applies(inodes) { pairing.follow(round.clue, known, found, numbering) }
  }

  pairing.of_found
}

// Whether most of the files that are just as they were have the inodes that they had.
pub fn keeps_inodes(known: [File], found: [File]) -> Bool {
  judge_inodes(known, found, file => Mark { text: file.name }) is :kept
}

// Goes by most of the files that can be told by that mark alone, and that have their size and time.
fn judge_inodes(known: [File], found: [File], mark: fn(File) -> Mark?) -> Inodes {
  var pairing = Pairing.new(known.size, found.size), votes = 0
  pairing.match_marks(known.map(mark), found.map(mark))
  for index, file in found {
    at = pairing.of_found[index] else continue
    if not file.has_contents_of(known[at]) { continue }
    votes += if file.stamp.inode == known[at].stamp.inode { 1 } else { -1 }
  }

  if votes > 0 { :kept } else if votes < 0 { :dealt_again } else { :unknown }
}

fn Pairing.new(known_count: Size, found_count: Size) -> Pairing {
  Pairing {
    of_known: List.filled_by(known_count, _ => none),
    of_found: List.filled_by(found_count, _ => none),
  }
}

spec fn Pairing.are_free(self, at: Int, index: Int) -> Bool {
  @of_known.get(at) is some(none) and @of_found.get(index) is some(none)
}

// What a clue shows about two files. For the clues that aren't listed, nothing is claimed.
spec fn fits(clue: Clue, known: File, found: File) -> Bool {
  match clue {
    :same_file_and_name => known.stamp == found.stamp and known.name == found.name
    :same_file_and_next_name => known.stamp == found.stamp and known.next == found.name
    :contents_and_title | :same_file | :contents => known.has_contents_of(found)
    :edit_in_place => known.stamp.inode == found.stamp.inode and known.name == found.name
    else => true
  }
}

fn Pairing.follow(edit self, clue: Clue, known: [File], found: [File], numbering: Numbering) {
  proved require @of_known.size == known.size and @of_found.size == found.size
  claim @of_known.size == known.size and @of_found.size == found.size
  claim every index, at in old @of_found { at is none or @of_found[index] == at }
  claim every index, at in @of_found {
    if at is some(k) {
      (old @of_found)[index] == k
        or (fits(clue, known[k], found[index])
          and (clue is not :edit_in_place or is_edit(known, known[k], found[index])))
    }
  }

  claim every index in 0..found.size {
    every at in 0..known.size {
      if clue is :same_file_and_name | :same_file_and_next_name | :contents
          and (old @of_found)[index] is none
          and (old @of_known)[at] is none
          and (every other, file in known { fits(clue, file, found[index]) == (other == at) })
          and (every other, file in found { fits(clue, known[at], file) == (other == index) }) {
        @of_found[index] == at
      }
    }
  }

  known_marks = marks(clue, known, @of_known, true, numbering)
  var found_marks = marks(clue, found, @of_found, false, numbering)
  if clue is :edit_in_place { unmark_known_contents(edit found_marks, found, known) }
  @match_marks(known_marks, found_marks)
}

// A file with another's contents wasn't edited, since a stick may give it the inode that went with
// its new name.
fn unmark_known_contents(edit found_marks: List<Mark?>, found: [File], known: [File]) {
  proved require found_marks.size == found.size
  claim found_marks.size == found.size
  claim every index, mark in found_marks {
    mark is none
      or (mark == (old found_marks)[index]
        and every file in known { not file.has_contents_of(found[index]) })
  }

  contents = Set.of(known.map(file => (file.stamp.size, file.stamp.modified)))
  for index, file in found {
    if contents.has((file.stamp.size, file.stamp.modified)) { found_marks[index] = none }
  }
}

// Pairs the files whose mark appears once on each side.
fn Pairing.match_marks(edit self, known: [Mark?], found: [Mark?]) {
  proved require @of_known.size == known.size and @of_found.size == found.size
  claim @of_known.size == known.size and @of_found.size == found.size
  claim every index, at in old @of_found { at is none or @of_found[index] == at }
  claim every index, at in @of_found {
    if at is some(k) {
      (old @of_found)[index] == k or (found[index] is not none and known[k] == found[index])
    }
  }

  claim every index in 0..found.size {
    every at in 0..known.size {
      if found[index] is some(mark)
          and is_only(found, index, mark)
          and is_only(known, at, mark)
          and (old @of_found)[index] is none
          and (old @of_known)[at] is none {
        @of_found[index] == at
      }
    }
  }

  (known_indexes, found_indexes) = (only_indexes(known), only_indexes(found))
  for index, found_mark in found {
    mark = found_mark else continue
    if found_indexes.get(mark) is some(some(_)) and known_indexes.get(mark) is some(some(at)) {
      if @of_found[index] is none and @of_known[at] is none {
        @of_found[index] = at
        @of_known[at] = index
      }
    }
  }
}

spec fn is_only(marks: [Mark?], index: Int, mark: Mark) -> Bool {
  0 <= index < marks.size
    and every other, each_mark in marks { (each_mark == mark) == (other == index) }
}

// Returns each mark's index, or none for a mark that's there several times.
fn only_indexes(marks: [Mark?]) -> Map<Mark, Size?> {
  claim every mark, index in result {
    if index is some(i) { i < marks.size and marks[i] == mark }
  }

  claim every index, found in marks {
    if found is some(mark) and is_only(marks, index, mark) {
      result.get(mark) is some(some(i)) and i == index
    }
  }

  var indexes = Map<Mark, Size?>()
  for index, found in marks {
    invariant every m, i in indexes {
      (any j in 0..index { marks[j] == m }) and if i is some(j) { j < marks.size and marks[j] == m }
    }

    mark = found else continue
    indexes[mark] = if indexes.has(mark) { none } else { index }
  }

  indexes
}

// Files that have been paired get no mark.
fn marks(
  clue: Clue,
  files: [File],
  pairs: [Size?],
  is_known: Bool,
  numbering: Numbering,
) -> List<Mark?> {
  proved require pairs.size == files.size
  claim result.size == files.size
  claim every index, mark in result {
    mark
      == if pairs[index] is none { mark_of(clue, files[index], is_known, numbering) } else { none }
  }

  var all = List<Mark?>()
  for index, file in files {
    all.push(if pairs[index] is none { mark_of(clue, file, is_known, numbering) } else { none })
  }

  all
}

fn mark_of(clue: Clue, file: File, is_known: Bool, numbering: Numbering) -> Mark? {
  Stamp { inode, size, modified } = file.stamp
  name: Text = if is_known and clue is :same_file_and_next_name | :next_name {
    try file.next
  } else {
    file.name
  }

  match clue {
    :same_file_and_name | :same_file_and_next_name => Mark { size, modified, inode, text: name }
    :contents_and_title => Mark { size, modified, text: try names.title_key(file.title(numbering)) }
    :same_file => Mark { size, modified, inode }
    :edit_in_place => Mark { inode, text: name }
    :contents => contents_mark(file)
    :next_name | :name => Mark { text: name }
    :title => Mark { text: try names.title_key(file.title(numbering)) }
  }
}

fn contents_mark(file: File) -> Mark {
  Mark { size: file.stamp.size, modified: file.stamp.modified }
}
