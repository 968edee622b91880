// Who dances in a track and what they wear, as its notes say, and who has to change in a hurry.
import unicode

// Two spellings with the same `key` are the same dancer, or the same costume.
pub data Name { text: Text, key: Text }

pub data Cast { dancers: List<Name> = [], is_everyone: Bool = false, costumes: List<Name> = [] }

const words_for_everyone: List<Text> = [
  "all", "all dancers", "everybody", "everyone", "full cast", "full team", "whole team",
]

// Adds what these notes say. They can have anything else in them too.
pub fn Cast.add_notes(edit self, notes: Str) {
  var is_list_open = false
  for raw_line in notes.lines() {
    line = without_marks(raw_line)
    (heading, value) = line.cut(':')
    word = without_marks(heading).lower_ascii()
    if word is "dancer" | "dancers" {
      // The list goes on in the next lines if it hasn't begun yet, or if it ends in a comma.
      list = without_marks(value else "")
      is_list_open = list.is_empty() or list.ends_with(",")
      @add_dancers(list)
    } else if word is "costume" | "costumes" {
      is_list_open = false
      if name_of(value else "") is some(costume) { add_new(edit @costumes, costume) }
    } else if without_remarks(line).has(':') {
      is_list_open = false
    } else if line.is_empty() {
      if @is_everyone or not @dancers.is_empty() { is_list_open = false }
    } else if is_list_open {
      @add_dancers(line)
    }
  }
}

fn Cast.add_dancers(edit self, list: Str) {
  for text in without_remarks(list).replace(" and ", ",").split_in(ascii_set(",;&/")) {
    dancer = name_of(text) else continue

    // "Everyone but Ava" counts as everyone, since a needless flag does less harm than a missing
    // one.
    opening = dancer.key.cut_text(" but ").0.cut_text(" except ").0
    if words_for_everyone.has(opening) {
      @is_everyone = true
    } else {
      add_new(edit @dancers, dancer)
    }
  }
}

fn add_new(edit names: List<Name>, name: Name) {
  if not names.any(known => known.key == name.key) { names.push(name) }
}

fn name_of(written: Str) -> Name? {
  words = unicode.split_where(without_marks(written), char => char.is_space())
  text = words.filter(word => not word.is_empty()).join(" ")
  if text.is_empty() { none } else { Name { key: unicode.name_key(text), text } }
}

// Takes off spaces, a full stop, and the marks of a Markdown heading, list or bold type.
fn without_marks(text: Str) -> Str {
  unicode.trim_where(text, char => char.is_space() or char is '#' | '*' | '-' | '_' | '.' | '•')
}

// "Ava (solo)" is Ava. A bracket that's never closed hides no names.
fn without_remarks(text: Str) -> Text {
  var kept = ""
  for index, piece in text.split('(').list() {
    (_, after_remark) = piece.cut(')')
    if index == 0 { kept.add(piece) } else { kept.add(after_remark else ",{piece}") }
  }

  kept
}

// The dancers who have to change between two tracks that play one after the other.
pub data QuickChange { dancers: List<Name>, is_everyone: Bool }

spec fn is_named(dancers: [Name], key: Text) -> Bool {
  any dancer in dancers { dancer.key == key }
}

spec fn dances(cast: Cast, key: Text) -> Bool { cast.is_everyone or is_named(cast.dancers, key) }

// Unless the notes rule a change out, there may be one.
pub fn quick_change(first: Cast, second: Cast) -> QuickChange? {
  // A dancer is flagged exactly if they're in both tracks, unless those have one and the same
  // costume.
  claim every key: Text {
    is_flagged = result is some(change) and (change.is_everyone or is_named(change.dancers, key))
    keeps_costume = first.costumes.size == 1
      and second.costumes.size == 1
      and first.costumes[0].key == second.costumes[0].key
    is_flagged == (dances(first, key) and dances(second, key) and not keeps_costume)
  }

  if first.costumes is [worn] and second.costumes is [next] and worn.key == next.key { return none }
  if first.is_everyone and second.is_everyone {
    return QuickChange { dancers: [], is_everyone: true }
  }

  dancers = if second.is_everyone {
    copy first.dancers
  } else {
    second.dancers.filter(dancer => {
      first.is_everyone or first.dancers.any(other => other.key == dancer.key)
    })
  }

  if dancers.is_empty() { none } else { QuickChange { dancers, is_everyone: false } }
}
