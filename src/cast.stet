// Who dances in a track and what they wear, as its notes say, and who has to change in a hurry.
import unicode
import ./costumes { Outfit }
import ./entries { Name, is_named }
import ./markup
import ./undecided

pub data Cast {
  dancers: List<Name> = [],
  lines: List<Text> = [],  // the list of dancers as it's written, to be read against a roster
  is_everyone: Bool = false,
  has_undecided_dancer: Bool = false,
  outfit: Outfit = Outfit {},
}

// Whether the only entry among the dancers is "none".
pub fn Cast.is_nobody(self) -> Bool {
  not @is_everyone and @dancers is [only] and only.key == "none"
}

// Whether it says who dances, even if that's nobody.
pub fn Cast.has_known_dancers(self) -> Bool {
  (@is_everyone or not @dancers.is_empty()) and not @has_undecided_dancer
}

// How far a list of dancers has got. Where it's unclear whether the list goes on, it does, since a
// needless flag does less harm than a missing one.
type ListState =
  | closed
  | awaiting_names  // It has no names yet, or its last line ended in a separator.
  | plain           // It's below its heading, without bullets, and goes on until a blank line.
  | plain_with_gap  // After that, it goes on with any short line, as it may be double-spaced.
  | bulleted        // It has bullets or numbers, and goes on until a blank line.
  | likely_over     // It only goes on with a bullet, or a line that looks like names.

// Adds what these notes say. They can have anything else in them too. `is_on_roster` says whether a
// line has only the roster's names.
pub fn Cast.add_notes(edit self, notes: Str, is_on_roster: fn(Str) -> Bool) {
  var state = ListState.closed, list_heading = "", costume_above = ""
  for line in notes.replace("\r\n", "\n").split_in(ascii_set("\r\n")) {
    text = markup.without_remarks(line)
    (heading, value) = markup.cut_heading(text)
    word = markup.without_bullet(heading).lower_ascii()
    is_costume = word is "costume" | "costumes"
    if is_costume { @outfit.add_line(line, is_plural: word == "costumes") }

    is_item = continues_list(state, list_heading, text, is_on_roster)

    // "2027 Dancers" may be a group, and not a heading with a list's number.
    may_be_group =
      is_item and value is none and markup.has_open_number(markup.without_plus_or_marks(text))
    new_list: Str? = if word is "dancer" | "dancers" and not (may_be_group and is_on_roster(text)) {
      value else ""
    } else if is_item and not is_costume {
      none
    } else {
      list_within(text)
    }

    starts_afresh = new_list is not none or (is_costume and value is not none)
    if not starts_afresh and costume_above != "" and costumes.goes_on(costume_above, line) {
      @outfit.is_unsure = true
    }

    costume_above = if is_costume { line } else { "" }

    if new_list.map(list => markup.without_marks(list)) is some(list) {
      @add_dancers(list)
      list_heading = line
      state = if list.is_empty() or entries.ends_in_separator(list) {
        :awaiting_names
      } else {
        :likely_over
      }
    } else if is_costume {
      if markup.indent(line) <= markup.indent(list_heading) { state = :closed }
    } else if markup.without_marks(text).is_empty() {
      if state is :plain { state = :plain_with_gap }
      if state is :bulleted { state = :likely_over }
    } else if is_item {
      @add_dancers(text)
      if entries.ends_in_separator(text) {
        state = :awaiting_names
      } else if state is :awaiting_names {
        state = if markup.has_bullet(text) { :bulleted } else { :plain }
      }
    } else {
      state = :closed
    }
  }
}

// Returns what follows a heading that isn't first on its line, as in "Tango. Dancers: Ava" or "Lead
// dancer: Ava". "Notes for dancers:" is no such heading.
fn list_within(line: Str) -> Str? {
  var rest = line
  while markup.cut_heading(rest) is (heading, some(value)) {
    key = entries.spelling(heading)
    words = unicode.words(key)
    if words is [.., "dancer" | "dancers"] and words is not [.., "for" | "of" | "to", _] {
      return value
    }

    rest = value
  }

  none
}

fn continues_list(
  state: ListState,
  list_heading: Str,
  line: Str,
  is_on_roster: fn(Str) -> Bool,
) -> Bool {
  if state is :closed { return false }

  // "- Ava: solo" is an item of the list, unless the heading is an item on the same level. So is
  // "Front: Ava" or "Ava - enters at 1:30", if it's indented.
  if line.has(':') and markup.indent(line) > markup.indent(list_heading) { return true }
  if markup.cut_heading(line).1 is not none {
    return markup.has_bullet(line) and not markup.has_bullet(list_heading)
  }

  if markup.has_bullet(line) or state is not :plain_with_gap | :likely_over { return true }
  max_words = if state is :plain_with_gap { 2 } else { 1 }
  not line.starts_with("#") and (looks_like_names(line, max_words) or is_on_roster(line))
}

// A name of more than `max_words` needs its capitals, as "Mary Jo" has and "Enter left" hasn't.
fn looks_like_names(line: Str, max_words: Size) -> Bool {
  entries.split_plainly(line).all(entry => {
    words = unicode.words(entry)
    words.size <= max_words or words.all(word => not unicode.is_lower(word.char_list()[0]))
  })
}

fn Cast.add_dancers(edit self, list: Str) {
  @lines.push(list)
  for dancer in entries.plain_names(list) {
    if undecided.is_placeholder(dancer.text) { @has_undecided_dancer = true }
    if entries.means_everyone(dancer.key) {
      @is_everyone = true
    } else {
      entries.add_new(edit @dancers, dancer)
    }
  }
}

// The dancers who have to change between two tracks that play one after the other.
pub data QuickChange { dancers: List<Name>, is_everyone: Bool }

spec fn dances(cast: Cast, key: Text) -> Bool {
  cast.is_everyone
    or (is_named(cast.dancers, key) and not (cast.dancers.size == 1 and key == "none"))
}

pub spec fn may_have_to_change(first: Cast, second: Cast, key: Text) -> Bool {
  dances(first, key)
    and dances(second, key)
    and not costumes.keeps_costume(first.outfit, second.outfit)
}

pub fn quick_change(first: Cast, second: Cast) -> QuickChange? {
  // Exactly those dancers are flagged, each as one of the two tracks spells the name.
  claim every key: Text {
    is_flagged = result is some(change) and (change.is_everyone or is_named(change.dancers, key))
    is_flagged == may_have_to_change(first, second, key)
  }

  claim if result is some(change) {
    every dancer in change.dancers { first.dancers.has(dancer) or second.dancers.has(dancer) }
  }

  if first.is_nobody() or second.is_nobody() { return none }
  if costumes.has_same_costume(first.outfit, second.outfit) { return none }
  if first.is_everyone and second.is_everyone {
    return QuickChange { dancers: [], is_everyone: true }
  }

  dancers = if second.is_everyone {
    copy first.dancers
  } else {
    second.dancers.filter(dancer => {
      first.is_everyone or first.dancers.any(other => other.key == dancer.key)
    })
  }

  if dancers.is_empty() { none } else { QuickChange { dancers, is_everyone: false } }
}
