// Follows a list of dancers down the lines of some notes: where it starts, and how far it goes.
import unicode
import ./entries
import ./markup
import ./roster { Roster }

// What's before a line's colon, or else all of the line.
pub type Heading = dancers | costume | costumes | other

// A line of notes. `text` is without its remarks, and `value` is what follows its colon.
pub data Line { written: Str, text: Text, heading: Heading, value: Text? }

pub fn Line.new(written: Str) -> Line {
  text = markup.without_remarks(written)
  (start, value) = markup.cut_heading(text)
  heading: Heading = match markup.without_bullet(start).lower_ascii() {
    "dancer" | "dancers" => :dancers
    "costume" => :costume
    "costumes" => :costumes
    else => :other
  }

  Line { written, heading, value, text }
}

pub fn Line.is_costume(self) -> Bool { @heading is :costume | :costumes }

// What a line is to the list.
pub type Role =
  | start(names: Text)  // It starts a new list, whose first names may be on the same line.
  | item
  | costume
  | blank
  | other

// How far a list of dancers has got. Where it's unclear whether the list goes on, it does, since a
// needless flag does less harm than a missing one.
type State =
  | closed
  | awaiting_names  // It has no names yet, or its last line ended in a separator.
  | plain           // It's below its heading, without bullets, and goes on until a blank line.
  | plain_with_gap  // After that, it goes on with any short line, as it may be double-spaced.
  | bulleted        // It has bullets or numbers, and goes on until a blank line.
  | likely_over     // It only goes on with a bullet, or a line that looks like names.

pub type DancerList { state: State = :closed, first_line: Text = "" }

pub fn DancerList.new() -> DancerList { DancerList {} }

// Takes in the next line of the notes, and returns what it is.
pub fn DancerList.follow(edit self, line: Line, team: Roster?) -> Role {
  role = @role_of(line, team)
  @state = @state_after(line, role)
  if role is :start(_) { @first_line = line.written }
  role
}

fn DancerList.role_of(self, line: Line, team: Roster?) -> Role {
  may_be_item = @goes_on_with(line, team)
  if line.heading is :dancers {
    if may_be_item and is_numbered_group(line, team) { return :item }
    return :start(markup.without_marks(line.value else ""))
  }

  if (line.is_costume() or not may_be_item) and list_within(line.text) is some(names) {
    return :start(markup.without_marks(names))
  }

  if line.is_costume() { return :costume }
  if markup.without_marks(line.text).is_empty() { return :blank }
  if may_be_item { :item } else { :other }
}

fn DancerList.state_after(self, line: Line, role: Role) -> State {
  match role {
    :start(names) if names.is_empty() or entries.ends_in_separator(names) => :awaiting_names
    :start(_) => :likely_over
    :item if entries.ends_in_separator(line.text) => :awaiting_names
    :item if @state is :awaiting_names => if markup.has_bullet(line.text) {
      :bulleted
    } else {
      :plain
    }
    :costume if not @is_indented(line.written) => :closed
    :blank if @state is :plain => :plain_with_gap
    :blank if @state is :bulleted => :likely_over
    :item | :costume | :blank => @state
    :other => :closed
  }
}

fn DancerList.goes_on_with(self, line: Line, team: Roster?) -> Bool {
  if @state is :closed { return false }

  // "- Ava: solo" is an item of the list, unless the heading is an item on the same level. So is
  // "Front: Ava" or "Ava - enters at 1:30", if it's indented.
  text = line.text
  if text.has(':') and @is_indented(text) { return true }
  if line.value is not none {
    return markup.has_bullet(text) and not markup.has_bullet(@first_line)
  }

  if markup.has_bullet(text) or @state is not :plain_with_gap | :likely_over { return true }
  max_words = if @state is :plain_with_gap { 2 } else { 1 }
  not text.starts_with("#") and (looks_like_names(text, max_words) or is_on_roster(text, team))
}

fn DancerList.is_indented(self, line: Str) -> Bool {
  markup.indent(line) > markup.indent(@first_line)
}

// "2027 Dancers" may be a group, and not a heading with a list's number.
fn is_numbered_group(line: Line, team: Roster?) -> Bool {
  line.value is none
    and markup.has_open_number(markup.without_plus_or_marks(line.text))
    and is_on_roster(line.text, team)
}

fn is_on_roster(line: Str, team: Roster?) -> Bool { team is some(known) and known.has_all_of(line) }

// A name of more than `max_words` needs its capitals, as "Mary Jo" has and "Enter left" hasn't.
fn looks_like_names(line: Str, max_words: Size) -> Bool {
  entries.split_plainly(line).all(entry => {
    words = unicode.words(entry)
    words.size <= max_words or words.all(word => not unicode.is_lower(word.char_list()[0]))
  })
}

// Returns what follows a heading that isn't first on its line, as in "Tango. Dancers: Ava" or "Lead
// dancer: Ava". "Notes for dancers:" is no such heading.
fn list_within(line: Str) -> Str? {
  var rest = line
  while markup.cut_heading(rest) is (heading, some(value)) {
    key = entries.spelling(heading)
    words = unicode.words(key)
    if words is [.., "dancer" | "dancers"] and words is not [.., "for" | "of" | "to", _] {
      return value
    }

    rest = value
  }

  none
}
