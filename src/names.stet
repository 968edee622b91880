// How a file's name is read, and how a numbered one is written. "4b Tango.mp3" has the label 4b,
// the title " Tango" and the extension ".mp3".
import unicode

pub type Kind = track | notes

const track_extensions: List<Text> = [
  ".aac", ".aif", ".aiff", ".flac", ".m4a", ".mp3", ".mp4", ".oga", ".ogg", ".opus", ".wav", ".wma",
]

const notes_extensions: List<Text> = [".doc", ".docx", ".md", ".odt", ".pdf", ".rtf", ".txt"]

pub type TrackExtension = Text where track_extensions.has(it.lower_ascii())

const digits = ascii_set("0123456789")
const separators = ascii_set(" -_.)")

// The number at the start of a name. The suffix is empty, a letter as in 4b, or a fraction as in
// 4.5. Suffixes sort as text.
pub data Label { number: Int, suffix: Text = "" }

// What follows a label, up to the extension. It starts with its separator, so that renumbering
// keeps her way of writing names.
pub type Title = Text where not it.contains("/") and (it.is_empty() or separators.has(it[0]))

pub data Parts { label: Label?, title: Title }

// Returns the name without its extension.
pub fn stem(name: Str) -> Str { name[..name.find_last('.') else name.size] }

// Returns the extension with its dot, or nothing if there's none.
pub fn extension(name: Str) -> Str { name[stem(name).size..] }

// Returns the name with another stem.
pub fn with_stem(name: Str, new_stem: Str) -> Text {
  claim result.bytes == new_stem.bytes + extension(name).bytes
  claim if name.has('.') {
    result.has('.') and stem(result) == new_stem and extension(result) == extension(name)
  }

  "{new_stem}{extension(name)}"
}

// The name that `--save` gives the page. It may be notes of hers instead, so `kind_of` can't tell.
pub const page_name = "Running order.txt"

pub fn is_roster(name: Str) -> Bool { name.equals_no_case_ascii("roster.txt") }

// Returns none for a file that's no part of the show. That includes hidden files and the roster.
pub fn kind_of(name: Str) -> Kind? {
  if name.starts_with(".") or is_roster(name) { return none }
  ending = extension(name).lower_ascii()
  if track_extensions.has(ending) { return :track }
  if notes_extensions.has(ending) { :notes } else { none }
}

// Other notes travel with their track too, but aren't read.
pub fn is_plain_text(name: Str) -> Bool { extension(name).lower_ascii() is ".md" | ".txt" }

pub const min_width = 2

// How many digits the numbers of a show have. They all have as many, so that they sort as text.
pub fn width(track_count: Size) -> Size { max(min_width, "{track_count}".size) }

// Which digits at the start of a name are a number. Four are a year, as in "1999.mp3", unless the
// show is long enough to need them.
pub data Numbering { max_digits: Size }

const max_digits_below_year = 3

pub fn Numbering.new(track_count: Size) -> Numbering {
  Numbering { max_digits: max(max_digits_below_year, width(track_count)) }
}

pub fn Numbering.counts_years(self) -> Bool { @max_digits > max_digits_below_year }

pub fn parse(name: Str, numbering: Numbering) -> Parts {
  text = stem(name)
  split_label(text, numbering.max_digits) else Parts { label: none, title: " {text}" }
}

pub fn label_of(name: Str, numbering: Numbering) -> Label? { parse(name, numbering).label }

// Whether a name has a number as a track's would, though it may have no extension.
pub fn has_number(name: Str, numbering: Numbering) -> Bool {
  // The last dot of "01.09.2027 rehearsal" doesn't start one.
  ending = extension(name)
  has_extension = not ending.has(' ') and ending.bytes.any(byte => byte.is_letter())
  label_of(if has_extension { "{name}" } else { "{name}." }, numbering) is not none
}

// A quick test, which doesn't need the show's numbering.
pub fn may_have_number(name: Str) -> Bool { name.skip(0, digits) > 0 }

fn split_label(text: Str, max_digits: Size) -> Parts? {
  number_end = text.skip(0, digits)
  if number_end > max_digits { return none }
  number = try text[..number_end].to_int()
  suffix = leading_suffix(text[number_end..])
  title = text[text.skip(number_end + suffix.size, "~")..]

  // Neither "3rd Act" nor "01.09.2027 rehearsal" has a label.
  if title.get(0) is some(first) and not separators.has(first) { return none }
  if starts_with_fraction(title) { return none }
  Parts { label: Label { number, suffix: suffix.lower_ascii() }, title }
}

fn starts_with_fraction(text: Str) -> Bool { text.bytes is ['.', '0'..='9', ..] }

fn leading_suffix(text: Str) -> Str {
  if starts_with_fraction(text) { return text[..text.skip(1, digits)] }

  // An s makes a decade, as in "80s Medley".
  if text.get(0) is some(letter) and letter.is_letter() and letter.lower_ascii() != 's' {
    return text[..1]
  }

  ""
}

// Returns the stem of the track at that position, counting from 0.
pub fn numbered(position: Size, track_count: Size, title: Str) -> Text {
  "{(position + 1).zero_pad(width(track_count))}{title}"
}

// Returns a name for a file to wait under until its numbered name is free, such as "05~ Tango.mp3".
// If a crash leaves it there, it can still be seen and played, and sorts in the right place.
pub fn parked(numbered_name: Str, mark_count: Size) -> Text {
  number_end = numbered_name.skip(0, digits)
  "{numbered_name[..number_end]}{"~".repeat(mark_count)}{numbered_name[number_end..]}"
}

// Returns a name for notes that belong to no track. It has no number, so no track will need it.
pub fn set_aside(name: Str, attempt: Size) -> Text {
  if attempt == 0 { "unused {name}" } else { "unused ({attempt + 1}) {name}" }
}

// Undoes `set_aside`, and returns any other name as it is. Notes are set aside by their `key`, so
// they may have had spaces before their number.
pub fn before_set_aside(name: Str) -> Str {
  rest = name.strip_prefix("unused ") else return name
  attempt = rest.strip_prefix("(") else return unicode.trim(rest)
  end = attempt.skip(0, digits)
  if end > 0 and attempt[end..].strip_prefix(") ") is some(had) { unicode.trim(had) } else { name }
}

// Returns a title as a person would say it, without its separator.
pub fn bare_title(title: Str) -> Str { title[title.skip(0, separators)..] }

// Names with the same key count as one name, as they do on a USB stick.
pub fn key(name: Str) -> Text { unicode.name_key(name) }

pub data FileKey { stem: Text, extension: Text }

// The same for a file's name, whose stem and extension can then be compared separately.
pub fn file_key(name: Str) -> FileKey {
  FileKey { stem: key(stem(name)), extension: key(extension(name)) }
}

// Returns a key for comparing titles, or none if there's no title to compare.
pub fn title_key(title: Str) -> Text? {
  bare = bare_title(title)
  if bare.is_empty() { none } else { key(bare) }
}
