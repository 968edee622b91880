// What's worn in a track, as the lines of its notes that start with "Costume" say.
import unicode
import ./entries
import ./markup
import ./undecided

// Two spellings with the same `key` are the same costume. Unlike a name's, its punctuation counts.
pub data Costume { text: Text, key: Text }

pub data Outfit {
  costumes: List<Costume> = [],
  is_unsure: Bool = false,  // Part of it is undecided, or goes on to another line.
}

// Remarks count here, since "red (with hat)" isn't "red", and "Costume (Ava): red" isn't
// everyone's.
pub fn Outfit.add_line(edit self, line: Str, is_plural: Bool) {
  (heading, value) = markup.cut_heading(line)
  remark = heading[heading.find_in(markup.opening_brackets) else heading.size..]
  written = "{remark} {markup.without_marks(value else "")}"
  if undecided.has_placeholder(written) { @is_unsure = true }
  if is_plural {
    for text in entries.split_plainly(written) { @add(text) }
  } else if markup.plain_text(written) is some(text) {
    @add(text)
  }
}

fn Outfit.add(edit self, text: Str) {
  key = unicode.name_key(text)
  if not @costumes.any(known => known.key == key) { @costumes.push(Costume { text, key }) }
}

// Whether the costume on one line goes on to the next, by how that ends or the next begins.
pub fn goes_on(line: Str, next: Str) -> Bool {
  if next.is_blank() { return false }
  ending = line.trim().trim_chars(ascii_set("*_"))  // It may be in bold type.
  entries.ends_in_separator(ending)
    or (unicode.words(ending).last() is some(word)
      and word.lower_ascii() is "with" | "|" | "-" | "–" | "—")
    or markup.indent(next) > markup.indent(line)
    or (markup.has_bullet(next) and not markup.has_bullet(line))
}

// Whether the two have one and the same costume. Unless the notes rule a change out, there may be
// one.
pub spec fn keeps_costume(first: Outfit, second: Outfit) -> Bool {
  first.costumes.size == 1
    and second.costumes.size == 1
    and first.costumes[0].key == second.costumes[0].key
    and not first.is_unsure
    and not second.is_unsure
}

pub fn has_same_costume(first: Outfit, second: Outfit) -> Bool {
  is_sure = not (first.is_unsure or second.is_unsure)
  is_sure and first.costumes is [worn] and second.costumes is [next] and worn.key == next.key
}
