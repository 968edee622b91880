// Turns the bytes of notes or a roster into text.

// Notepad may have saved the file as UTF-16, or in an older encoding.
pub fn decode(bytes: [u8]) -> Text {
  if bytes is [0xff, 0xfe, ..] | [0xfe, 0xff, ..] {
    units = bytes[2..].chunks(2)
      .filter_map(pair => if bytes[0] == 0xff { pair.le16(0) } else { pair.be16(0) })
    return Text.from_utf16(units)
  }

  lines = (bytes.strip_prefix("\u{feff}") else bytes).split('\n')
  lines.map(line => line.utf8().map(text => "{text}") else from_windows_1252(line)).join("\n")
}

// It's Latin-1, but for the bytes from 0x80 to 0x9f.
fn from_windows_1252(bytes: [u8]) -> Text {
  extras = "€\u{81}‚ƒ„…†‡ˆ‰Š‹Œ\u{8d}Ž\u{8f}\u{90}‘’“”•–—˜™š›œ\u{9d}žŸ".char_list()
  Text.from_chars(bytes.map(byte => if byte is 0x80..=0x9f {
    extras[byte - 0x80]
  } else {
    Char(byte)
  }))
}
