test "a dancer is the same whichever way the notes were saved" {
  text = "Dancers: Zoë\r\n"
  var little_endian: List<u8> = [0xff, 0xfe], big_endian: List<u8> = [0xfe, 0xff]
  for unit in text.to_utf16() {
    little_endian.put_le16(unit)
    big_endian.put_be16(unit)
  }

  latin1 = concat(["Dancers: Zo", [0xeb], "\r\n"])
  for saved in [concat([text]), concat(["\u{feff}", text]), little_endian, big_endian, latin1] {
    expect decode(saved) == text
  }
}

expect decode([0x7f, 0x80, 0x8a, 0x92, 0x95, 0x9e, 0x9f, 0xa0, 0xff]) == "\u{7f}€Š’•žŸ\u{a0}ÿ"
