// Reads a file's bytes as text: UTF-16 if it's marked so, or else UTF-8, or else Windows-1252.

pub table Damage  | message: Str {
  bad_utf16       | "it starts as UTF-16, but isn't valid UTF-16 text"
  unassigned_byte | "it isn't UTF-8, UTF-16 or Windows-1252 text"
}

spec fn has_utf16_mark(bytes: [u8]) -> Bool {
  bytes.size >= 2
    and ((bytes[0] == 0xff and bytes[1] == 0xfe) or (bytes[0] == 0xfe and bytes[1] == 0xff))
}

// After the mark come all the code units of `text`, in the mark's byte order, and nothing else.
spec fn is_utf16_of(bytes: [u8], text: Str) -> Bool {
  units = utf16_of_utf8(text)
  bytes.size == 2 + 2 * units.size and every at, unit in units {
    (first, second) = (Int(bytes[2 + 2 * at]), Int(bytes[3 + 2 * at]))
    unit == if bytes[0] == 0xff { first + 256 * second } else { 256 * first + second }
  }
}

// Each byte is one character. Those from 0x80 to 0x9f are signs and letters beyond Latin-1, but for
// five that stand for nothing.
spec fn is_windows_1252_of(bytes: [u8], text: Str) -> Bool {
  chars = utf8_chars(text)
  chars.size == bytes.size and every at, byte in bytes {
    byte is not 0x81 | 0x8d | 0x8f | 0x90 | 0x9d
      and if 0x80 <= byte <= 0x9f { chars[at] > 0xff } else { chars[at] == byte }
  }
}

// `text` is the whole of what a file with these bytes says.
pub spec fn is_text_of(bytes: [u8], text: Str) -> Bool {
  if has_utf16_mark(bytes) {
    is_utf16_of(bytes, text)
  } else if is_utf8(bytes) {
    text.bytes == bytes
  } else {
    is_windows_1252_of(bytes, text)
  }
}

pub spec fn is_damaged(bytes: [u8]) -> Bool {
  every text: Text { not is_text_of(bytes, text) }
}

fn decode_utf16(bytes: [u8]) -> Text {
  proved require has_utf16_mark(bytes)
  claim if succeeds { is_utf16_of(bytes, result) }
  claim every text: Text {
    if is_utf16_of(bytes, text) { succeeds and result == text }
  }

  if bytes.size % 2 != 0 { fail Damage.bad_utf16 }
  is_little_endian = bytes[0] == 0xff
  units = List.filled_by(bytes.size / 2 - 1, at => {
    unit = if is_little_endian { bytes.le16(2 + 2 * at) } else { bytes.be16(2 + 2 * at) }
    unit else panic("it's within the file")
  })

  prove every text: Text {
    if is_utf16_of(bytes, text) {
      utf16_of_utf8(text) == units and utf8_of_utf16(units) == text
    }
  } by {
    utf16_round_trip(text)
  }

  // Half of a surrogate pair is decoded as U+FFFD, so it doesn't come back as it was.
  text = Text.from_utf16(units)
  if text.to_utf16() != units { fail Damage.bad_utf16 }
  text
}

// Windows-1252 is the same as Latin-1, but for these bytes.
table windows_1252_char(byte: u8) -> Char? {
  0x80 => '\u{20ac}'  // €
  0x81 => none
  0x82 => '\u{201a}'  // ‚
  0x83 => '\u{192}'   // ƒ
  0x84 => '\u{201e}'  // „
  0x85 => '\u{2026}'  // …
  0x86 => '\u{2020}'  // †
  0x87 => '\u{2021}'  // ‡
  0x88 => '\u{2c6}'   // ˆ
  0x89 => '\u{2030}'  // ‰
  0x8a => '\u{160}'   // Š
  0x8b => '\u{2039}'  // ‹
  0x8c => '\u{152}'   // Œ
  0x8d => none
  0x8e => '\u{17d}'  // Ž
  0x8f => none
  0x90 => none
  0x91 => '\u{2018}'  // ‘
  0x92 => '\u{2019}'  // ’
  0x93 => '\u{201c}'  // “
  0x94 => '\u{201d}'  // ”
  0x95 => '\u{2022}'  // •
  0x96 => '\u{2013}'  // –
  0x97 => '\u{2014}'  // —
  0x98 => '\u{2dc}'   // ˜
  0x99 => '\u{2122}'  // ™
  0x9a => '\u{161}'   // š
  0x9b => '\u{203a}'  // ›
  0x9c => '\u{153}'   // œ
  0x9d => none
  0x9e => '\u{17e}'  // ž
  0x9f => '\u{178}'  // Ÿ
  else => Char(byte)
}

fn decode_windows_1252(bytes: [u8]) -> Text {
  claim if succeeds { is_windows_1252_of(bytes, result) }
  claim if fails {
    every text: Text { not is_windows_1252_of(bytes, text) }
  }

  Text.from_chars(bytes.map(byte => windows_1252_char(byte) else fail Damage.unassigned_byte))
}

pub fn decode(bytes: [u8]) -> Text {
  claim if succeeds { is_text_of(bytes, result) } else { is_damaged(bytes) }

  if bytes.be16(0) is some(0xfffe | 0xfeff) { return decode_utf16(bytes) }
  if bytes.utf8() is some(text) { return text }
  decode_windows_1252(bytes)
}
