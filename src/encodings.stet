// Reads a file's bytes as text: UTF-16 if it's marked so, or else UTF-8, or else Windows-1252.
//
// `charset.decode_text_file` won't do here. It changes line ends, and refuses some files that are
// valid UTF-8 or Windows-1252, such as one with a NUL in a note.
import charset

pub table Damage  | message: Str {
  bad_utf16       | "it starts as UTF-16, but isn't valid UTF-16 text"
  unassigned_byte | "it isn't UTF-8, UTF-16 or Windows-1252 text"
}

spec fn has_utf16_mark(bytes: [u8]) -> Bool {
  bytes.size >= 2
    and ((bytes[0] == 0xff and bytes[1] == 0xfe) or (bytes[0] == 0xfe and bytes[1] == 0xff))
}

// After the mark come all the code units of `text`, in the mark's byte order, and nothing else.
spec fn is_utf16_of(bytes: [u8], text: Str) -> Bool {
  units = utf16_of_utf8(text)
  bytes.size == 2 + 2 * units.size and every at, unit in units {
    (first, second) = (Int(bytes[2 + 2 * at]), Int(bytes[3 + 2 * at]))
    unit == if bytes[0] == 0xff { first + 256 * second } else { 256 * first + second }
  }
}

// Each byte is one character. Those from 0x80 to 0x9f are signs and letters beyond Latin-1, but for
// five that stand for nothing.
spec fn is_windows_1252_of(bytes: [u8], text: Str) -> Bool {
  chars = utf8_chars(text)
  chars.size == bytes.size and every at, byte in bytes {
    byte is not 0x81 | 0x8d | 0x8f | 0x90 | 0x9d
      and if 0x80 <= byte <= 0x9f { chars[at] > 0xff } else { chars[at] == byte }
  }
}

// `text` is the whole of what a file with these bytes says.
pub spec fn is_text_of(bytes: [u8], text: Str) -> Bool {
  if has_utf16_mark(bytes) {
    is_utf16_of(bytes, text)
  } else if is_utf8(bytes) {
    text.bytes == bytes
  } else {
    is_windows_1252_of(bytes, text)
  }
}

pub spec fn is_damaged(bytes: [u8]) -> Bool {
  every text: Text { not is_text_of(bytes, text) }
}

fn decode_utf16(bytes: [u8]) -> Text? {
  proved require has_utf16_mark(bytes)
  claim if result is some(text) { is_utf16_of(bytes, text) }
  claim every text: Text {
    if is_utf16_of(bytes, text) { result == text }
  }

  if bytes.size % 2 != 0 { return none }
  is_little_endian = bytes[0] == 0xff
  units = List.filled_by(bytes.size / 2 - 1, at => {
    unit = if is_little_endian { bytes.le16(2 + 2 * at) } else { bytes.be16(2 + 2 * at) }
    unit else panic("it's within the file")
  })

  prove every text: Text {
    if is_utf16_of(bytes, text) {
      utf16_of_utf8(text) == units and utf8_of_utf16(units) == text
    }
  } by {
    utf16_round_trip(text)
  }

  // Half of a surrogate pair is decoded as U+FFFD, so it doesn't come back as it was.
  text = Text.from_utf16(units)
  if text.to_utf16() == units { text } else { none }
}

pub fn decode(bytes: [u8]) -> Text {
  claim if succeeds { is_text_of(bytes, result) } else { is_damaged(bytes) }

  if bytes.be16(0) is some(0xfffe | 0xfeff) {
    return decode_utf16(bytes) else fail Damage.bad_utf16
  }

  if bytes.utf8() is some(text) { return text }
  charset.table_for(:windows_1252).decode_strict(bytes) catch _ { fail Damage.unassigned_byte }
}
