// Writes text as Windows programs save it, without any of the code that reads it.

pub type Format = utf8 | marked_utf8 | utf16_little | utf16_big | windows_1252

// The characters of the bytes 0x80 to 0x9f, with a question mark for each that has none.
const specials = "€?‚ƒ„…†‡ˆ‰Š‹Œ?Ž??‘’“”•–—˜™š›œ?žŸ"

pub fn windows_char(byte: u8) -> Char {
  if 0x80 <= byte < 0xa0 { specials.char_list()[byte - 0x80] } else { Char(byte) }
}

fn windows_byte(char: Char) -> u8 {
  if Int(char) <= 0xff { return u8(Int(char)) }
  u8(0x80 + (specials.char_list().find(char) else panic("Windows-1252 has this character")))
}

pub fn saved(text: Str, format: Format) -> List<u8> {
  marked = "\u{feff}{text}"
  match format {
    :utf8 => copy text.bytes
    :marked_utf8 => copy marked.bytes
    :utf16_little => marked.to_utf16().flat_map(unit => copy unit.le_bytes()[..])
    :utf16_big => marked.to_utf16().flat_map(unit => copy unit.be_bytes()[..])
    :windows_1252 => text.char_list().map(char => windows_byte(char))
  }
}
