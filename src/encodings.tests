import ./saving { Format, saved }

test "any text comes back from UTF-8 or UTF-16" (text: Text) {
  expect decode(saved(text, each(:utf8, :utf16_little, :utf16_big))) == text
}

test "line ends, NULs and characters of any size are kept" {
  text = "\u{feff}a\r\nb\r\r\n\u{0}é\u{fffd}😀"
  expect decode(saved(text, each(:utf8, :utf16_little, :utf16_big))) == text
}

test "each byte of Windows-1252 is its own character, unless it has none" {
  for number in 0..=255 {
    byte = u8(number)
    bytes: List<u8> = ['a', byte, 0xf1]
    if byte is 0x81 | 0x8d | 0x8f | 0x90 | 0x9d {
      expect decode(bytes) fails Damage.unassigned_byte
    } else {
      expect decode(bytes) == "a{saving.windows_char(byte)}ñ"
    }
  }
}

test "a file that's only partly UTF-8 is all read as Windows-1252" {
  expect decode([0xc3, 0xa9, 0xf1]) == "Ã©ñ"
  expect decode([0xef, 0xbb, 0xbf, 0xf1]) == "ï»¿ñ"
  expect decode([0xff]) == "ÿ"
}

test "UTF-16 with half of a code unit or of a surrogate pair is damaged" {
  whole = saved("a😀b", each(:utf16_little, :utf16_big))
  expect decode(whole[..each(3, 5, 6, 7, 9)]) fails Damage.bad_utf16
  expect decode(concat([whole[..4], whole[6..]])) fails Damage.bad_utf16
  expect decode(concat([whole[..6], whole[8..]])) fails Damage.bad_utf16
}
