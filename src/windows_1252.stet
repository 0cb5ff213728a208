// Windows-1252 is Latin-1, apart from the 32 bytes that Latin-1 keeps for control characters.

// These begin at byte 0x80. Five bytes have no character of their own, and stay as in Latin-1.
const replacements: [Char; 32] = [
  '€', '\u{81}', '‚', 'ƒ', '„', '…', '†', '‡',
  'ˆ', '‰', 'Š', '‹', 'Œ', '\u{8d}', 'Ž', '\u{8f}',
  '\u{90}', '‘', '’', '“', '”', '•', '–', '—',
  '˜', '™', 'š', '›', 'œ', '\u{9d}', 'ž', 'Ÿ',
]

pub fn decode(bytes: [u8]) -> Text {
  var text = ""
  for byte in bytes {
    text.push_char(if byte is 0x80..=0x9f { replacements[byte - 0x80] } else { Char(byte) })
  }

  text
}

expect decode([0x7f, 0x80, 0x81, 0x85, 0x8a, 0x97, 0x9f, 0xa0, 0xff]) == "\u{7f}€\u{81}…Š—Ÿ\u{a0}ÿ"
