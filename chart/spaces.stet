// Turns each Unicode space (category Zs) into a plain one, so that no other code has to know them.
// It works on bytes, since that's done before a line is known to be UTF-8.

// The size of the space, other than a plain one, whose UTF-8 ends with these bytes.
table odd_space_size(first: u8?, second: u8?, last: u8) -> Size? {
  _          | some(0xc2) | 0xa0                => 2  // U+00A0
  some(0xe1) | some(0x9a) | 0x80                => 3  // U+1680
  some(0xe2) | some(0x80) | 0x80..=0x8a or 0xaf => 3  // U+2000 to U+200A, and U+202F
  some(0xe2) | some(0x81) | 0x9f                => 3  // U+205F
  some(0xe3) | some(0x80) | 0x80                => 3  // U+3000
  _          | _          | _                   => none
}

pub spec fn has_plain_spaces(text: [u8]) -> Bool {
  every i, c in text { odd_space_size(text.get(i - 2), text.get(i - 1), c) is none }
}

pub fn with_plain_spaces(text: [u8]) -> List<u8> {
  claim has_plain_spaces(result) and every c in result { c == ' ' or text.has(c) }
  claim if has_plain_spaces(text) { result == text }

  var plain = List<u8>()
  for c in text {
    if odd_space_size(plain.get(plain.size - 2), plain.last(), c) is some(size) {
      plain.truncate(plain.size + 1 - size)
      plain.push(' ')
    } else {
      plain.push(c)
    }
  }

  plain
}
