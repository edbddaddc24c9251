// A chart can have three kinds of white space, and each is handled in its own way.
//
// - Unicode's spaces (category Zs), such as the no-break space, are made plain before a line is
//   read, so no other code meets them.
// - Plain spaces, tabs and form feeds come between a row's tokens, and `trim` takes them off the
//   ends of a line or a name.
// - The vertical tab, U+0085, U+2028 and U+2029 are kept as they were typed. They don't part a
//   row's tokens, and `trim` leaves them. But they do part the words of a heading or a field, which
//   is why those are judged with `Char.is_space`, `unicode.trim` and `with_single_spaces`.
//
// A zero-width character isn't white space, though a name that has nothing else `is_blank`.

import unicode

// Returns a heading's or a field's words, with one plain space between them.
pub fn with_single_spaces(text: Str) -> Text { unicode.words(text).join(" ") }

// The size of the space, other than a plain one, whose UTF-8 ends with these bytes.
table odd_space_size(first: u8?, second: u8?, last: u8) -> Size? {
  _          | some(0xc2) | 0xa0                => 2  // U+00A0
  some(0xe1) | some(0x9a) | 0x80                => 3  // U+1680
  some(0xe2) | some(0x80) | 0x80..=0x8a or 0xaf => 3  // U+2000 to U+200A, and U+202F
  some(0xe2) | some(0x81) | 0x9f                => 3  // U+205F
  some(0xe3) | some(0x80) | 0x80                => 3  // U+3000
  _          | _          | _                   => none
}

pub spec fn has_plain_spaces(text: [u8]) -> Bool {
  every i, c in text { odd_space_size(text.get(i - 2), text.get(i - 1), c) is none }
}

// Turns each Unicode space into a plain one. It works on bytes, since that's done before a line is
// known to be UTF-8.
pub fn with_plain_spaces(text: [u8]) -> List<u8> {
  claim has_plain_spaces(result) and every c in result { c == ' ' or text.has(c) }
  claim if has_plain_spaces(text) { result == text }

  var plain = List<u8>()
  for c in text {
    if odd_space_size(plain.get(plain.size - 2), plain.last(), c) is some(size) {
      plain.truncate(plain.size + 1 - size)
      plain.push(' ')
    } else {
      plain.push(c)
    }
  }

  plain
}
