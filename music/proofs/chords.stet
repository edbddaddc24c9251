// Why a chord reads back from its name.

part of chords

// No quality has these bytes, which mean something in a row. The last two are in × and in a byte
// order mark.
spec fn is_plain_byte(c: u8) -> Bool {
  c > ' ' and c is not '|' | '.' | '^' | 'x' | 'X' | 0x97 | 0xef
}

// A slash is only ever that of 6/9, so it can't be taken for a bass note's.
spec fn is_plain(quality: [u8]) -> Bool {
  every i, c in quality {
    is_plain_byte(c) and if c == '/' { quality.get(i + 1) == '9' }
  }
}
