// Why a chord reads back from its name.

part of chords

// No quality has these bytes, which mean something in a row. Those after the X are in ×, in a byte
// order mark and in Unicode spaces.
spec fn is_plain_byte(c: u8) -> Bool {
  c > ' ' and c is not '|' | '.' | '^' | 'x' | 'X' | 0x97 | 0xef | 0x80 | 0x81 | 0x9a | 0xa0
}

// A slash is only ever that of 6/9, so it can't be taken for a bass note's.
spec fn is_plain(quality: [u8]) -> Bool {
  every i, c in quality {
    is_plain_byte(c) and if c == '/' { quality.get(i + 1) == '9' }
  }
}

// A chord's name can't be taken for any other word of a row, or for more than one.
pub proof fn chord_is_one_word(chord: Chord) {
  require chord.is_writable()

  spec word = chord.text()
  claim word.first() is some(first) and first is not '/' | '%' | 'N' | ':'
  claim word.last() is some(last) and last is not '/' | ','
  claim every c in word { c == '^' or is_plain_byte(c) }
}
