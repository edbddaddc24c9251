// Facts about words and lines that the proofs of both the writer and the reader use.

part of layout

pub spec fn is_word(text: [u8]) -> Bool {
  not text.is_empty() and has_row_bytes(text) and not text.has(' ')
}

pub proof fn word_is_one(word: [u8]) {
  require is_word(word)
  claim words_of(word) == [word]
}

pub proof fn space_parts_words(left: [u8], right: [u8]) {
  claim words_of(left + " " + right) == words_of(left) + words_of(right)
}

pub proof fn spaces_add_no_word(text: [u8], spaces: [u8]) {
  require every c in spaces { c == ' ' }
  decreases spaces.size
  claim words_of(spaces + text) == words_of(text) and words_of(text + spaces) == words_of(text)

  if not spaces.is_empty() {
    fewer = spaces[1..]
    spaces_add_no_word(text, fewer)
    prove spaces + text == [] + " " + (fewer + text) and text + spaces == (text + fewer) + " " + []
    space_parts_words([], fewer + text)
    space_parts_words(text + fewer, [])
  }
}

pub spec fn are_digits(text: [u8]) -> Bool {
  not text.is_empty() and every c in text { c is '0'..='9' }
}

pub proof fn decimal_is_digits(number: Int) {
  require number >= 0
  claim are_digits(decimal(number))
}

// Digits, commas and hyphens, with a digit first.
pub spec fn are_numbers(text: [u8]) -> Bool {
  text.first() is some('0'..='9') and every c in text { c is '0'..='9' | ',' | '-' }
}

pub proof fn range_is_numbers(passes: Passes) {
  claim are_numbers(range_word(passes)) and not range_word(passes).has(',')
}

pub proof fn ranges_are_numbers(ranges: [Passes]) {
  require ranges.size > 0
  claim are_numbers(ranges.map(passes => range_word(passes)).join(","))

  if ranges.size > 1 {
    before = ranges[..ranges.size - 1]
    ranges_are_numbers(before)
  }
}

pub proof fn shown_are_writable(lines: [Line], is_first: Bool) {
  require are_writable(lines, is_first)
  claim are_writable(shown(lines), is_first)

  if lines.last() is some(last) {
    before = lines[..lines.size - 1]
    shown_are_writable(before, is_first)
  }
}
