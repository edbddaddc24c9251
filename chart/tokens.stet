// Splits a row of bars into bar lines and words.

part proofs/tokens

import ./counts { count_digits }
import ./excerpt { Excerpt }
import ./layout {
  are_numbers, has_row_bytes, is_word, space_parts_words, spaces_add_no_word, word_is_one, words_of,
}
import ./sheet { Symbol }

// One or more strokes, with a colon on the side where there's a repeat.
pub data BarLine { closes: Bool, is_double: Bool, opens: Bool }

pub fn bar_line_of(token: Str) -> BarLine? {
  if not token.has('|') { return none }
  BarLine {
    closes: token.starts_with(":"),
    is_double: token.contains("||"),
    opens: token.ends_with(":"),
  }
}

// Takes the first token off a row that's been trimmed. Finding one can mean looking far ahead, as
// in `1, 1, 1, …`, so a row isn't split in advance, and the first bad token ends the work.
pub fn next_token(edit row: Excerpt) -> Excerpt? {
  claim result is none or row.text.size < old row.text.size
  claim (result is none) == (old row.text).is_empty()
  claim if are_tokens(old row.text) and result is some(token) {
    are_tokens(row.text) and words_of(old row.text) == [token.text.bytes] + words_of(row.text)
  }

  if row.text.is_empty() { return none }
  prove if are_tokens(row.text) { comes_off(row.text) } by { first_word_comes_off(row.text) }
  (token, rest) = row.split_at(first_token_size(row.text))
  row = rest.trim()
  token
}

const word_ends = ascii_set_where(c => c.is_space() or c == '|')

// A bar line needs no space around it, so |:C|F:| is five tokens.
fn first_token_size(text: Str) -> Size {
  require not text.is_empty()
  claim 0 < result <= text.size and text.is_boundary(result)
  claim if has_row_bytes(text) and is_token(first_word(text)) { result == first_word(text).size }

  if text.starts_with("|") or text.starts_with(":|") {
    end = text.bytes.skip(1, "|")
    return if text.get(end) == ':' { end + 1 } else { end }
  }

  if ending_mark_size(text) is some(size) { return size }
  end = 1 + text.bytes[1..].find_in_or_end(word_ends)
  if text.get(end) == '|' and text.get(end - 1) == ':' { end - 1 } else { end }
}

// An ending's mark runs from a digit to a full stop, as in `1.` or `1, 3.`, and needs no space
// after it.
fn ending_mark_size(text: Str) -> Size? {
  claim if result is some(size) { 0 < size <= text.size and text[size - 1] == '.' }
  spec word = first_word(text)
  claim if is_mark(word) { result == word.size }
  claim if is_plain_word(word) { result is none }

  if text.get(0) is not some('0'..='9') { return none }
  var size: Size? = none
  for index, c in text.bytes {
    match c {
      '.' => size = index + 1
      '0'..='9' | ',' | '-' => {}
      ' ' if text.get(index - 1) == ',' => {}
      else => break
    }
  }

  size
}

pub fn is_ending_mark(token: Str) -> Bool {
  claim if is_mark(token) { result }
  claim if is_plain_word(token) { not result }

  ending_mark_size(token) is not none
}

pub table beat_or_silence_of(word: Str) -> Symbol? {
  "."                     => :beat
  "N.C." or "N.C" or "NC" => :no_chord
  else                    => none
}
