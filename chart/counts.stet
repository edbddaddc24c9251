// How a count may be typed. It's a number with an x, such as x3, 3x or (x3), and a heading's may
// also be `x 3`. These give the number's digits, since a row and a heading each have their own way
// to report one that's zero or too large.

part proofs/counts

import unicode
import ./reader { could_be_name }

fn is_x(c: Char) -> Bool { c is 'x' | 'X' | '×' }

fn strip_first_x(text: Str) -> Str? {
  var rest = text
  if is_x(try rest.next_char()) { rest } else { none }
}

fn strip_last_x(text: Str) -> Str? {
  var rest = text
  if is_x(try rest.next_back()) { rest } else { none }
}

fn is_number(text: Str) -> Bool { not text.is_empty() and text.bytes.all(c => c.is_digit()) }

// Returns the digits of a word that's a count. Only a field's words can have a space by their x.
pub fn count_digits(word: Str) -> Str? {
  bare = word.strip_prefix("(")?.strip_suffix(")") else word
  digits = (try (strip_first_x(bare) else strip_last_x(bare))).trim()
  if is_number(digits) { digits } else { none }
}

// If a heading's count is the text's last word or two, returns what's before it, and its digits.
pub fn split_count(text: Str) -> (Str, Str)? {
  claim never panics
  claim terminates
  claim if result is some((name, _)) and could_be_name(text) { could_be_name(name) }

  (before, word) = cut_last_word(text)
  if count_digits(word) is some(digits) { return (before.trim(), digits) }

  // Any white space may come between x and 3, but a name is only trimmed as a line is.
  (name, x) = cut_last_word(unicode.trim(before))
  if strip_first_x(x) == "" and is_number(word) { (name.trim(), word) } else { none }
}

// Returns the digits of a heading's count that's all of the text, as it is after the bracket.
pub fn lone_count_digits(text: Str) -> Str? {
  claim never panics
  claim terminates
  claim if text.is_empty() { result is none }

  (before, digits) = try split_count(unicode.trim(text))
  if before.is_empty() { digits } else { none }
}

// Returns what's before the last white space, which is empty if there's none, and what's after it.
fn cut_last_word(text: Str) -> (Str, Str) {
  claim result.0.size <= text.size and result.0 == text[..result.0.size]
  claim every space in 0..text.size {
    if is_last_space(text, space) { result.0 == text[..space] and result.1 == text[space + 1..] }
  }

  for at in reverse 0..text.size {
    if text.bytes.decode_char(at) is some((c, size)) and c.is_space() {
      return (text[..at], text[at + size..])
    }
  }

  ("", text)
}

// Looks for an x by a number anywhere in a heading, as in `Chorus-2x` or `Chorus (x 2)`. It finds
// the counts that are typed in no accepted way, so that they can be reported.
pub fn has_count(name: Str) -> Bool {
  claim never panics
  claim terminates

  chars = name.char_list()
  for index, c in chars {
    if not is_x(c) { continue }
    (before, after) = (chars[..index], chars[index + 1..])

    // The x of `Mix 2` is part of a word, which × never is.
    if c != '×' and (is_letter(before.last()) or is_letter(after.first())) { continue }
    if before.last_where(other => not other.is_space()) is some('0'..='9')
        or after.first_where(other => not other.is_space()) is some('0'..='9') {
      return true
    }
  }

  false
}

pub fn is_letter(neighbor: Char?) -> Bool { neighbor is some(c) and unicode.is_letter(c) }
