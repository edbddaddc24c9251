// Splits a row of bars into bar lines and words.

import ./mistakes { Position }

pub data Token { text: Str, at: Position }

// One or more strokes, with a colon on the side where there's a repeat.
pub data BarLine { closes: Bool, is_double: Bool, opens: Bool }

pub fn Token.bar_line(self) -> BarLine? {
  if not @text.has('|') { return none }
  BarLine {
    closes: @text.starts_with(":"),
    is_double: @text.contains("||"),
    opens: @text.ends_with(":"),
  }
}

pub fn split_tokens(row: Str, start: Position) -> List<Token> {
  var tokens = List<Token>(), rest = row, at = start
  loop {
    visible = rest.trim_start()
    if visible.is_empty() { return tokens }
    at = at.after_spaces(rest)

    (text, after) = split_at(visible, first_token_size(visible))
    tokens.push(Token { text, at })
    at = at.after(text)
    rest = after
  }
}

fn split_at(text: Str, size: Int) -> (Str, Str) { (text[..size], text[size..]) }

const word_ends = ascii_set_where(c => c.is_space() or c == '|')

// A bar line needs no space around it, so |:C|F:| is five tokens.
fn first_token_size(text: Str) -> Int {
  if text.starts_with("|") or text.starts_with(":|") {
    end = text.bytes.skip(1, "|")
    return if text.get(end) == ':' { end + 1 } else { end }
  }

  if ending_mark_size(text) is some(size) { return size }
  end = text.bytes.find_in_or_end(word_ends)
  if text.get(end) == '|' and text.get(end - 1) == ':' { end - 1 } else { end }
}

// An ending's mark runs from a digit to a full stop, as in `1.` or `1, 3.`, and needs no space
// after it.
fn ending_mark_size(text: Str) -> Int? {
  if text.get(0) is not some('0'..='9') { return none }
  var size: Int? = none
  for index, c in text.bytes {
    match c {
      '.' => size = index + 1
      '0'..='9' | ',' | '-' => {}
      ' ' if text.get(index - 1) == ',' => {}
      else => break
    }
  }

  size
}

pub fn Token.is_ending_mark(self) -> Bool { ending_mark_size(@text) is not none }

// Returns the digits of a count, which is typed as x3, 3x or (x3).
pub fn count_digits(word: Str) -> Str? {
  bare = word.strip_prefix("(")?.strip_suffix(")") else word
  for sign in ["x", "X", "×"] {
    if (bare.strip_prefix(sign) else bare.strip_suffix(sign)) is some(digits)
        and not digits.is_empty()
        and digits.bytes.all(c => c.is_digit()) {
      return digits
    }
  }

  none
}
