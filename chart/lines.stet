// Decides what a typed line is: a comment, a field, the key, a heading or a row of bars.

part proofs/lines

import unicode
import ../music/chords { read_chord }
import ../music/keys { WrittenKey, key_reads_back, read_key }
import ../music/notes { read_note }
import ./counts {
  count_digits, has_count, is_letter, lone_count_digits, split_count, split_count_reads_back,
}
import ./excerpt { Excerpt }
import ./form { Times }
import ./layout { heading_words, line_text }
import ./mistakes { Mistake, Position }
import ./reader { could_be_name, is_clean, is_line, is_trimmed, number_reads_again }
import ./sheet { Heading }
import ./spaces { with_single_spaces }
import ./tokens { beat_or_silence_of }

// A key's line has the key's name, and a heading's may have a row after it.
pub type LineKind = blank | comment | field | key(Excerpt) | heading(Heading, Excerpt?) | row

// It goes by the line alone. Whether a line of that kind can stand there is for the reader to say.
pub fn kind_of(line: Excerpt) -> LineKind fails Mistake {
  proved require is_clean(line.text) and is_trimmed(line.text)
  claim if succeeds { result.is_writable(line.text) }

  // Each line that the library writes is taken for what it is.
  claim if line.text.is_empty() { succeeds and result is :blank }
  claim if is_comment(line.text) { succeeds and result is :comment }
  claim if is_field(line.text) { succeeds and result is :field }
  claim if line.text.starts_with("|") { succeeds and result is :row }
  claim every key: WrittenKey {
    if line.text == line_text(:key, key) {
      succeeds and result is :key(name) and read_key(name.text) == key
    }
  } by {
    key_line_is_read(line, key)
  }

  claim every own: Heading {
    if is_writable_heading(own) and line.text == line_text(:heading(own), none) {
      succeeds
        and result is :heading(heading, none)
        and heading == Heading { at: line.at, name: own.name, times: own.times }
    }
  } by {
    heading_line_is_read(line, own)
  }

  if line.text.is_empty() { return :blank }
  if is_comment(line.text) { return :comment }
  label = split_label(line) else {
    require_bar_line(line)
    return :row
  }

  rest = label.rest
  if label.is_key() { return :key(rest) }
  if label.is_heading() { return read_heading_line(label, line.at) }
  if is_chord_list(rest.text) { fail Mistake { problem: :unknown_line, at: rest.at } }
  :field
}

fn require_bar_line(row: Excerpt) fails Mistake {
  if not row.text.has('|') { fail Mistake { problem: :unknown_line, at: row.at } }
}

// A row in numbers may begin with a chord such as #4dim.
pub fn is_comment(line: Str) -> Bool {
  line.starts_with("#") and not (read_note(line) is not none and line.has('|'))
}

// Labels

// A line that begins with `[name]` or `name:`.
type Label { name: Str, is_bracketed: Bool, rest: Excerpt }

fn Label.is_key(self) -> Bool {
  not @is_bracketed and @name.bytes.equals_no_case_ascii("key")
}

fn Label.is_heading(self) -> Bool {
  @is_bracketed or @rest.text.is_empty() or @rest.text.has('|')
}

fn has_key_label(text: Str) -> Bool {
  split_label(Excerpt.of_line(text, 1)) is some(label) and label.is_key()
}

const not_in_field_names = ascii_set("|[]")

fn split_label(line: Excerpt) -> Label? {
  claim never panics
  claim terminates

  if line.text.strip_prefix("[") is some(inside) {
    (name, after) = inside.cut(']')
    if after is none or name.trim().is_blank() or name.has('|') { return none }
    return Label { name: name.trim(), is_bracketed: true, rest: line.skip(name.size + 2).trim() }
  }

  (name, after) = line.text.cut(':')
  if name.trim().is_blank() or name.bytes.find_in(not_in_field_names) is not none { return none }

  // In `C F:|`, the colon is a repeat sign's.
  if (try after).starts_with("|") { return none }
  if is_stray_colon(name, try after) { return none }
  Label { name: name.trim(), is_bracketed: false, rest: line.skip(name.size + 1).trim() }
}

// Tests for a colon that ends no name, since it's a timing's, as in 0:15, or a sign's, as in ‖:.
fn is_stray_colon(before: Str, after: Str) -> Bool {
  claim never panics
  claim terminates

  var left = before, right = after
  (is_digit(left.next_back()) and is_digit(right.next_char()))
    or not before.chars.any(c => is_letter(c) or is_digit(c))
}

// Headings

// What follows a heading's label is nothing, its count or a row.
fn read_heading_line(label: Label, at: Position) -> LineKind fails Mistake {
  proved require could_be_name(label.name) and not label.name.is_blank()

  rest = label.rest
  count = lone_count_digits(rest.text)
  heading = read_heading(label.name, count, at)
  if count is not none or rest.text.is_empty() { return :heading(heading, none) }
  if is_miswritten_count(rest.text) { fail Mistake { problem: :bad_heading_count, at } }
  require_bar_line(rest)
  :heading(heading, rest)
}

// In `[Dub] x2 x3` it's the heading that's at fault, but `[Intro] C F x2` is a row with no bar
// lines.
fn is_miswritten_count(after_bracket: Str) -> Bool {
  not after_bracket.has('|') and has_count(after_bracket) and not is_chord_list(after_bracket)
}

fn read_heading(text: Str, count_after_bracket: Str?, at: Position) -> Heading fails Mistake {
  proved require is_line(text) and not (text.is_blank() or text.has(']') or text.has('|'))
  claim if succeeds { is_writable_heading(result) }
  claim every own: Heading {
    if is_text_of(text, own) and count_after_bracket is none {
      succeeds and result.name == own.name and result.times == own.times
    }
  }

  var name = text, count = count_after_bracket
  if count is none and split_count(text) is some((before, digits)) {
    (name, count) = (before, digits)
  }

  // Otherwise [Chorus-2x] would be played once, and [D.C.] played straight through.
  if name.is_blank() or has_count(name) { fail Mistake { problem: :bad_heading_count, at } }
  if has_jump(name) { fail Mistake { problem: :unknown_symbol, at } }

  // Otherwise [Am G] and [Key: Bm] would stay in the old key.
  if is_chord_list(name) { fail Mistake { problem: :chords_in_heading, at } }
  if has_key_label(name) { fail Mistake { problem: :key_in_heading, at } }

  digits = count else return Heading { at, name }

  // Every section has a bar, so a count that's too large to read makes too many.
  number = digits.bytes.parse_digits(10) else fail Mistake { problem: :too_many_bars, at }
  Heading { at, name, times: Times.of(number) else fail Mistake { problem: :zero_count, at } }
}

const jumps = as_phrases(["d.c", "d.s", "da capo", "dal segno", "al coda", "al fine", "to coda"])

// Looks for a jump anywhere in a heading's name. `Coda` by itself only names a section.
fn has_jump(name: Str) -> Bool {
  claim never panics
  claim terminates

  name.contains("𝄋") or name.contains("𝄌") or has_any_phrase(name, jumps)
}

const ending_phrases = as_phrases(["ending", "1st time", "first time"])

// Tests for a heading's name such as `1.` or `First ending`.
pub fn looks_like_ending(name: Str) -> Bool {
  claim never panics
  claim terminates

  chars = name.char_list()
  (chars.any(c => unicode.is_digit(c)) and not chars.any(c => unicode.is_letter(c)))
    or has_any_phrase(name, ending_phrases)
}

fn as_phrases(texts: [Text]) -> List<List<Char>> { texts.map(text => text.char_list()) }

fn has_any_phrase(name: Str, phrases: [List<Char>]) -> Bool {
  chars = with_single_spaces(name).lower_ascii().char_list()
  phrases.any(phrase => has_phrase(chars, phrase))
}

// A phrase doesn't count inside a longer word or number, as in `real fine` or `21st time`.
fn has_phrase(chars: [Char], phrase: [Char]) -> Bool {
  for start in 0..chars.size {
    if chars[start..].starts_with(phrase)
        and not is_letter(chars.get(start - 1))
        and not is_letter(chars.get(start + phrase.size))
        and not (is_digit(chars.get(start - 1)) and is_digit(phrase.first())) {
      return true
    }
  }

  false
}

fn is_digit(neighbor: Char?) -> Bool { neighbor is some(c) and unicode.is_digit(c) }

// Lines of chords that lack their bar lines

// `other` is a beat, N.C., % or a count.
type Item = chord | other

const gaps = ascii_set(" ,-")

// As a field, `Intro: C F x4` would be neither played nor transposed. `Side: A` is fine.
fn is_chord_list(text: Str) -> Bool {
  claim never panics
  claim terminates

  spaced = with_single_spaces(text)

  // Below, a bass note passes for a beat and a chord, which only matters if its chord is alone.
  if read_chord(spaced.trim_chars(gaps)) is not none { return false }

  var rest = spaced.trim_end_chars(gaps), items = List<Item>()
  while not rest.is_empty() {
    decreases rest.size

    (before, item) = split_last_item(rest) else return false
    items.push(item)
    rest = before.trim_end_chars(gaps)
  }

  items.size >= 2 and items.has(:chord)
}

// A gap may be inside an item, as in C-7, G7(b9,#11) and `x 4`. What follows such a gap is never an
// item itself, so reading from the end needs no guess about which gaps those are.
fn split_last_item(text: Str) -> (Str, Item)? {
  claim if result is some((before, _)) { before.size < text.size }

  if text.strip_suffix("/") is some(before) { return (before, :other) }
  for start in reverse 0..text.size {
    if start > 0 and not (gaps.has(text[start - 1]) or text[start - 1] == '/') { continue }
    (before, last) = (text[..start], text[start..])
    if last[0] is 'A'..='G' { return read_chord(last).map(_ => (before, Item.chord)) }
    if last == "%" or beat_or_silence_of(last) is not none or count_digits(last) is not none {
      return (before, :other)
    }
  }

  none
}
