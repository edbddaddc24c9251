// Tells a line of chords that lacks its bar lines from a field, such as the title, or a heading.

import ../music/chords { read_chord }
import ./counts { count_digits }
import ./spaces { with_single_spaces }
import ./tokens { sign_of }

// `other` is a beat, N.C., % or a count.
type Item = chord | other

const gaps = ascii_set(" ,-")

// As a field, `Intro: C F x4` would be neither played nor transposed. `Side: A` is fine.
pub fn is_chord_list(text: Str) -> Bool {
  claim never panics
  claim terminates

  spaced = with_single_spaces(text)

  // Below, a bass note passes for a beat and a chord, which only matters if its chord is alone.
  if read_chord(spaced.trim_chars(gaps)) is not none { return false }

  var rest = spaced.trim_end_chars(gaps), items = List<Item>()
  while not rest.is_empty() {
    decreases rest.size

    (before, item) = split_last_item(rest) else return false
    items.push(item)
    rest = before.trim_end_chars(gaps)
  }

  items.size >= 2 and items.has(:chord)
}

// A gap may be inside an item, as in C-7, G7(b9,#11) and `x 4`. What follows such a gap is never an
// item itself, so reading from the end needs no guess about which gaps those are.
fn split_last_item(text: Str) -> (Str, Item)? {
  claim if result is some((before, _)) { before.size < text.size }

  if text.strip_suffix("/") is some(before) { return (before, :other) }
  for start in reverse 0..text.size {
    if start > 0 and not (gaps.has(text[start - 1]) or text[start - 1] == '/') { continue }
    (before, last) = (text[..start], text[start..])
    if last[0] is 'A'..='G' { return read_chord(last).map(_ => (before, Item.chord)) }
    if last == "%" or sign_of(last) is not none or count_digits(last) is not none {
      return (before, :other)
    }
  }

  none
}
