// Pasted text often has spaces that look like plain ones, so they have to be read alike.

import unicode
import ../chord_chart { Chart }
import ./drafts { Fillings, Parts, typed_in_full }
import ./helpers { bars_of, places_of, played, sections_of }

test "an invisible space loses no section or count" {
  chart = Chart.read("Key: Am\nVerse x2:\u{a0}\n| Am | G |")
  expect sections_of(chart) == ["Verse", "Verse", "Verse", "Verse"]
}

test "a no-break space or an em space takes one column" {
  chart = Chart.read("Key:⍽Am\n⍽\nVerse x2:⍽\n|⍽Am⍽|⍽G |".replace("⍽", each("\u{a0}", "\u{2003}")))
  expect bars_of(chart) == "Am|G|Am|G"
  expect places_of(chart) == ["Verse 4:3", "Verse 4:8", "Verse 4:3", "Verse 4:8"]
}

fn with_line(line: Str) -> Text { played("Key: Am\n{line.replace("⍽", "\u{a0}")}\n| Am |") }

test "an invisible space hides no mistake" {
  expect with_line("⍽Key: Bm") == "second_key at 2:2"
  expect with_line("[Key⍽: Bm]") == "key_in_heading at 2:1"
  expect with_line("Am G:⍽") == "chords_in_heading at 2:1"
  expect with_line("D.S.:⍽") == "unknown_symbol at 2:1"
}

fn all_chars() -> List<Char> {
  List.filled_by(0x110000, n => u32(n)).filter_map(n => Char.of(n))
}

fn is_unicode_space(c: Char) -> Bool { unicode.category(c) == :space_separator }

const spaces: List<Char> = [
  ' ', '\u{a0}', '\u{1680}', '\u{2000}', '\u{2001}', '\u{2002}', '\u{2003}', '\u{2004}', '\u{2005}',
  '\u{2006}', '\u{2007}', '\u{2008}', '\u{2009}', '\u{200a}', '\u{202f}', '\u{205f}', '\u{3000}',
]

expect all_chars().filter(c => is_unicode_space(c)) == spaces

test "each Unicode space is written as a plain one, and any other character is kept" {
  var typed = "# ", written = "# "
  for c in all_chars() {
    if c is '\n' | '\r' | '\u{feff}' { continue }
    typed.push_char(c)
    written.push_char(if is_unicode_space(c) { ' ' } else { c })
  }

  is_as_expected = Chart.read("{typed}\n| C |").write() == "{written}\n| C |\n"
  expect is_as_expected
}

// All that a caller can learn of a text.
fn answers(source: Str) -> List<Text> {
  chart = Chart.read(source) catch _ { return [played(source)] }
  moved = chart.in_key("Cm").write() catch refusal { "{refusal.name}" }
  numbered = chart.in_numbers().write() catch refusal { "{refusal.name}" }
  places_of(chart) + [bars_of(chart), chart.write(), chart.with_similes().write(), moved, numbered]
}

type Picks = List<u8> where 1 <= it.size <= 12

fn expect_same_answers(source: Str, swaps: Picks) {
  var swapped = ""
  for index, c in source.char_list() {
    swapped.push_char(
      if c == ' ' { spaces[Int(swaps[index % swaps.size]) % spaces.size] } else { c }
    )
  }

  expect answers(swapped) == answers(source)
}

test "swapping a chart's spaces changes no answer" (
  parts: Parts,
  fillings: Fillings,
  swaps: Picks,
) {
  top = " Title : Slow  Train \n Key : A minor \n \n [ Verse 1 ] x 2 \n | Am | \n verse  1 x2 : "
  expect_same_answers("{top}\n Dub : | G |\n{typed_in_full(parts, fillings)}", swaps)
}

const scraps: List<Text> = [
  "Key", "Bm", "Verse", "x", "2", "1,", "3.", "D.S.", ":", "[", "]", "#", "|", "|:", ":|", "%",
  "\n",
]

test "nor does it in a text that may have mistakes" (picks: Picks, swaps: Picks) {
  for size in 1..=picks.size {
    line = picks[..size].map(pick => scraps[Int(pick) % scraps.size]).join(" ")
    for above in ["", "Key: Am", "| Am |"] {
      expect_same_answers("{above}\n {line} \n| G |", swaps)
    }
  }
}

test "nor in the key that's asked for" {
  space = each(spaces)
  expect Chart.read("Key: Am\n| Am |").in_key("{space}C{space}minor{space}").key_name() == "Cm"
}

test "a space takes one column before damaged text, and part of a space is damaged text" {
  space = "{each(spaces[1..])}"
  expect played(concat(["|", space, "C", space.bytes[..space.size - 1]])) == "not_utf8 at 1:4"
}

test "a line separator parts the words of a heading or a field, but not those of a row" {
  gap = each("\u{2028}", "\u{85}")
  source = "[Verse{gap}1] | C |\n[Dub] | G |\n[verse 1{gap}x2]"
  expect played(source) == "C|G|C|C"
  expect Chart.read(source).write() == "[Verse{gap}1]\n| C |\n[Dub]\n| G |\n[verse 1 x2]\n"
  expect played("Intro: Am{gap}G\n| C |") == "unknown_line at 1:8"
  expect played("| Am{gap}G |") == "unknown_symbol at 1:3"
}

test "a line separator can be around a count or in a jump, and stays at the end of a name" {
  gap = each("\u{2028}", "\u{85}")
  expect played("[Dub] | C |\n[Dub]{gap}x{gap}{gap}2{gap}") == "C|C|C"
  expect played("[Da{gap}Capo] | C |") == "unknown_symbol at 1:1"
  expect Chart.read("[Dub{gap}\t x2] | C |").write() == "[Dub{gap} x2]\n| C |\n"
}
