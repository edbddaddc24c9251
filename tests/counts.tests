// A count is either obeyed or reported.

import ../chord_chart { Chart }
import ./drafts { Fillings, Parts, typed_in_full, with_mark_at_each_place }
import ./helpers { played, played_lines, sections_of }

fn with_heading(heading: Str) -> Text { "Key: Am\n{heading}\n| Am | G |\n" }

test "a count ends a heading's name, or is all that follows its bracket" {
  count = each("x2", "X2", "×2", "2x", "2X", "2×", "(x2)", "(2×)", "x02", "x 2", "X  2", "×\u{a0}2")
  for space in [" ", "  ", "\t", "\u{a0}"] {
    for heading in ["[Chorus{space}{count}]", "Chorus{space}{count}:", "[Chorus]{space}{count}"] {
      chart = Chart.read(with_heading(heading))
      expect sections_of(chart) == ["Chorus", "Chorus", "Chorus", "Chorus"]
      expect played_lines(["[Chorus] | C |", heading]) == "C|C|C"
      expect chart.write() == with_heading("[Chorus x2]")
    }
  }
}

test "any other count in a heading is reported" {
  heading = each(
    "[Chorus(x2)]",
    "[Chorus (2 x)]",
    "[Chorus (x 2)]",
    "[Chorus 2 x]",
    "[Chorus-2x]",
    "[x2 Chorus]",
    "[x 2]",
    "[\u{200b} x2]",
    "x2:",
    "[Chorus x2] x2",
    "[Chorus] x2 x2",
    "[Chorus] 2 x",
  )
  expect played(with_heading(heading)) == "bad_heading_count at 2:1"
}

// A call's count is typed as a section's is, even after a name that ends in a number.
fn after_dub(last: Str) -> Text { played_lines(["[Verse 2] | C | F |", "[Dub] | G |", last]) }

test after_dub {
  "[Verse 2 x2]"   => "C|F|G|C|F|C|F"
  "[Verse 2 2x]"   => "C|F|G|C|F|C|F"
  "[Verse 2 (x2)]" => "C|F|G|C|F|C|F"
  "[VERSE  2 x 2]" => "C|F|G|C|F|C|F"
  "[Verse 2] ×2"   => "C|F|G|C|F|C|F"
  "Verse 2 x2:"    => "C|F|G|C|F|C|F"
  "Verse 2:"       => "C|F|G|C|F"
  "[Verse]"        => "empty_section at 3:1"
  "[Dub x0]"       => "zero_count at 3:1"
  "[Dub-2x]"       => "bad_heading_count at 3:1"
  "[Dub x2 x3]"    => "bad_heading_count at 3:1"
  "[Dub x2] x3"    => "bad_heading_count at 3:1"
  "[x2]"           => "bad_heading_count at 3:1"
  "Dub: x2"        => "late_field at 3:1"
}

test "a count can have a space in a heading, but not in a row" {
  expect played("[Dub] | C |\n[Dub] x 3") == "C|C|C|C"
  expect played("|: C :| x 3") == "unknown_symbol at 1:9"
}

test "a count after chords that lack their bar lines isn't the heading's" {
  expect played(with_heading("[Intro] Am G x2")) == "unknown_line at 2:9"
}

test "a heading's count can't be zero, or make too many bars" {
  expect played(with_heading(each("[A x0]", "[A] 00x", "A x 0:"))) == "zero_count at 2:1"
  expect played(with_heading("[A x99999999999999999999]")) == "too_many_bars at 2:1"
  expect played(with_heading("[A x4611686018427387904]")) == "too_many_bars at 2:1"
  expect Chart.read("[A x9223372036854775807] | C |").played_count() == Int.max_value()
}

test "a section with a count takes its repeats from their first pass each time" {
  expect played_lines(["| E |", "[A x2] | % |: C |1. F :|2. G | D |", "[B] | % |"])
    == "E|E|C|F|C|G|D|E|C|F|C|G|D|D"
}

test "a call doesn't inherit its section's count, and x1 is kept" {
  expect played_lines(["[A x3] | C |", "[B x1] | F |", "[A]", "[A x1]"]) == "C|C|C|F|C|C"
  expect Chart.read("[A] 1x\n| C |\n[A (x1)]").write() == "[A x1]\n| C |\n[A x1]\n"
}

test "a section that has only part of a repeat can't have a count" {
  count = each("x1", "x2")
  expect played_lines(["[A {count}] |: C |", "[B] | F :|"]) == "count_splits_repeat at 1:1"
  expect played_lines(["[A] |: C |", "[B {count}] | F |", "[C] | G :|"])
    == "count_splits_repeat at 2:1"
  expect played_lines(["[A] |: C |1. F :|", "[B {count}] |2. G |"]) == "count_splits_repeat at 2:1"
}

test "a section after a repeat's last ending can have a count" {
  expect played_lines(["[A x2] |: C |1. F :|2. G |", "[B x2] | D |"]) == "C|F|C|G|C|F|C|G|D|D"
}

test "a number by a word with an x isn't a count" {
  name = each("Verse 2", "Mix 2", "Sax2", "2 Xylophones")
  expect sections_of(Chart.read(with_heading("[{name}]"))) == [name, name]
}

// What comes before or after a count. None has a number at its edge.
table Neighbor | before: Str | after: Str       | is_letter: Bool {
  nothing      | ""          | ""               | false
  word         | "Chorus "   | " Chorus"        | false
  bracket      | "Chorus("   | ")"              | false
  hyphen       | "Chorus-"   | "-Chorus"        | false
  dash         | "Chorus–"   | "–Chorus"        | false
  other_x      | "Mix 2, "   | ", 2 Xylophones" | false
  letter       | "Sa"        | "ylophone"       | true
  accented     | "Ré"        | "é"              | true
}

test "an x by a number is a count, unless it's part of a word" {
  sign = each("x", "X", "×")
  space = each("", " ", "  ", "\t", "\u{a0}")
  for left in Neighbor.all {
    for right in Neighbor.all {
      (sign_first, sign_last) =
        ("{left.before}{sign}{space}2{right.after}", "{left.before}12{space}{sign}{right.after}")
      ends_name = left.before.ends_with(" ") and right == :nothing
      if ends_name {
        expect_count(sign_first, left.before.trim(), 2)
      } else {
        expect_heading(sign_first, sign == "×" or not left.is_letter)
      }

      if ends_name and space == "" {
        expect_count(sign_last, left.before.trim(), 12)
      } else {
        expect_heading(sign_last, sign == "×" or not right.is_letter)
      }

      expect_heading("{left.before}{sign}{right.after}", false)
      expect_heading("{left.before}2 - {sign} - 2{right.after}", false)
    }
  }
}

fn expect_count(text: Str, name: Str, count: Size) {
  for heading in ["[{text}]", "{text}:"] {
    // With no letter or digit before their colons, these are rows.
    if heading is "×:" | "×):" {
      expect played(with_heading(heading)) == "unknown_line at 2:1"
      continue
    }

    expect sections_of(Chart.read(with_heading(heading)))
      == List.filled(2 * count, name.replace("\u{a0}", " "))
  }
}

fn expect_heading(name: Str, is_refused: Bool) {
  if not is_refused { return expect_count(name, name, 1) }
  for heading in ["[{name}]", "{name}:"] {
    expect played(with_heading(heading)) == "bad_heading_count at 2:1"
  }
}

table Spelling | typed: Str {
  plain        | " x7 "
  spaced       | " X 7 "
  bracketed    | "(x7)"
  after        | "(7 ×)"
  hyphens      | "-7x-"
}

// No generated repeat is played seven times, so obeying the count has to add bars.
test "a count is obeyed or reported, wherever it's put" (
  parts: Parts,
  fillings: Fillings,
  count: Spelling,
) {
  source = typed_in_full(parts.first_items(2), fillings)
  without = Chart.read(source).played_count()
  for marked in with_mark_at_each_place(source, count.typed) {
    chart = Chart.read(marked) catch _ { continue }
    expect chart.played_count() > without
  }
}
