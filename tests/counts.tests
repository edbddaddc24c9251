// A count is either obeyed or reported. A heading's words repeat nothing, so one there is reported.

import ../chord_chart { Chart }
import ./drafts { Fillings, Parts, typed_in_full }
import ./helpers { played, unfolded }

fn with_heading(heading: Str) -> Text { "Key: Am\n{heading}\n| Am | G |\n" }

test "a count in a heading is reported" {
  heading = each(
    "[Chorus x2]",
    "[Chorus x 2]",
    "[Chorus(x2)]",
    "[Chorus (2 x)]",
    "[Chorus-2x]",
    "Chorus X 2:",
  )
  expect played(with_heading(heading)) == "stray_count at 2:1"
}

test "a number by a word with an x isn't a count" {
  name = each("Verse 2", "Mix 2", "Sax2", "2 Xylophones")
  expect unfolded(Chart.read(with_heading("[{name}]"))).map(bar => bar.section) == [name, name]
}

// What comes before or after a count. None has a number at its edge.
table Neighbor | before: Str | after: Str       | is_letter: Bool {
  nothing      | ""          | ""               | false
  word         | "Chorus "   | " Chorus"        | false
  bracket      | "Chorus("   | ")"              | false
  hyphen       | "Chorus-"   | "-Chorus"        | false
  dash         | "Chorus–"   | "–Chorus"        | false
  other_x      | "Mix 2, "   | ", 2 Xylophones" | false
  letter       | "Sa"        | "ylophone"       | true
  accented     | "Ré"        | "é"              | true
}

test "an x by a number is a count, unless it's part of a word" {
  sign = each("x", "X", "×")
  space = each("", " ", "  ", "\t", "\u{a0}")
  for left in Neighbor.all {
    for right in Neighbor.all {
      expect_heading("{left.before}{sign}{space}2{right.after}", sign == "×" or not left.is_letter)
      expect_heading(
        "{left.before}12{space}{sign}{right.after}",
        sign == "×" or not right.is_letter,
      )
      expect_heading("{left.before}{sign}{right.after}", false)
      expect_heading("{left.before}2 - {sign} - 2{right.after}", false)
    }
  }
}

fn expect_heading(name: Str, has_count: Bool) {
  for heading in ["[{name}]", "{name}:"] {
    if has_count {
      expect played(with_heading(heading)) == "stray_count at 2:1"
    } else {
      expect unfolded(Chart.read(with_heading(heading))).map(bar => bar.section) == [name, name]
    }
  }
}

table Spelling | typed: Str {
  plain        | " x7 "
  spaced       | " X 7 "
  bracketed    | "(x7)"
  after        | "(7 ×)"
  hyphens      | "-7x-"
}

// No generated repeat is played seven times, so obeying the count has to add bars.
test "a count is obeyed or reported, wherever it's put" (
  parts: Parts,
  fillings: Fillings,
  count: Spelling,
) {
  source = typed_in_full(parts.first_items(2), fillings)
  without = Chart.read(source).played_count()
  for at in 0..=source.size {
    before = source.slice(0, at) else continue
    is_in_comment = before.split('\n').last()?.starts_with("#") else false
    if is_in_comment { continue }
    chart = Chart.read("{before}{count.typed}{source[at..]}") catch _ { continue }
    expect chart.played_count() > without
  }
}
