// Pasted text often has spaces that look like plain ones, so they have to be read alike.

import ../chord_chart { Chart }
import ./helpers { bars_of, played, unfolded }

test "an invisible space loses no section or count" {
  bars = unfolded(Chart.read("Key: Am\nVerse x2:\u{a0}\n| Am | G |"))
  expect bars.map(bar => bar.section) == ["Verse", "Verse", "Verse", "Verse"]
}

test "a no-break space or an em space takes one column" {
  chart = Chart.read("Key:⍽Am\n⍽\nVerse x2:⍽\n|⍽Am⍽|⍽G |".replace("⍽", each("\u{a0}", "\u{2003}")))
  expect bars_of(chart) == "Am|G|Am|G"
  expect unfolded(chart).map(bar => "{bar.section} {bar.at.line}:{bar.at.column}")
    == ["Verse 4:3", "Verse 4:8", "Verse 4:3", "Verse 4:8"]
}

fn with_line(line: Str) -> Text { played("Key: Am\n{line.replace("⍽", "\u{a0}")}\n| Am |") }

test "an invisible space hides no mistake" {
  expect with_line("⍽Key: Bm") == "second_key at 2:2"
  expect with_line("[Key⍽: Bm]") == "key_in_heading at 2:1"
  expect with_line("Am G:⍽") == "chords_in_heading at 2:1"
  expect with_line("D.S.:⍽") == "unknown_symbol at 2:1"
}
