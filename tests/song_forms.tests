// The charts that came with the request for calls and counts.

import ../chord_chart { Chart }
import ./helpers { bars_of, places_of, played_lines }

const song = """
  Key: Am
  [Verse]
  |: Am | G |1. F :|2. E7 |
  [Chorus x2]
  | C | G/B |
  [verse]
  [Chorus] x3

  """

test "a verse and a chorus are typed once" {
  chart = Chart.read(song)
  expect bars_of(chart) == "Am|G|F|Am|G|E7|C|G/B|C|G/B|Am|G|F|Am|G|E7|C|G/B|C|G/B|C|G/B"
  places = places_of(chart)
  expect places[10] == "Verse 3:4" and places[21] == "Chorus 5:7"
  expect chart.played_count() == 22 and chart.unfold(21) is none and chart.unfold(22) is not none
}

test "the song stays as short in a new key or in numbers" {
  moved = Chart.read(song).in_key("Cm").write()
  expected = """
    Key: Cm
    [Verse]
    |: Cm | Bb   | 1. Ab :| 2. G7 |
    [Chorus x2]
    |  Eb | Bb/D |
    [verse]
    [Chorus x3]

    """
  expect moved == expected

  numbered = Chart.read(song).in_numbers().write()
  expect numbered.lines().filter(line => line.starts_with("["))
    == ["[Verse]", "[Chorus x2]", "[verse]", "[Chorus x3]"]
  expect Chart.read(moved).played_count() == 22 and Chart.read(numbered).played_count() == 22
}

fn after_dub(last: Str) -> Text { played_lines(["[Verse 2] | C | F |", "[Dub] | G |", last]) }

test after_dub {
  "[Verse 2 x2]"   => "C|F|G|C|F|C|F"
  "[Verse 2 2x]"   => "C|F|G|C|F|C|F"
  "[Verse 2 (x2)]" => "C|F|G|C|F|C|F"
  "[VERSE  2 x 2]" => "C|F|G|C|F|C|F"
  "[Verse 2] ×2"   => "C|F|G|C|F|C|F"
  "Verse 2 x2:"    => "C|F|G|C|F|C|F"
  "Verse 2:"       => "C|F|G|C|F"
  "[Verse]"        => "empty_section at 3:1"
  "[Dub x0]"       => "zero_count at 3:1"
  "[Dub-2x]"       => "bad_heading_count at 3:1"
  "[Dub x2 x3]"    => "bad_heading_count at 3:1"
  "[Dub x2] x3"    => "bad_heading_count at 3:1"
  "[x2]"           => "bad_heading_count at 3:1"
  "Dub: x2"        => "late_field at 3:1"
}

test "chords with a count aren't a name" {
  expect played_lines(["[Am G x2] | F |"]) == "chords_in_heading at 1:1"
}

test "a name can be given to a second section" {
  expect played_lines(["[A] | C |", "[B] | F |", "[A] | G |", "[B]", "[A x2]"]) == "C|F|G|F|G|G"
}

fn under_one_repeat(chorus: Str, last: Str) -> Text {
  played_lines(["[Verse] |: Am | G |", chorus, "[Dub] | Dm |", last])
}

test "one repeat can cover a verse and a chorus" {
  expect under_one_repeat("[Chorus] | F | E7 :|", "[Chorus x2]")
    == "Am|G|F|E7|Am|G|F|E7|Dm|F|E7|F|E7"
  expect under_one_repeat("[Chorus x2] | F | E7 :|", "[Chorus x2]") == "count_splits_repeat at 2:1"
  expect under_one_repeat("[Chorus] |1. F :|2. E7 |", "[Chorus x2]") == "called_ending at 4:1"
  expect under_one_repeat("[Chorus] |1. F :|2. E7 |", "[Verse]") == "Am|G|F|Am|G|E7|Dm|Am|G"
}

test "counts multiply without being unfolded" {
  section = "[A] |: C :| x4000000000"
  expect Chart.read("{section}\n[A x1000000000]").played_count() == 4_000_000_004_000_000_000
  expect played_lines([section, "[A x4000000000]"]) == "too_many_bars at 2:1"
}
