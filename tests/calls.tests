// A heading with no bars is a call, which plays a section again.

import ../chord_chart { Chart }
import ./helpers { bars_of, places_of, played, played_lines }

const song = """
  Key: Am
  [Verse]
  |: Am | G |1. F :|2. E7 |
  [Chorus x2]
  | C | G/B |
  [verse]
  [Chorus] x3

  """

test "a verse and a chorus are typed once" {
  chart = Chart.read(song)
  expect bars_of(chart) == "Am|G|F|Am|G|E7|C|G/B|C|G/B|Am|G|F|Am|G|E7|C|G/B|C|G/B|C|G/B"
  places = places_of(chart)
  expect places[10] == "Verse 3:4" and places[21] == "Chorus 5:7"
  expect chart.played_count() == 22 and chart.unfold(21) is none and chart.unfold(22) is not none
}

test "the song stays as short in a new key or in numbers" {
  moved = Chart.read(song).in_key("Cm").write()
  expected = """
    Key: Cm
    [Verse]
    |: Cm | Bb   | 1. Ab :| 2. G7 |
    [Chorus x2]
    |  Eb | Bb/D |
    [verse]
    [Chorus x3]

    """
  expect moved == expected

  numbered = Chart.read(song).in_numbers().write()
  expect numbered.lines().filter(line => line.starts_with("["))
    == ["[Verse]", "[Chorus x2]", "[verse]", "[Chorus x3]"]
  expect Chart.read(moved).played_count() == 22 and Chart.read(numbered).played_count() == 22
}

test "a call plays its section with its repeats and endings" {
  expect played_lines(["[Verse] |: Am | G |1. F :|2. E7 |", "[Dub] |: C :| x3", "Verse:", "[Dub]"])
    == "Am|G|F|Am|G|E7|C|C|C|Am|G|F|Am|G|E7|C|C|C"
}

test "a called bar has the position of its written bar, and its section's own name" {
  chart = Chart.read("[Verse] | C |\n[Dub] | G |\n[VERSE]\n[Out] | F |")
  expect places_of(chart) == ["Verse 1:11", "Dub 2:9", "Verse 1:11", "Out 4:9"]
}

test "names match whatever their capitals and spaces, and in no other way" {
  for name in ["thème 2", "THèME   2", " Thème\t2 ", "Thème\u{a0}2"] {
    expect played_lines(["[Thème 2] | C |", "[{name}]"]) == "C|C"
  }

  for name in ["THÈME 2", "Theme 2", "Thème2", "Thème", "Thème 2.", "Thème 02"] {
    expect played_lines(["[Thème 2] | C |", "[{name}]"]) == "empty_section at 2:1"
  }
}

test "a call plays the nearest section above it" {
  expect played_lines(["[A] | C |", "[A]", "[B] | F |", "[A] | G |", "[A]", "[a]", "[A] | D |"])
    == "C|C|F|G|G|G|D"
  expect played_lines(["[A] | C |", "[B] | F |", "[A] | G |", "[B]", "[A x2]"]) == "C|F|G|F|G|G"
}

test "a call with no section above it is refused" {
  expect played_lines(["[Dub]", "[Verse] | C |", "[Dub] | G |"]) == "empty_section at 1:1"
  expect played_lines(["# no bars", " [Dub]", "[Dub]"]) == "empty_section at 2:2"
  expect played_lines(["[Verse] |: C |", "[Dub]"]) == "empty_section at 2:1"
}

test "a % keeps its chords in a call, and after one copies the call's last bar" {
  expect played_lines(["[A] | C |", "[B] | % | G |", "[Solo] | D |", "[B]", "[Tag] | % |"])
    == "C|C|G|D|C|G|G"
  expect played_lines(["[A] | C |", "[B] | F |", "[A]", "[C] |: % | G :|", "[C]"])
    == "C|F|C|C|G|C|G|C|G|C|G"
}

test "a call inside a repeat is refused" {
  expect played_lines(["[A] | C |", "[B] |: F |", "[A]", "[Tag] | G :|"]) == "call_in_repeat at 3:1"
  expect played_lines(["[A] | C |", "[B] |: F |1. G :|", "[A]", "[Tag] |2. D |"])
    == "call_in_repeat at 3:1"
  expect played_lines(["[A] | C |", "[B] |: F |1,3. G :|2,4. D |", "[A]", "[Tag] | E :|"])
    == "call_in_repeat at 3:1"
  expect played_lines(["[A] | C |", "[B] |: F | G |", "[A]", "[Tag] | D :| x1"])
    == "call_in_repeat at 3:1"
}

test "a repeat reaches no further than its last sign" {
  expect played_lines(["[A] | C |", "[B] |: F |1. G :|2. D |", "[A]"]) == "C|F|G|F|D|C"
  expect played_lines(["[A] | C |", "[B] |: F |1. G :|2. D |", "[A]", "[Tag] | % | E |", "[Tag]"])
    == "C|F|G|F|D|C|C|E|C|E"
  expect played_lines(["[A] |: F |1. G :|2. D | E |", "[A]", "[B] | C |"])
    == "F|G|F|D|E|F|G|F|D|E|C"
}

test "a call between a repeat sign and its bar is inside the repeat" {
  expect played_lines(["[A] | C |:", "[A]", "[B] | F :|"]) == "call_in_repeat at 2:1"
  for rest in ["[A]\n:|", "[A] :|", "[A] :|\n[C] | G |", "[A]\n[C] :| G |", "[A]\n[A]\n:|: G :|"] {
    expect played_lines(["[A] | C |", "[B] |: F |", rest]) == "call_in_repeat at 3:1"
  }
}

test "such a call is reported before an earlier one that has no section" {
  expect played("[A] | C |\n[Z]\n[B] | G |:\n[A]\n[C] | F :|") == "call_in_repeat at 4:1"
  expect played("[A] | C |\n[Z]\n[B] |: G |\n[A]\n[C] | F :|") == "empty_section at 2:1"
}

test "a sign goes with its bar, wherever a section's heading is" {
  expect played_lines(["[A] | C |:", "[B] | F :|", "[A]", "[B]"]) == "C|F|F|C|F|F"
  expect played_lines(["[A] |: C |", "[B] :| F |", "[A]", "[B]"]) == "C|C|F|C|C|F"
  expect played_lines(["[A] | C |", "[A] |:", "[B] | F :|"]) == "C|C|F|F"
}

test "a call doesn't hide an unmatched repeat" {
  expect played_lines(["[A] |: C |", "[A]"]) == "unclosed_repeat at 1:5"
  expect played_lines(["[A] | C |", "[A]", "[B] | F :|"]) == "unopened_repeat at 3:9"
  expect played_lines(["[A] | C |", "[A] :|"]) == "unopened_repeat at 2:5"
  expect played_lines(["[A] | C |:", "[A]", "[B] | F |"]) == "unclosed_repeat at 1:9"
}

test "a call plays part of a repeat once, and whole repeats in full" {
  expect played_lines(["[A] |: C |", "[B] | D :| E |: F :| G |: A |", "[C] | B :|", "[B]"])
    == "C|D|C|D|E|F|F|G|A|B|A|B|D|E|F|F|G|A"
  expect played_lines(["[A] |: C |", "[B] | D | E |", "[C] |1. F :|2. G |", "[B]"])
    == "C|D|E|F|C|D|E|G|D|E"
}

test "a call of part of a repeat is refused if it has a bar of an ending" {
  for name in ["A", "B", "C", "D"] {
    lines: List<Text> = ["[A] |: C |1. D |", "[B] | E |", "[C] | F :|", "[D] |2. G |", "[{name}]"]
    expect played_lines(lines) == "called_ending at 5:1"
  }
}

fn under_one_repeat(chorus: Str, last: Str) -> Text {
  played_lines(["[Verse] |: Am | G |", chorus, "[Dub] | Dm |", last])
}

test "one repeat can cover a verse and a chorus" {
  expect under_one_repeat("[Chorus] | F | E7 :|", "[Chorus x2]")
    == "Am|G|F|E7|Am|G|F|E7|Dm|F|E7|F|E7"
  expect under_one_repeat("[Chorus x2] | F | E7 :|", "[Chorus x2]") == "count_splits_repeat at 2:1"
  expect under_one_repeat("[Chorus] |1. F :|2. E7 |", "[Chorus x2]") == "called_ending at 4:1"
  expect under_one_repeat("[Chorus] |1. F :|2. E7 |", "[Verse]") == "Am|G|F|Am|G|E7|Dm|Am|G"
}

test "a call is rewritten in its place, with its name as typed" {
  source = "Key: C\nVerse  1: | C |\n\n# again\nverse 1:\n\n[Out] | G |\n[ OUT ]\n# fade\n"
  expect Chart.read(source).in_key("D").write()
    == "Key: D\n[Verse  1]\n| D |\n\n# again\n[verse 1]\n\n[Out]\n| A |\n[OUT]\n# fade\n"
}

test "calls are counted without unfolding, up to 2^63 bars" {
  source = "[A] |: C :| x4000000000000000000\n[A]"
  expect Chart.read(source).played_count() == 8_000_000_000_000_000_000
  expect played("{source}\n[A]") == "too_many_bars at 3:1"

  section = "[A] |: C :| x4000000000"
  expect Chart.read("{section}\n[A x1000000000]").played_count() == 4_000_000_004_000_000_000
  expect played("{section}\n[A x4000000000]") == "too_many_bars at 2:1"
}
