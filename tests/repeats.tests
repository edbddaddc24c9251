import ../chord_chart { Chart }
import ./helpers { played, sections_of }

test "a repeat is played twice" {
  expect played(each("| C |: F | G :| A |", "C ||:F|G:|| A", "| C |:\n| F | G\n:| A"))
    == "C|F|G|F|G|A"
}

test "one repeat can follow another" {
  source = each("|: C :|: F :|", "|: C :||: F :|", "|: C :|  |: F :|", "|: C :|\n|: F :|")
  expect played(source) == "C|C|F|F"
  expect played("| C || |: F :|") == "C|F|F"
}

test "a count is how many times a repeat is played in all" {
  expect played("|: C :|{each(" x3", "x3", " 3x", " (X3)", " ×3")} | F |") == "C|C|C|F"
  expect played("|: C :| x1 F") == "C|F"
  expect played("|: 1 :| 3x |: 4 :|") == "1|1|1|4|4"
}

test "a repeat can span sections" {
  chart = Chart.read("[A]\n|: C |\n[B]\n| F :|")
  expect sections_of(chart) == ["A", "B", "A", "B"]
}

test "an unmatched repeat is reported at its sign" {
  expect played("| C |\n| F |: G | C |") == "unclosed_repeat at 2:5"
  expect played("|: C |: F :|") == "unclosed_repeat at 1:1"
  expect played("|: C :|: F |") == "unclosed_repeat at 1:7"
  expect played("| C |:") == "unclosed_repeat at 1:5"
  expect played("| C | F :|") == "unopened_repeat at 1:9"
  expect played("|: C :| F :|") == "unopened_repeat at 1:11"
  expect played("|: C :|\n:| F") == "unopened_repeat at 2:1"
  expect played(":| C") == "unopened_repeat at 1:1"
}

test "two repeats can't open at one bar" {
  expect played("| C |:\n|: F :|") == "unclosed_repeat at 1:5"
}

test "a repeat needs bars" {
  expect played("|: :|") == "empty_bar at 1:1"
  expect played("| C |:\n:|") == "empty_bar at 1:5"
  expect played("|: C |  :|") == "empty_bar at 1:6"
  expect played("| C |  |: F :|") == "empty_bar at 1:5"
}

test "a count that can't be followed is reported" {
  expect played("| C | x2") == "stray_count at 1:7"
  expect played("|: C x2 :|") == "stray_count at 1:6"
  expect played("|: C :|: x2 F :|") == "stray_count at 1:10"
  expect played("|: C :| x2 x3") == "stray_count at 1:12"
  expect played("[Chorus] x2 | C |") == "stray_count at 1:10"
  expect played("|: C :| x0") == "bad_count at 1:9"
  expect played("|: C :| x99999999999999999999") == "bad_count at 1:9"
  expect played("|: C | F :| x9223372036854775807") == "too_many_bars at 1:10"
  expect played("| C |: F :| x9223372036854775807") == "too_many_bars at 1:10"
  expect played("|: C :| x9223372036854775807 F") == "too_many_bars at 1:30"
}

test "a huge repeat is counted, and only unfolded up to the caller's limit" {
  huge = Chart.read("|: C | F :| x4000000000")
  expect huge.played_count() == 8_000_000_000 and huge.unfold(1_000_000) is none

  small = Chart.read("|: C | F :|")
  expect small.unfold(3) is none and small.unfold(4) is not none
}

test "% is played as the bar before it" {
  expect played("| C G | % |\n| % | F |") == "C G|C G|C G|F"
  expect played("| C |: % | F :|") == "C|C|F|C|F"
  expect played("|: C | F |1. G :|2. % |") == "C|F|G|C|F|F"
  expect played("|: C | F |1. G :| % |") == "C|F|G|C|F|F"
}

test "a % with nothing to repeat, or with company, is reported" {
  expect played("|: % | C :|") == "stray_simile at 1:4"
  expect played("| C | F % |") == "stray_simile at 1:9"
  expect played("| C | % F |") == "stray_simile at 1:7"
}
