import ./helpers { played }

test "each pass takes its own ending" {
  expect played("|: C | F |1. G | G7 :|2. Am | C |") == "C|F|G|G7|C|F|Am|C"
  expect played("|:C|1.D:|2.E:|3.F||G|") == "C|D|C|E|C|F|G"
  expect played("|: C |\n| 1. D :|\n| 2. E |\n|: F :|") == "C|D|C|E|F|F"
  expect played("|: 1 |1.5^7 :| 2. 4 |") == "1|5^7|1|4"
}

test "an ending can serve several passes" {
  mark = each("1-3.", "1.-3.", "1,2,3.", "1, 2, 3.", "1.2.3.", "1., 2., 3.", "3,1-2.")
  expect played("|: C | {mark} D :| 4. E |") == "C|D|C|D|C|D|C|E"
}

test "endings can alternate" {
  expect played("|: C |1,3. D :|2,4. E :| F |") == "C|D|C|E|C|D|C|E|F"
  expect played("|: C |1,3. D :|2. E :| F |") == "C|D|C|E|C|D|F"
}

test "a lone ending is skipped on the last pass" {
  expect played("|: C |1. D :| E |") == "C|D|C|E"
  expect played("|: C |1,2. D :|") == "C|D|C|D|C"
}

test "a count has to agree with the endings" {
  expect played("|: C |1,2. D :| x3 |3. E |") == "C|D|C|D|C|E"
  expect played("|: C |1. D :| x2") == "C|D|C"
  expect played("|: C |1. D :| x4 |2. E |") == "wrong_count at 1:12"
}

test "an unreachable ending is reported at its mark" {
  expect played("| C |1. D |") == "unreachable_ending at 1:6"
  expect played("|: C :|2. D |") == "unreachable_ending at 1:8"
  expect played("|: C |2. D :|") == "unreachable_ending at 1:7"
  expect played("|: C |1. D :|3. E |") == "unreachable_ending at 1:14"
  expect played("|: C |1. D :|1. E |") == "unreachable_ending at 1:14"
  expect played("|: C |1. D |2. E :|") == "unreachable_ending at 1:13"
  expect played("|: C |1. D :|2,3. E |") == "unreachable_ending at 1:14"
  expect played("|: C |1. D :|2-3. E |") == "unreachable_ending at 1:14"
  expect played("|: C |1. D :|2. E |\n|3. F |") == "unreachable_ending at 2:2"
  expect played("|: C |1. D :| E |2. F |") == "unreachable_ending at 1:18"
  expect played("|: C |1,3. D :|2,4. E |") == "unreachable_ending at 1:7"
}

test "endings don't hide an unmatched repeat" {
  expect played("|: C |1. D |2. E |") == "unclosed_repeat at 1:1"
  expect played("|: C |1. D :|2. E |\n| F | G :|{each("", " x2")}") == "unopened_repeat at 2:9"
}

test "a mark that can't be followed is reported" {
  expect played("|: C | {each("0.", "3-1.", "1,,2.", "1...", "99999999999999999999.")} D :|")
    == "bad_ending at 1:8"
  expect played("|: C 1. D :|") == "bad_ending at 1:6"
  expect played("|: 1. C :|2. D |") == "empty_repeat at 1:4"
  expect played("|: C |1. :|") == "empty_bar at 1:7"
  expect played("|: C |1. D :|2.") == "empty_bar at 1:14"
  expect played("|: C |1-9223372036854775807. D :|") == "too_many_bars at 1:7"
  expect played("|: C |1-9223372036854775806. D :|1. E |") == "unreachable_ending at 1:34"
}
