// A colon in a timing or a repeat sign mustn't turn a line of chords into a field or a heading.

import ../chord_chart { Chart }
import ./helpers { played }

test "a line of chords with a stray colon is reported" {
  line = each("Am G F E7 (0:15)", "0:15 Am G F E7", "/: Am / G :/", "‖: Am G :‖")
  expect played("Key: Am\n{line}\n| F | E7 |") == "unknown_line at 2:1"
}

test "a timing before a row adds no bar" {
  expect played("Key: C\nChorus 0:45 | 4 | 5 |") == "unknown_symbol at 2:1"
}

test "a field, a bracketed heading or a comment can have a timing" {
  source = "Time: 3:15\nTake 2: 1968\nKey: Am\n[Chorus 0:45]\n| Am | G |"
  expect Chart.read(source).in_key("Cm").write()
    == "Time: 3:15\nTake 2: 1968\nKey: Cm\n[Chorus 0:45]\n| Cm | Bb |\n"
  expect played("#: horns\n# 0:15\n[:] | Am |") == "Am"
}
