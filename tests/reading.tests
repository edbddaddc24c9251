import ../chord_chart { Chart }
import ./helpers { bars_of, played, sections_of, unfolded }

test "bars are read with or without spaces and outer bar lines" {
  expect played(each("| C | F G7/B |", "|C|F G7/B|", "C | F\tG7/B", "|| C ||\n\n| F G7/B"))
    == "C|F G7/B"
}

test "a bar can have beats and silence" {
  expect played("| C / . G | F/A/// | N.C. | NC // |") == "C / / G|F/A / / /|N.C.|N.C. / /"
}

test "silence can be typed in three ways" {
  expect played("| C {each("N.C.", "N.C", "NC")} |") == "C N.C."
}

test "a chart can be in numbers" { expect played("| 1 6m | 4/6 57 | b7 |") == "1 6m|4/6 5^7|b7" }

test "numbers that could be read two ways are one chord, or an ending" {
  expect played("| 45 | 2-5 | 4/4 |") == "4^5|2-5|4/4"
  expect played("|: 4 | 1. . . :|") == "4|/ /|4"
}

test "each bar knows where it's written, whatever ends the lines" {
  end = each("\n", "\r\n", "\r")
  chart = Chart.read("\u{feff}| B♭ | F |{end}{end}  | G |{end}")
  expect unfolded(chart).map(bar => (bar.at.line, bar.at.column)) == [(1, 3), (1, 8), (3, 5)]
}

test "what can't be read is reported where it is" {
  expect played("") == "no_bars at 1:1"
  expect played("|\n") == "no_bars at 1:1"
  expect played("| C |\n| F Hm |") == "unknown_symbol at 2:5"
  expect played("| C | D.S. al Coda |") == "unknown_symbol at 1:7"
  expect played("| C |\n  F G") == "unknown_line at 2:3"
  expect played("| C |   | F |") == "empty_bar at 1:5"
  expect played("| C |2 G |") == "mixed_notation at 1:6"
  expect played("| 1 | G |") == "mixed_notation at 1:7"
  expect played(concat(["| C |\n| B♭", [u8(0xb0)], " |"])) == "not_utf8 at 2:5"
}

test "each bar knows its section" {
  chart = Chart.read("| C |\n[Intro]\n| F |\n\nVerse 1:\n| G | C |\n[ Dub ] | C |\nOut: F | C")
  expect sections_of(chart) == ["", "Intro", "Verse 1", "Verse 1", "Dub", "Out", "Out"]
}

test "fields and comments aren't bars" {
  source = "Title: Bad Man Bass\nSide: A\nkey: F# minor\n#1 in 1968\n| F#m |\n# tag: | D | E |"
  expect played(source) == "F#m"
  expect Chart.read(source).key_name() == "F#m"
  expect Chart.read("| C |").key_name() is none
  expect played("#4dim | 5") == "#4dim|5"
}

test "a comment needs no space after its #" {
  expect played("#horns in\n#4dim 5\n| C |\n#2nd time: | F |") == "C|F"
}

test "a row that begins with a double sharp isn't a comment" {
  expect played("| 1 |\n##4 | 6m |") == "1|##4|6m"
}

test "a row is played alike without its first bar line, whatever chord it begins with" {
  quality = each("", "m7", "dim", "6/9")
  for sign in ["", "#", "##", "b", "bb", "♯", "♯♯", "♭", "♭♭"] {
    letters = "ABCDEFG".char_list().map(letter => "{letter}{sign}")
    numbers = "1234567".char_list().map(degree => "{sign}{degree}")
    for root in letters + numbers {
      row = "{root}{quality} | N.C. |"
      expect played("| N.C. |\n{row}") == bars_of(Chart.read("| N.C. |\n| {row}"))
    }
  }
}

test "a heading or a field that would hide bars is reported" {
  expect played("[Verse]\n| C |\n [Chorus]\n[Out]\n| C |") == "empty_section at 3:2"
  expect played("| C |\nChorus:\n") == "empty_section at 2:1"
  expect played("Intro: C F G\n| C |") == "unknown_line at 1:8"
  expect played("[Intro]  C F G") == "unknown_line at 1:10"
  expect played("| C |\nChorus: as before") == "late_field at 2:1"
  expect played("[Intro\n| C |") == "unknown_line at 1:1"
  expect played("[Café] | C | H |") == "unknown_symbol at 1:14"
}

test "a chart has one key, before its bars" {
  expect played("Key:  H\n| C |") == "unknown_key at 1:7"
  expect played("Key: C\n| C |\nKey: D\n| D |") == "second_key at 3:1"
  expect played("| C |\nKey: D\n| D |") == "late_field at 2:1"
}

test "a Key: line is judged for being a second one, then for its key, and then for its place" {
  expect played("Key: C\nKey: H\n| C |") == "second_key at 2:1"
  expect played("| C |\nKey: H") == "unknown_key at 2:6"
}

test "Key only names a section if it's in brackets" {
  expect played("Key: C | F |") == "unknown_key at 1:6"
  expect played("Key:\n| C |") == "unknown_key at 1:5"
  expect played("[Key] | C |") == "C" and sections_of(Chart.read("[Key] | C |")) == ["Key"]
}
