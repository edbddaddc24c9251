import ../chord_chart { Chart }
import ./helpers { bars_of, unfolded }

// Returns the chart with similes, without its padding. It has to play as its source does, and stay
// the same if it's rewritten again.
fn with_similes(source: Str) -> Text {
  chart = Chart.read(source)
  rewritten = chart.with_similes()
  text = rewritten.write()
  expect unfolded(rewritten) == unfolded(chart) and bars_of(Chart.read(text)) == bars_of(chart)
  expect rewritten.played_count() == chart.played_count()
  expect rewritten.with_similes().write() == text
    and Chart.read(text).with_similes().write() == text
  text.lines().map(line => line.words().list().join(" ")).join("\n")
}

test "a bar is compared with the one before it, on its row or the row above" {
  source = """
    Key: Am
    [Verse]
    | Am7 | Am7 | Am7 | G/B |
    | G/B | Am7 | Dm | Dm ||
    """
  expected = """
    Key: Am
    [Verse]
    | Am7 | %   | %  | G/B  |
    | %   | Am7 | Dm | %   ||

    """
  expect Chart.read(source).with_similes().write() == expected
}

test "bars are the same if the library writes them alike" {
  expect with_similes("| B♭ . . F | Bb / / F | Bb F | N.C. | N.C. |")
    == "| Bb / / F | % | Bb F | N.C. | % |"
  expect with_similes("| 57 | 5^7 | ♭7 | b7 |") == "| 5^7 | % | b7 | % |"

  source = each("| A# | Bb | Cm | C- | C-/G |", "| C F | F C | F | F / | C7♭9 | C7b9 |", "| C |")
  expect with_similes(source) == source
}

test "a typed % stays, and the next bar is compared with what it stands for" {
  expect with_similes("| C | % | C | F | % | G |") == "| C | % | % | F | % | G |"
  expect with_similes("|: C | F |1. G :|2. % | F |") == "|: C | F | 1. G :| 2. % | % |"
  expect with_similes("|: C | F |1. G :|2. % | G |") == "|: C | F | 1. G :| 2. % | G |"
}

test "after a call, a typed % stands for the call's last bar" {
  song = "[A]\n|: C | 1. D :|\n[B]\n| F |\n[A]\n[Tag]"
  expect with_similes("{song}\n| % | C |") == "{song}\n| % | % |"
  expect with_similes("{song}\n| % | F |") == "{song}\n| % | F |"
}

test "a section's first bar keeps its chords" {
  chart = Chart.read("[Dub] |: Gm | Gm :| x4\n[Tag x2] | Gm | Gm |\n[Dub]")
  expected = """
    [Dub]
    |: Gm | % :| x4
    [Tag x2]
    |  Gm | %  |
    [Dub]

    """
  expect chart.with_similes().write() == expected
}

test "a bar keeps its chords if it opens a repeat" {
  expect with_similes("| C |: C | F :|") == "| C |: C | F :|"
  expect with_similes("| C |: C | C | F :|") == "| C |: C | % | F :|"
  expect with_similes("| C |: % | C :|") == "| C |: % | % :|"
}

test "a bar keeps its chords if it begins with a beat" {
  expect with_similes("| F | / G | . G |") == "| F | / G | / G |"
  expect with_similes("| F | / G | / G | G / | G / |") == "| F | / G | / G | G / | % |"
  expect with_similes("| F | / G | % | / G |") == "| F | / G | % | / G |"
}

test "no other line or sign stops a %" {
  expect with_similes("Title: Dub\n| C ||\n\n# horns in\n| C |\n# fade")
    == "Title: Dub\n| C ||\n\n# horns in\n| % |\n# fade"
  expect with_similes("| C |: C | F :| F |") == "| C |: C | F :| % |"
}

test "a bar keeps its chords if a % would be played as others" {
  source = each(
    "|: C | F | 1. G :| 2. G |",
    "|: C | F | 1. G :| G |",
    "|: C | F | 1. G :|: G :|",
    "|: C | 2. F | 1. G :| G |",
    "|: C | 1,3. F :| 2. G :| G |",
  )
  expect with_similes(source) == source
}

test "around an ending, a % needs both the bar written before and the bar played before" {
  expect with_similes("|: C | G |1. G :|2. G |") == "|: C | G | 1. % :| 2. % |"
  expect with_similes("|: C | G |1. F | G :| G |") == "|: C | G | 1. F | G :| % |"
  expect with_similes("|: C |1. F :|2. G | G |") == "|: C | 1. F :| 2. G | % |"
  expect with_similes("|: C | F |1. G :|2. F |") == "|: C | F | 1. G :| 2. F |"
}

test "a chart that's too long to unfold is rewritten" {
  expect with_similes(
    "[A] |: C | C |1-4000000000. G :| G |\n[B] | F |\n[A x1000000]\n[C] | % | G |"
  ) == "[A]\n|: C | % | 1-4000000000. G :| G |\n[B]\n| F |\n[A x1000000]\n[C]\n| % | % |"
}

test "a key keeps its spelling until the chart is transposed or numbered" {
  source = "Key: D♭ minor\n| Dbm | Dbm | Gbm | Ab7 |"
  expect with_similes(source) == "Key: Dbm\n| Dbm | % | Gbm | Ab7 |"
  expect Chart.read(source).key_name() == "Dbm"

  for chart in [Chart.read(source).with_similes(), Chart.read(with_similes(source))] {
    expect chart.key_name() == "Dbm"
    expect chart.in_numbers().write() == "Key: C#m\n| 1m | % | 4m | 5^7 |\n"
    expect chart.in_key("Dbm").write() == "Key: C#m\n| C#m | % | F#m | G#7 |\n"
  }
}

test "similes go with the other ways of rewriting, which add none" {
  chart = Chart.read("Key: C\n| G7 | G7 | C |")
  expect chart.with_similes().in_numbers().write() == "Key: C\n| 5^7 | % | 1 |\n"
  expect chart.in_numbers().with_similes().write() == "Key: C\n| 5^7 | % | 1 |\n"
  expect chart.with_similes().in_key("D").write() == "Key: D\n| A7 | % | D |\n"
  expect chart.in_key("D").with_similes().write() == "Key: D\n| A7 | % | D |\n"
  expect chart.in_key("D").write() == "Key: D\n| A7 | A7 | D |\n"
  expect chart.in_numbers().write() == "Key: C\n| 5^7 | 5^7 | 1 |\n"
}

test "each rewritten text can be read, and rewritten in another way" {
  source = """
    Title: Studio Rock
    Key: A#
    [Verse] |: A# | A# |1. D#/G :|2. F7 ||
    [Dub x2] | Cm7 | Cm7 |
    verse:
    """
  shortened = Chart.read(source).with_similes().write()
  numbered = Chart.read(shortened).in_numbers().write()
  moved = Chart.read(numbered).in_key("G").write()
  expected = """
    Title: Studio Rock
    Key: G
    [Verse]
    |: G   | % | 1. C/E :| 2. D7 ||
    [Dub x2]
    |  Am7 | % |
    [verse]

    """
  expect shortened.lines()[1] == "Key: A#" and numbered.lines()[1] == "Key: Bb"
  expect moved == expected
  for text in [shortened, numbered, moved] { expect unfolded(Chart.read(text)).size == 16 }
}
