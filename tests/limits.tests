// Guesses that README.md gives as limits, and that the owner wants left as they are.

import ../chord_chart { Chart }
import ./helpers { bars_of, played, sections_of }

test "a colon after a letter makes a field, even if it was meant for a repeat" {
  expect Chart.read("Key: Am\nI: Am G :I\n| F |").in_key("Cm").write()
    == "Key: Cm\nI: Am G :I\n| Ab |\n"
}

test "a count or a jump in another form is only a name" {
  name = each("Chorus 2 times", "Chorus *2", "DS")
  expect sections_of(Chart.read("[{name}]\n| C |")) == [name]
}

test "a minor key's numbers go by the natural minor scale" {
  expect bars_of(Chart.read("Key: Am\n| 7 | b7 |").in_key("Am")) == "G|F#"
}

test "in numbers, an ending with no full stop is a chord" {
  expect played("|: 4 |1 5 :|2 1 |") == "4|1 5|4|1 5|2 1"
}

test "a flat straight after a letter is the root's" {
  expect bars_of(Chart.read("Key: Bb\n| Bbb5 | Bb(b5) |").in_key("C")) == "B5|C(b5)"
}

test "a page break or a soft line break doesn't end a comment" {
  expect played("# horns{each("\u{b}", "\u{c}", "\u{2028}")}| F |\n| C |") == "C"
}

test "a zero-width space after a heading's colon makes a field" {
  chart = Chart.read("Key: Am\nVerse x2:\u{200b}\n| Am | G |")
  expect bars_of(chart) == "Am|G" and sections_of(chart) == ["", ""]
  expect chart.in_key("Cm").write() == "Key: Cm\nVerse x2:\u{200b}\n| Cm | Bb |\n"
  expect played("| Am |\nVerse x2:\u{200b}\n| G |") == "late_field at 2:1"
}
