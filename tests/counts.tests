// A count is either obeyed or reported. A heading's words repeat nothing, so one there is reported.

import ../chord_chart { Chart }
import ./helpers { played, unfolded }

fn with_heading(heading: Str) -> Text { "Key: Am\n{heading}\n| Am | G |\n" }

test "a count in a heading is reported" {
  heading = each(
    "[Chorus x2]",
    "[Chorus x 2]",
    "[Chorus(x2)]",
    "[Chorus (2 x)]",
    "[Chorus-2x]",
    "Chorus X 2:",
  )
  expect played(with_heading(heading)) == "stray_count at 2:1"
}

test "a number by a word with an x isn't a count" {
  name = each("Verse 2", "Mix 2", "Sax2", "2 Xylophones")
  expect unfolded(Chart.read(with_heading("[{name}]"))).map(bar => bar.section) == [name, name]
}
