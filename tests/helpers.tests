import ../chord_chart { Chart, PlayedBar }

// Returns the bars as they're played, as in "C F|G", or else the mistake and its position. A chart
// that's accepted has to count its bars rightly, and to read back.
pub fn played(source: [u8]) -> Text {
  chart = Chart.read(source) catch mistake {
    return "{mistake.problem.name} at {mistake.at.line}:{mistake.at.column}"
  }

  expect chart.played_count() == unfolded(chart).size
  expect_read_back(chart)
  bars_of(chart)
}

pub fn played_lines(lines: [Text]) -> Text { played(lines.join("\n")) }

pub fn bars_of(chart: Chart) -> Text {
  unfolded(chart).map(bar => bar.symbols.map(symbol => symbol.name()).join(" ")).join("|")
}

// Returns each played bar's section.
pub fn sections_of(chart: Chart) -> List<Text> { unfolded(chart).map(bar => "{bar.section}") }

// Returns each played bar's section and position, as in "Verse 3:4".
pub fn places_of(chart: Chart) -> List<Text> {
  unfolded(chart).map(bar => "{bar.section} {bar.at.line}:{bar.at.column}")
}

pub fn unfolded(chart: Chart) -> List<PlayedBar> { chart.unfold(100_000) else [] }

// What's written for the chart has to have its bars, sections and key, and be written alike again.
pub fn expect_read_back(chart: Chart) {
  text = chart.write()
  again = Chart.read(text)
  expect bars_of(again) == bars_of(chart) and sections_of(again) == sections_of(chart)
  expect again.key_name() == chart.key_name() and again.write() == text
}
