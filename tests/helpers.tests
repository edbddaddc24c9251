import ../chord_chart { Chart, PlayedBar }

// Returns the bars as they're played, as in "C F|G", or else the mistake and its position.
pub fn played(source: [u8]) -> Text {
  chart = Chart.read(source) catch mistake {
    return "{mistake.problem.name} at {mistake.at.line}:{mistake.at.column}"
  }

  bars_of(chart)
}

pub fn bars_of(chart: Chart) -> Text {
  unfolded(chart).map(bar => bar.symbols.map(symbol => symbol.name()).join(" ")).join("|")
}

pub fn unfolded(chart: Chart) -> List<PlayedBar> { chart.unfold(100_000) else [] }

// Returns where a chart's lines are refused, as `played` does, or else its bars with spaces between
// them. A chart that's accepted has to read back to the same bars and sections.
pub fn played_lines(lines: [Text]) -> Text {
  source = lines.join("\n")
  chart = Chart.read(source) catch _ { return played(source) }
  again = Chart.read(chart.write())
  expect bars_of(again) == bars_of(chart) and again.write() == chart.write()
  expect unfolded(again).map(bar => bar.section) == unfolded(chart).map(bar => bar.section)
  expect chart.played_count() == unfolded(chart).size
  bars_of(chart).replace("|", " ")
}
