import ../chord_chart { Chart, PlayedBar }

// Returns the bars as they're played, as in "C F|G", or else the mistake and its position.
pub fn played(source: [u8]) -> Text {
  chart = Chart.read(source) catch mistake {
    return "{mistake.problem.name} at {mistake.at.line}:{mistake.at.column}"
  }

  bars_of(chart)
}

pub fn bars_of(chart: Chart) -> Text {
  unfolded(chart).map(bar => bar.symbols.map(symbol => symbol.name()).join(" ")).join("|")
}

pub fn unfolded(chart: Chart) -> List<PlayedBar> { chart.unfold(100_000) else [] }
