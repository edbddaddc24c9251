// Reads a typed chord chart, unfolds it into played bars, and rewrites it in another key or as
// numbers.

import ./chart/mistakes { Mistake, Position, Problem }
import ./chart/reader { read_sheet }
import ./chart/sheet { Sheet, Symbol }

// A chart that has been read and found playable.
pub type Chart { sheet: Sheet }

// `section` is empty before the first heading, and `at` is where the bar is written in the text
// that was read. The section and the symbols are borrowed from the chart, so don't free that first.
pub data PlayedBar { section: Str, at: Position, symbols: [Symbol] }

// Reads a chart from the bytes of its file, or fails with a mistake that it has.
export fn Chart.read(source: [u8]) -> Chart fails Mistake { Chart { sheet: read_sheet(source) } }

// Says what's wrong, in words for whoever typed the chart.
export fn describe_problem(problem: Problem) -> Str { problem.message }

// Returns the chart's key, such as Bb or F#m, or none if it has no Key line.
export fn Chart.key_name(self) -> Text? { @sheet.key.map(key => key.name()) }

// Returns the bars in playing order.
export fn Chart.unfold(self) -> List<PlayedBar> {
  var played = List<PlayedBar>(), section: Str = ""
  for bar in @sheet.bars {
    if bar.heading() is some(name) { section = name }
    played.push(PlayedBar { section, at: bar.at, symbols: bar.symbols })
  }

  played
}
