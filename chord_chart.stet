// Reads a typed chord chart, unfolds it into played bars, and rewrites it in another key or as
// numbers.

import ./chart/mistakes { Mistake, Position, Problem }
import ./chart/reader { read_sheet }
import ./chart/sheet { Sheet, Symbol }

// A chart that has been read and found playable.
pub type Chart { sheet: Sheet }

// `at` is where the bar is written in the text that was read. The rest is borrowed from the chart,
// so it can be used only until that's freed.
pub data PlayedBar { at: Position, symbols: [Symbol] }

// Reads a chart from the bytes of its file, or fails with a mistake that it has.
export fn Chart.read(source: [u8]) -> Chart fails Mistake { Chart { sheet: read_sheet(source) } }

// Says what's wrong, in words for whoever typed the chart.
export fn describe_problem(problem: Problem) -> Str { problem.message }

// Returns the bars in playing order.
export fn Chart.unfold(self) -> List<PlayedBar> {
  var played = List<PlayedBar>()
  for bar in @sheet.bars { played.push(PlayedBar { at: bar.at, symbols: bar.symbols }) }
  played
}
