// The text that's written for a sheet, apart from its padding and its blank lines. Only claims use
// these. The writer claims to give such a text, and the reader to get the sheet back from any such.

part proofs/layout

import ../music/keys { WrittenKey }
import ./reader { are_writable, is_line }
import ./sheet { Bar, Heading, Line, Passes, Sheet }

// Words

pub spec fn words_of(text: [u8]) -> [[u8]] { text.parts(' ').filter(part => not part.is_empty()) }

pub spec fn range_word(passes: Passes) -> [u8] {
  if passes.first == passes.last {
    decimal(passes.first)
  } else {
    decimal(passes.first) + "-" + decimal(passes.last)
  }
}

pub spec fn mark_word(ranges: [Passes]) -> [u8] {
  ranges.map(passes => range_word(passes)).join(",") + "."
}

// A bar's ending mark and its %, if it has them.
pub spec fn lead_words(bar: Bar) -> [[u8]] {
  mark: [[u8]] = if bar.ending is some(own) { [mark_word(own.passes)] } else { [] }
  if bar.is_simile { mark + ["%".bytes] } else { mark }
}

pub spec fn bar_words(bar: Bar) -> [[u8]] {
  lead_words(bar) + bar.symbols.map(symbol => symbol.text())
}

// Rows

pub spec fn ends_row(bars: [Bar], index: Int) -> Bool {
  bars.get(index)?.closes?.times is not none or bars.get(index + 1)?.starts_row != false
}

// The bar after the row that this one is in.
pub spec fn row_end(bars: [Bar], index: Int) -> Int {
  decreases bars.size - index

  if ends_row(bars, index) { index + 1 } else { row_end(bars, index + 1) }
}

pub spec fn opening_of(bars: [Bar], index: Int) -> [u8] {
  if bars.get(index)?.opens is none { "" } else { ":" }
}

pub spec fn closing_of(bars: [Bar], index: Int) -> [u8] {
  bar = bars.get(index) else return ""
  if bar.closes is not none { return ":" }
  is_before_repeat = not ends_row(bars, index) and bars.get(index + 1)?.opens is not none
  if bar.has_double_line and not is_before_repeat { "|" } else { "" }
}

pub spec fn line_after(bars: [Bar], index: Int) -> [u8] {
  if ends_row(bars, index) {
    closing_of(bars, index) + "|"
  } else {
    closing_of(bars, index) + "|" + opening_of(bars, index + 1)
  }
}

pub spec fn count_words(count: Int?) -> [[u8]] {
  if count is some(times) { ["x" + decimal(times)] } else { [] }
}

// The rest of a row, from the bar line after this bar.
pub spec fn words_after(bars: [Bar], index: Int) -> [[u8]] {
  decreases bars.size - index

  [line_after(bars, index)]
    + if ends_row(bars, index) {
      count_words(bars.get(index)?.closes?.times)
    } else {
      bar_words(bars[index + 1]) + words_after(bars, index + 1)
    }
}

pub spec fn row_words(bars: [Bar], first: Int) -> [[u8]] {
  require 0 <= first < bars.size

  ["|" + opening_of(bars, first)] + bar_words(bars[first]) + words_after(bars, first)
}

// Its only white space is the plain space. It has neither the first byte of a byte order mark, nor
// the second of another Unicode space.
pub spec fn has_row_bytes(text: [u8]) -> Bool {
  every c in text { c >= ' ' and c is not 0xef | 0x80 | 0x81 | 0x9a | 0xa0 }
}

// Lines

pub spec fn unplaced(line: Line) -> Line {
  if line is :heading(heading) {
    :heading(Heading { name: heading.name, times: heading.times })
  } else {
    line
  }
}

// What a text shows of some lines, which leaves out the blank ones and where a heading was read.
pub spec fn shown(lines: [Line]) -> [Line] {
  lines.filter(line => line is not :blank).map(line => unplaced(line))
}

// The lines before a bar, or after the last.
pub spec fn lines_above(sheet: Sheet, index: Int) -> [Line] {
  if sheet.bars.get(index) is some(bar) { bar.above } else { sheet.below }
}

pub spec fn heading_words(heading: Heading) -> [u8] {
  if heading.times is some(times) {
    heading.name.bytes + " x" + decimal(times)
  } else {
    heading.name.bytes
  }
}

pub spec fn line_text(line: Line, key: WrittenKey?) -> [u8] {
  match line {
    :blank => ""
    :remark(text) => text.bytes
    :heading(heading) => "[" + heading_words(heading) + "]"
    :key => if key is some(known) { "Key: " + known.text() } else { "" }
  }
}

// So many of a sheet's bars, and then so many of the lines above the next.
pub spec data Progress { bars: Int, lines: Int }

// It's none if the line isn't the one that comes next.
pub spec fn advance(sheet: Sheet, done: Progress, line: [u8]) -> Progress? {
  if line.is_empty() { return done }
  if not (is_utf8(line) and is_line(line)) { return none }
  if shown(lines_above(sheet, done.bars)).get(done.lines) is some(next) {
    return if line == line_text(next, sheet.key) {
      Progress { ..done, lines: done.lines + 1 }
    } else {
      none
    }
  }

  is_row = 0 <= done.bars < sheet.bars.size
    and line[0] == '|'
    and has_row_bytes(line)
    and words_of(line) == row_words(sheet.bars, done.bars)
  if is_row { Progress { bars: row_end(sheet.bars, done.bars), lines: 0 } } else { none }
}

pub spec fn progress_of(sheet: Sheet, lines: [[u8]]) -> Progress? {
  last = lines.last() else return Progress { bars: 0, lines: 0 }
  done = progress_of(sheet, lines[..lines.size - 1]) else return none
  advance(sheet, done, last)
}

pub spec fn is_written(text: [u8], sheet: Sheet) -> Bool {
  not text.has('\r')
    and not text.contains("\u{feff}")
    and progress_of(sheet, text.parts('\n'))
      == Progress { bars: sheet.bars.size, lines: shown(sheet.below).size }
}
