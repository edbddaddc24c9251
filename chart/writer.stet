// Writes a Sheet as text, with its bar lines aligned.

import ../music/keys { Key }
import ./sheet { Bar, EndingMark, Line, Sheet }

// A bar that's wider than a page can't be aligned, so it juts out and doesn't widen its column.
const page_width = 80

// What goes between two strokes. `opening` and `closing` touch them, and may be empty.
type Cell { opening: Str, content: Text, closing: Str }

// The room that each part of a cell gets.
type Column { opening: Size = 0, content: Size = 0, closing: Size = 0 }

type Row { above: [Line], cells: List<Cell>, count: Int? }

pub fn write_sheet(sheet: Sheet) -> Text {
  rows = split_rows(sheet.bars)
  columns = measure(rows)

  var lines = List<Text>()
  for row in rows {
    add_lines(edit lines, row.above, sheet.key)
    lines.push(row_text(row, columns))
  }

  add_lines(edit lines, sheet.below, sheet.key)
  if lines.last() is some(last) and not last.is_empty() { lines.push("") }
  lines.join("\n")
}

// The typist's rows are kept, since they show the phrases. A count ends a row too, as it would
// push the bars after it out of line.
fn split_rows(bars: [Bar]) -> List<Row> {
  var rows = List<Row>(), row = Row { above: [], cells: [], count: none }
  for index, bar in bars {
    if row.cells.is_empty() { row.above = bar.above }
    row.count = bar.closes?.times
    next = bars.get(index + 1)
    ends_row = row.count is not none or (next?.starts_row else true)
    row.cells.push(cell_of(bar, is_before_repeat: not ends_row and next?.opens is not none))
    if ends_row {
      rows.push(replace(edit row, Row { above: [], cells: [], count: none }))
    }
  }

  rows
}

fn cell_of(bar: Bar, is_before_repeat: Bool) -> Cell {
  var words = List<Text>()
  if bar.ending is some(mark) { words.push(mark_text(mark)) }
  if bar.is_simile { words.push("%") }
  for symbol in bar.symbols { words.push(symbol.name()) }

  // A repeat sign takes the place of a double line.
  is_double = bar.has_double_line and not is_before_repeat
  Cell {
    opening: if bar.opens is none { "" } else { ":" },
    content: words.join(" "),
    closing: if bar.closes is not none { ":" } else if is_double { "|" } else { "" },
  }
}

fn mark_text(mark: EndingMark) -> Text {
  ranges: List<Text> = mark.passes.map(passes => {
    if passes.first == passes.last { "{passes.first}" } else { "{passes.first}-{passes.last}" }
  })

  "{ranges.join(",")}."
}

fn measure(rows: [Row]) -> List<Column> {
  claim every row in rows { row.cells.size <= result.size }

  var columns = List<Column>()
  for row in rows {
    for index, cell in row.cells {
      if index >= columns.size { columns.push(Column {}) }
      edit column = columns[index]
      column.opening = max(column.opening, cell.opening.size)
      column.closing = max(column.closing, cell.closing.size)
      width = cell.content.char_count()
      if width <= page_width { column.content = max(column.content, width) }
    }
  }

  columns
}

fn row_text(row: Row, columns: [Column]) -> Text {
  require row.cells.size <= columns.size

  var text: Text = "|"
  for index, cell in row.cells {
    column = columns[index]
    padding = " ".repeat(max(column.content - cell.content.char_count(), 0))
    text.add("{cell.opening.pad_end(column.opening)} {cell.content}{padding} ")
    text.add("{cell.closing.pad_start(column.closing)}|")
  }

  if row.count is some(count) { text.add(" x{count}") }
  text
}

// Several blank lines become one, and any at the top of the chart are dropped.
fn add_lines(edit lines: List<Text>, added: [Line], key: Key?) {
  for line in added {
    match line {
      :blank => if lines.last() is some(last) and not last.is_empty() { lines.push("") }
      :remark(text) => lines.push(text)
      :heading(name) => lines.push("[{name}]")
      :key => if key is some(known) { lines.push("Key: {known.name()}") }
    }
  }
}
