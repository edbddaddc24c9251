// Writes a Sheet as text, with its bar lines aligned.

part proofs/writer

import ./layout {
  Progress, advance, bar_words, closing_of, count_words, ends_row, has_row_bytes, is_word,
  is_written, lead_words, line_text, lines_above, mark_word, opening_of, progress_of, row_end,
  row_words, shown, space_parts_words, spaces_add_no_word, unplaced, word_is_one, words_after,
  words_of,
}
import ./reader { are_writable, is_clean, is_line, is_writable }
import ./sheet { Bar, EndingMark, Heading, Line, Sheet }

// A bar that's wider than a page can't be aligned, so it juts out and doesn't widen its column.
const page_width = 80

// What goes between two strokes. `opening` and `closing` touch them, and may be empty.
type Cell { opening: Str, content: Text, closing: Str }

// The room that each part of a cell gets.
type Column { opening: Size = 0, content: Size = 0, closing: Size = 0 }

type Row { above: [Line], cells: List<Cell>, count: Int? }

pub fn write_sheet(sheet: Sheet) -> Text {
  proved require is_writable(sheet)
  claim is_written(result, sheet)

  rows = split_rows(sheet.bars)
  columns = measure(rows)

  var lines = List<Text>()
  for done, row in rows {
    spec first = bars_in(rows[..done])

    invariant progress_of(sheet, bytes_of(lines)) == Progress { bars: first, lines: 0 }

    add_lines(edit lines, row.above, sheet)
    text = row_text(row, columns)
    proof row_is_next(sheet, row, first, text)
    lines.push(text)
  }

  add_lines(edit lines, sheet.below, sheet)
  if lines.last() is some(last) and not last.is_empty() { lines.push("") }
  proof lines_split_again(sheet, bytes_of(lines))
  lines.join("\n")
}

// The typist's rows are kept, since they show the phrases. A count ends a row too, as it would
// push the bars after it out of line.
fn split_rows(bars: [Bar]) -> List<Row> {
  proved require every bar in bars { has_writable_symbols(bar) }
  claim show(result, bars) and bars_in(result) == bars.size

  var rows = List<Row>(), row = Row { above: [], cells: [], count: none }
  for index, bar in bars {
    invariant show(rows, bars) and bars_in(rows) + row.cells.size == index
    invariant row.begins_at(bars, bars_in(rows))
      and (row.cells.is_empty() or not ends_row(bars, index - 1))

    if row.cells.is_empty() { row.above = bar.above }
    row.count = bar.closes?.times
    next = bars.get(index + 1)
    is_last = row.count is not none or (next?.starts_row else true)
    proof bar_words_join(bar)
    row.cells.push(cell_of(bar, is_before_repeat: not is_last and next?.opens is not none))
    if is_last {
      rows.push(replace(edit row, Row { above: [], cells: [], count: none }))
    }
  }

  rows
}

fn cell_of(bar: Bar, is_before_repeat: Bool) -> Cell {
  claim result.content == bar_words(bar).join(" ")

  var words = List<Text>()
  if bar.ending is some(mark) { words.push(mark_text(mark)) }
  if bar.is_simile { words.push("%") }
  for done, symbol in bar.symbols {
    invariant bytes_of(words)
      == lead_words(bar) + bar.symbols[..done].map(each_one => each_one.text())

    words.push(symbol.name())
  }

  // A repeat sign takes the place of a double line.
  is_double = bar.has_double_line and not is_before_repeat
  Cell {
    opening: if bar.opens is none { "" } else { ":" },
    content: words.join(" "),
    closing: if bar.closes is not none { ":" } else if is_double { "|" } else { "" },
  }
}

fn mark_text(mark: EndingMark) -> Text {
  claim result == mark_word(mark.passes)

  ranges: List<Text> = mark.passes.map(passes => {
    if passes.first == passes.last { "{passes.first}" } else { "{passes.first}-{passes.last}" }
  })

  "{ranges.join(",")}."
}

fn measure(rows: [Row]) -> List<Column> {
  claim every row in rows { row.cells.size <= result.size }

  var columns = List<Column>()
  for row in rows {
    for index, cell in row.cells {
      if index >= columns.size { columns.push(Column {}) }
      edit column = columns[index]
      column.opening = max(column.opening, cell.opening.size)
      column.closing = max(column.closing, cell.closing.size)
      width = cell.content.char_count()
      if width <= page_width { column.content = max(column.content, width) }
    }
  }

  columns
}

fn row_text(row: Row, columns: [Column]) -> Text {
  require row.cells.size <= columns.size
  proved require row.is_tidy()
  claim is_row_text(result, row)

  var text: Text = "|"
  spec var head: [u8] = []
  for index, cell in row.cells {
    invariant text == head + row.closing_before(index) + "|" and ends_in_gap(head)
    invariant text[0] == '|' and has_row_bytes(head) and words_of(head) == row.words_before(index)

    column = columns[index]
    padding = " ".repeat(max(column.content - cell.content.char_count(), 0))
    text.add("{cell.opening.pad_end(column.opening)} {cell.content}{padding} ")
    text.add("{cell.closing.pad_start(column.closing)}|")

    spec line = row.closing_before(index) + "|" + cell.opening.bytes
    spec left = repeated_byte(' ', column.opening - cell.opening.char_count())
    spec right =
      padding.bytes + " " + repeated_byte(' ', column.closing - cell.closing.char_count())
    proof cell_adds_words(head, line, left, cell.content, right)
    spec head = head + line + left + " " + cell.content.bytes + right
  }

  proof word_follows_gap(head, row.closing_before(row.cells.size) + "|")

  if row.count is some(count) {
    proof word_is_one("x" + decimal(count))
    proof space_parts_words(text, "x" + decimal(count))
    text.add(" x{count}")
  }

  text
}

// Several blank lines become one, and any at the top of the chart are dropped.
fn add_lines(edit lines: List<Text>, added: [Line], sheet: Sheet) {
  spec bars = progress_of(sheet, bytes_of(old lines))?.bars else 0
  proved require is_writable(sheet)
    and progress_of(sheet, bytes_of(lines)) is some(start)
    and start.lines == 0
    and added == lines_above(sheet, start.bars)
  claim progress_of(sheet, bytes_of(lines)) == Progress { bars, lines: shown(added).size }

  for done, line in added {
    invariant progress_of(sheet, bytes_of(lines))
      == Progress { bars, lines: shown(added[..done]).size }

    if line is not :blank {
      proof line_is_next(sheet, bars, done)
    }

    match line {
      :blank => if lines.last() is some(last) and not last.is_empty() { lines.push("") }
      :remark(text) => lines.push(text)
      :heading(heading) => lines.push(heading_text(heading))
      :key => if sheet.key is some(known) { lines.push("Key: {known.name()}") }
    }
  }
}

fn heading_text(heading: Heading) -> Text {
  if heading.times is some(times) { "[{heading.name} x{times}]" } else { "[{heading.name}]" }
}
