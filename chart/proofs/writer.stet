// Why the writer's text is the one that layout.stet describes.

part of writer

// Cells

spec fn has_writable_symbols(bar: Bar) -> Bool {
  every symbol in bar.symbols {
    if symbol is :chord(chord) { chord.is_writable() }
  }
}

proof fn joined_words(words: [[u8]]) {
  require every word in words { is_word(word) }
  claim words_of(words.join(" ")) == words and has_row_bytes(words.join(" "))

  if words.last() is some(last) {
    before = words[..words.size - 1]
    joined_words(before)
    word_is_one(last)
  }
}

proof fn bar_words_join(bar: Bar) {
  require has_writable_symbols(bar)
  claim words_of(bar_words(bar).join(" ")) == bar_words(bar)
    and has_row_bytes(bar_words(bar).join(" "))

  joined_words(bar_words(bar))
}

spec fn Cell.shows(self, bars: [Bar], index: Int) -> Bool {
  0 <= index < bars.size
    and @opening == opening_of(bars, index)
    and @closing == closing_of(bars, index)
    and words_of(@content) == bar_words(bars[index])
    and has_row_bytes(@content)
}

// Rows

// Its cells are the bars from `first` on, and none but the last can end a row.
spec fn Row.begins_at(self, bars: [Bar], first: Int) -> Bool {
  (every k, cell in @cells { cell.shows(bars, first + k) })
    and (every k in 0..@cells.size - 1 { not ends_row(bars, first + k) })
    and if not @cells.is_empty() { 0 <= first < bars.size and @above == bars[first].above }
}

spec fn Row.shows(self, bars: [Bar], first: Int) -> Bool {
  last = first + @cells.size - 1
  @begins_at(bars, first)
    and not @cells.is_empty()
    and ends_row(bars, last)
    and @count == bars.get(last)?.closes?.times
}

spec fn bars_in(rows: [Row]) -> Int { rows.sum(row => row.cells.size) }

spec fn show(rows: [Row], bars: [Bar]) -> Bool {
  every nth, row in rows { row.shows(bars, bars_in(rows[..nth])) }
}

spec fn Row.closing_before(self, index: Int) -> [u8] {
  if @cells.get(index - 1) is some(cell) { cell.closing.bytes } else { "" }
}

// The words of its first cells, each with the bar line on its left.
spec fn Row.words_before(self, end: Int) -> [[u8]] {
  cell = @cells.get(end - 1) else return []
  @words_before(end - 1)
    + [@closing_before(end - 1) + "|" + cell.opening.bytes]
    + words_of(cell.content)
}

spec fn Row.words(self) -> [[u8]] {
  @words_before(@cells.size) + [@closing_before(@cells.size) + "|"] + count_words(@count)
}

spec fn Row.is_tidy(self) -> Bool {
  (if @count is some(count) { count >= 0 }) and every cell in @cells {
    has_row_bytes(cell.content)
      and (cell.opening == "" or cell.opening == ":")
      and (cell.closing == "" or cell.closing == ":" or cell.closing == "|")
  }
}

spec fn are_spaces(text: [u8]) -> Bool {
  every c in text { c == ' ' }
}

// A word can follow this text without running into it.
spec fn ends_in_gap(text: [u8]) -> Bool { text.is_empty() or text[text.size - 1] == ' ' }

proof fn word_follows_gap(head: [u8], word: [u8]) {
  require ends_in_gap(head) and is_word(word)
  claim words_of(head + word) == words_of(head) + [word]
}

proof fn cell_adds_words(head: [u8], line: [u8], left: [u8], content: [u8], right: [u8]) {
  require ends_in_gap(head) and is_word(line) and are_spaces(left) and are_spaces(right)
  claim words_of(head + line + left + " " + content + right)
    == words_of(head) + [line] + words_of(content)

  word_follows_gap(head, line)
  spaces_add_no_word(head + line, left)
}

proof fn row_has_words(row: Row, bars: [Bar], first: Int, count: Int) {
  require row.shows(bars, first) and 0 < count <= row.cells.size
  claim row.words_before(count) + words_after(bars, first + count - 1) == row_words(bars, first)
  claim row_end(bars, first + count - 1) == row_end(bars, first)

  if count > 1 { row_has_words(row, bars, first, count - 1) }
}

proof fn row_is_next(sheet: Sheet, row: Row, first: Int, text: [u8]) {
  require row.shows(sheet.bars, first) and is_utf8(text) and is_row_text(text, row)
  claim advance(sheet, Progress { bars: first, lines: shown(row.above).size }, text)
    == Progress { bars: first + row.cells.size, lines: 0 }

  row_has_words(row, sheet.bars, first, row.cells.size)
}

spec fn is_row_text(text: [u8], row: Row) -> Bool {
  text.first() == '|'
    and text.last() != ' '
    and has_row_bytes(text)
    and words_of(text) == row.words()
}

// Lines

spec fn bytes_of(lines: [Text]) -> [[u8]] { lines.map(line => line.bytes) }

proof fn line_is_next(sheet: Sheet, index: Int, nth: Int) {
  spec lines = lines_above(sheet, index)

  require is_writable(sheet) and 0 <= nth < lines.size and lines[nth] is not :blank

  claim shown(lines[..nth + 1]).size == shown(lines[..nth]).size + 1
  claim shown(lines).get(shown(lines[..nth]).size) == unplaced(lines[nth])
  claim is_line(line_text(lines[nth], sheet.key))

  prove are_writable(lines, index == 0)
}

proof fn lines_split_again(sheet: Sheet, lines: [[u8]]) {
  require progress_of(sheet, lines) is not none and not lines.is_empty()

  spec text = lines.join("\n")
  claim text.parts('\n') == lines and not text.has('\r') and not text.contains("\u{feff}")

  (before, last) = (lines[..lines.size - 1], lines[lines.size - 1])
  prove is_clean(last)
  prove not last.contains("\u{feff}")
  if lines.size > 1 { lines_split_again(sheet, before) }
}
