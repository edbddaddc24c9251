// Why a written text is read as the sheet that it was written for, which is `page`.

part of reader

pub spec fn is_copy_of(sheet: Sheet, page: Sheet) -> Bool {
  sheet.key == page.key
    and shown(sheet.below) == shown(page.below)
    and sheet.bars.size == page.bars.size
    and every i, bar in sheet.bars { is_copy(bar, page.bars[i]) }
}

spec fn Reader.progress(self) -> Progress {
  Progress { bars: @sheet.bars.size, lines: shown(@bar.above).size }
}

spec fn Reader.expects_line(self, page: Sheet, text: [u8]) -> Bool {
  @is_between_rows(page) and advance(page, @progress(), text) is not none
}

// The line that comes next on the page, unless that's a row.
spec fn Reader.next_line(self, page: Sheet) -> Line? {
  shown(lines_above(page, @sheet.bars.size)).get(shown(@bar.above).size)
}

// The line is the one that comes next on the page, and can stand where the reader is.
spec fn Reader.takes_line(self, page: Sheet, line: Excerpt) -> Bool {
  next = @next_line(page) else return line.text.starts_with("|") and @expects_row(page, line.text)
  line.text == line_text(next, page.key) and match next {
    :blank => false
    :remark(text) => is_comment(text) or (@sheet.bars.is_empty() and is_field(text))
    :heading(heading) => is_writable_heading(heading) and @bar.opens is none
    :key => page.key is not none and @sheet.key is none and @sheet.bars.is_empty()
  }
}

proof fn line_is_taken(reader: Reader, page: Sheet, line: Excerpt) {
  require reader.expects_line(page, line.text) and not line.text.is_empty()
  claim reader.takes_line(page, line)

  index = reader.sheet.bars.size
  (lines, done) = (shown(lines_above(page, index)), shown(reader.bar.above))
  if reader.next_line(page) is some(next) {
    shown_are_writable(lines_above(page, index), index == 0)
    prove done.has(:key) == reader.bar.above.has(:key)
  } else {
    bar_has_tokens(page, index)
    row_has_tokens(page, index)
  }
}

proof fn line_is_expected(page: Sheet, lines: [[u8]], index: Int) {
  require progress_of(page, lines) is not none and 0 <= index < lines.size
  claim comes_next(page, lines, index)
}

spec fn comes_next(page: Sheet, lines: [[u8]], index: Int) -> Bool {
  lines.get(index) is some(line)
    and is_utf8(line)
    and has_plain_spaces(line)
    and not line.contains(byte_order_mark)
    and line.trim() == line
    and progress_of(page, lines[..index]) is some(done)
    and advance(page, done, line) is some(next)
    and progress_of(page, lines[..index + 1]) == next
}

proof fn nothing_is_taken_out(text: [u8]) {
  claim if not text.has('\r') and not text.contains(byte_order_mark) {
    text.replace(byte_order_mark, "").replace("\r\n", "\n").replace("\r", "\n") == text
  }
}

proof fn trimmed_is_clean(line: [u8]) {
  require has_plain_spaces(line)
  require not (line.has('\r') or line.has('\n') or line.contains(byte_order_mark))
  claim is_clean(line.trim())

  prove is_clean(line)
}

proof fn all_is_read(reader: Reader, page: Sheet) {
  require reader.is_between_rows(page)
  require reader.progress() == Progress { bars: page.bars.size, lines: shown(page.below).size }
  claim reader.has_read(page)
}

spec fn Reader.has_read(self, page: Sheet) -> Bool {
  @is_between_bars()
    and encloses_no_heading(Sheet { ..@sheet, below: @bar.above })
    and is_copy_of(Sheet { ..@sheet, below: @bar.above }, page)
}

spec fn Reader.has_added_line(self, before: Reader, line: Line, key: WrittenKey?) -> Bool {
  @sheet.bars == before.sheet.bars
    and @sheet.key == (if line is :key { key } else { before.sheet.key })
    and @has_numbers == before.has_numbers
    and has_enclosed_heading(@bar.above) == has_enclosed_heading(before.bar.above)
    and shown(@bar.above) == shown(before.bar.above) + [line]
    and Bar { ..@bar, above: before.bar.above, starts_row: before.bar.starts_row } == before.bar
}

pub proof fn copy_has_heading(sheet: Sheet, page: Sheet, index: Int) {
  require is_copy_of(sheet, page) and is_writable(page) and 0 <= index < page.bars.size
  claim sheet.bars[index].heading() == page.bars[index].heading()

  same_entries_in(sheet.bars[index].above, page.bars[index].above, 0)
}
