// Why a written text is read as the sheet that it was written for, which is `page`.

part of reader

pub spec fn is_copy_of(sheet: Sheet, page: Sheet) -> Bool {
  sheet.key == page.key
    and shown(sheet.below) == shown(page.below)
    and sheet.bars.size == page.bars.size
    and every i, bar in sheet.bars { is_copy(bar, page.bars[i]) }
}

spec fn Reader.progress(self) -> Progress {
  Progress { bars: @sheet.bars.size, lines: shown(@bar.above).size }
}

spec fn Reader.expects_line(self, page: Sheet, text: [u8]) -> Bool {
  @is_between_rows(page) and advance(page, @progress(), text) is not none
}

// The line that comes next on the page, unless that's a row.
spec fn Reader.next_line(self, page: Sheet) -> Line? {
  shown(lines_above(page, @sheet.bars.size)).get(shown(@bar.above).size)
}

spec fn is_key_line(line: Excerpt, key: WrittenKey?) -> Bool {
  split_label(line) is some(label)
    and not label.is_bracketed
    and label.name.bytes.equals_no_case_ascii("key")
    and key is some(known)
    and read_key(label.rest.text) == known
}

// The text between a heading's brackets is taken for its name and its count.
pub spec fn is_text_of(text: Str, heading: Heading) -> Bool {
  is_heading_name(heading.name) and match (split_count(text), heading.times) {
    (none, none) => text == heading.name
    (some((name, digits)), some(times)) =>
      name == heading.name and digits.bytes.parse_digits(10) == times
    else => false
  }
}

spec fn is_heading_line(line: Excerpt, heading: Heading) -> Bool {
  split_label(line) is some(label)
    and label.is_bracketed
    and label.rest.text.is_empty()
    and is_text_of(label.name, heading)
}

// The line is taken for the one that comes next on the page, and isn't refused.
spec fn Reader.takes_line(self, page: Sheet, line: Excerpt) -> Bool {
  next = @next_line(page)
    else return not is_comment(line.text)
      and split_label(line) is none
      and @expects_row(page, line.text)
  match next {
    :blank => false
    :remark(text) =>
      line.text == text and (is_comment(text) or (@sheet.bars.is_empty() and is_field(text)))
    :heading(heading) => not is_comment(line.text)
      and is_heading_line(line, heading)
      and @enclosed is :nothing
      and @bar.opens is none
    :key => not is_comment(line.text)
      and is_key_line(line, page.key)
      and @sheet.key is none
      and @sheet.bars.is_empty()
  }
}

proof fn key_line_is_read(line: Excerpt, key: WrittenKey) {
  require line.text == "Key: " + key.text()
  claim is_key_line(line, key)

  cut_join("Key", ':', " " + key.text())
  prove (" " + key.text()).trim() == key.text()
  if split_label(line) is some(label) {
    prove label.name == "Key" and label.rest.text == key.text()
    key_reads_back(key, label.rest.text)
  }
}

proof fn heading_line_is_read(line: Excerpt, heading: Heading) {
  require is_writable_heading(heading) and line.text == "[" + heading_words(heading) + "]"
  claim is_heading_line(line, heading)

  words = heading_words(heading)
  if heading.times is some(times) { number_reads_again(times) }
  prove heading.name.trim() == heading.name
  prove words.trim() == words and not words.has(']') and not words.has('|')
  cut_join(words, ']', [])
  if split_label(line) is some(label) {
    prove label.name == words
    if heading.times is some(times) { split_count_reads_back(heading.name, times, label.name) }
  }
}

proof fn line_is_taken(reader: Reader, page: Sheet, line: Excerpt) {
  require reader.expects_line(page, line.text) and not line.text.is_empty()
  claim reader.takes_line(page, line)

  index = reader.sheet.bars.size
  (lines, done) = (shown(lines_above(page, index)), shown(reader.bar.above))
  if reader.next_line(page) is some(next) {
    shown_are_writable(lines_above(page, index), index == 0)
    prove lines[..done.size] == done and lines[done.size] == next
    prove done.has(:key) == reader.bar.above.has(:key)
    if next is :heading(heading) { heading_line_is_read(line, heading) }
    if next is :key and page.key is some(key) { key_line_is_read(line, key) }
  } else {
    bar_has_tokens(page, index)
    row_has_tokens(page, index)
    prove are_tokens(line.text)
  }
}

proof fn line_is_expected(page: Sheet, lines: [[u8]], index: Int) {
  require progress_of(page, lines) is not none and 0 <= index < lines.size
  claim comes_next(page, lines, index)
}

spec fn comes_next(page: Sheet, lines: [[u8]], index: Int) -> Bool {
  lines.get(index) is some(line)
    and is_utf8(line)
    and has_plain_spaces(line)
    and not line.contains(byte_order_mark)
    and line.trim() == line
    and progress_of(page, lines[..index]) is some(done)
    and advance(page, done, line) is some(next)
    and progress_of(page, lines[..index + 1]) == next
}

proof fn nothing_is_taken_out(text: [u8]) {
  claim if not text.has('\r') and not text.contains(byte_order_mark) {
    text.replace(byte_order_mark, "").replace("\r\n", "\n").replace("\r", "\n") == text
  }

  if not text.has('\r') { nothing_is_replaced(text, "\r\n", "\n") }
}

proof fn trimmed_is_clean(line: [u8]) {
  require has_plain_spaces(line)
  require not (line.has('\r') or line.has('\n') or line.contains(byte_order_mark))
  claim is_clean(line.trim())

  prove is_clean(line)
}

proof fn all_is_read(reader: Reader, page: Sheet) {
  require reader.is_between_rows(page)
  require reader.progress() == Progress { bars: page.bars.size, lines: shown(page.below).size }
  claim reader.has_read(page)
}

spec fn Reader.has_read(self, page: Sheet) -> Bool {
  @is_between_bars()
    and @enclosed is :nothing
    and is_copy_of(Sheet { ..@sheet, below: @bar.above }, page)
}

spec fn Reader.has_added_line(self, before: Reader, line: Line, key: WrittenKey?) -> Bool {
  @sheet.bars == before.sheet.bars
    and @sheet.key == (if line is :key { key } else { before.sheet.key })
    and @has_numbers == before.has_numbers
    and @enclosed == before.enclosed
    and shown(@bar.above) == shown(before.bar.above) + [line]
    and Bar { ..@bar, above: before.bar.above, starts_row: before.bar.starts_row } == before.bar
}

pub proof fn copy_has_heading(sheet: Sheet, page: Sheet, index: Int) {
  require is_copy_of(sheet, page) and is_writable(page) and 0 <= index < page.bars.size
  claim sheet.bars[index].heading() == page.bars[index].heading()

  same_entries_in(sheet.bars[index].above, page.bars[index].above, 0)
}
