// Why each word of a written row is read as what it was written for.

part of reader

pub proof fn number_reads_again(number: Times) {
  claim are_digits(decimal(number)) and decimal(number).parse_digits(10) == number
}

proof fn range_cuts_again(passes: Passes) {
  spec halves = range_word(passes).cut('-')
  claim range_word(passes).trim() == range_word(passes)
  claim halves.0.parse_digits(10) == passes.first
    and (halves.1 else halves.0).parse_digits(10) == passes.last
}

spec fn are_ranges(words: [Str], ranges: [Passes]) -> Bool {
  words.size == ranges.size and every i, word in words { word == range_word(ranges[i]) }
}

proof fn mark_splits_again(ranges: [Passes]) {
  require ranges.size > 0

  spec words = ranges.map(passes => range_word(passes))
  claim are_numbers(words.join(",")) and words.join(",").parts(',') == words

  ranges_are_numbers(ranges)
  before = ranges[..ranges.size - 1]
  if ranges.size > 1 { mark_splits_again(before) }
}

proof fn nothing_is_replaced(text: [u8], part: [u8], by: [u8]) {
  require part.first() is some(first) and not text.has(first)
  claim text.replace(part, by) == text
}

proof fn mark_has_one_stop(ranges: [Passes], mark: Str) {
  require ranges.size > 0 and mark == mark_word(ranges)

  spec numbers = ranges.map(passes => range_word(passes)).join(",")
  claim mark.trim_suffix(".") == numbers
  claim numbers.replace(".,", ",") == numbers
    and numbers.replace(".-", "-") == numbers
    and numbers.replace(".", ",") == numbers

  nothing_is_replaced(numbers, ".,", ",")
}

// Every word of a row is a token

proof fn symbol_is_plain(symbol: Symbol) {
  require if symbol is :chord(chord) { chord.is_writable() }
  claim is_plain_word(symbol.text()) and is_in_bar(symbol.text())
}

proof fn mark_is_mark(ranges: [Passes]) {
  require ranges.size > 0
  claim is_mark(mark_word(ranges)) and is_in_bar(mark_word(ranges))

  ranges_are_numbers(ranges)
}

proof fn bar_has_tokens(sheet: Sheet, index: Int) {
  require is_writable(sheet) and 0 <= index < sheet.bars.size

  spec bar = sheet.bars[index]
  claim every word in bar_words(bar) { is_token(word) }

  prove every symbol in bar.symbols { is_token(symbol.text()) }
}

proof fn row_has_tokens(sheet: Sheet, index: Int) {
  require is_writable(sheet) and 0 <= index < sheet.bars.size
  decreases sheet.bars.size - index
  claim every word in words_after(sheet.bars, index) { is_token(word) }

  if not ends_row(sheet.bars, index) {
    bar_has_tokens(sheet, index + 1)
    row_has_tokens(sheet, index + 1)
  }
}
