// Why a written row is read as the bars that it was written for. `page` is the sheet that was
// written.

part of reader

// The bars have the same symbols, signs and lines above them, though not the same positions.
pub spec fn is_copy(bar: Bar, own: Bar) -> Bool {
  is_alike(bar, own) and bar.closes?.times == own.closes?.times
}

spec fn is_alike(bar: Bar, own: Bar) -> Bool {
  bar.symbols == own.symbols
    and bar.is_simile == own.is_simile
    and shown(bar.above) == shown(own.above)
    and (bar.opens is none) == (own.opens is none)
    and bar.ending?.passes == own.ending?.passes
    and (bar.closes is none) == (own.closes is none)
}

// What it has read is the start of the page, though the last bar may not have its count yet.
spec fn Reader.follows(self, page: Sheet) -> Bool {
  count = @sheet.bars.size
  is_writable(page)
    and count <= page.bars.size
    and (every i, bar in @sheet.bars {
      is_copy(bar, page.bars[i])
        or (i == count - 1 and is_alike(bar, page.bars[i]) and bar.closes?.times is none)
    })
    and (@sheet.key is none or @sheet.key == page.key)
    and (@has_numbers is none or have_chords_in(page.bars, @has_numbers))
    and @bar.closes is none
    and not has_enclosed_heading(@bar.above)
    and every bar in @sheet.bars { not has_enclosed_heading(bar.above) }
}

spec fn Reader.has_last_count(self, page: Sheet) -> Bool {
  last = @sheet.bars.size - 1
  @sheet.bars.get(last)?.closes?.times == page.bars.get(last)?.closes?.times
}

spec fn Reader.is_between_bars(self) -> Bool {
  @bar.is_empty() and @bar.opens is none and @bar.ending is none
}

spec fn Reader.is_between_rows(self, page: Sheet) -> Bool {
  @follows(page)
    and @has_last_count(page)
    and @is_between_bars()
    and shown(@bar.above).is_prefix_of(shown(lines_above(page, @sheet.bars.size)))
}

// It has read its row's last bar line.
spec fn Reader.is_past_bars(self, page: Sheet) -> Bool {
  not @bar.starts_row and ends_row(page.bars, @sheet.bars.size - 1)
}

spec fn Reader.end_of_row(self, page: Sheet) -> Int {
  if @is_past_bars(page) { @sheet.bars.size } else { row_end(page.bars, @sheet.bars.size) }
}

// How many words of a bar have been read.
spec fn words_in(bar: Bar) -> Int { lead_words(bar).size + bar.symbols.size }

spec fn is_start_of(bar: Bar, own: Bar) -> Bool {
  shown(bar.above) == shown(own.above)
    and (bar.ending?.passes == own.ending?.passes or words_in(bar) == 0)
    and (own.is_simile or not bar.is_simile)
    and bar.symbols.is_prefix_of(own.symbols)
}

spec fn Reader.is_in_row(self, page: Sheet, last_line: LastLine) -> Bool {
  if not @follows(page) { return false }
  if @is_past_bars(page) {
    is_after_close = last_line is some((line, _)) and line.closes and not line.opens
    return @is_between_bars()
      and @bar.above.is_empty()
      and (@has_last_count(page) or is_after_close)
  }

  own = page.bars.get(@sheet.bars.size) else return false
  @has_last_count(page)
    and is_start_of(@bar, own)
    and if last_line is none and words_in(@bar) == 0 {
      @bar.opens is none
    } else {
      (@bar.opens is none) == (own.opens is none) and (last_line is none or words_in(@bar) == 0)
    }
}

// The words of its row that it hasn't read.
spec fn Reader.words_left(self, page: Sheet, last_line: LastLine) -> [[u8]] {
  index = @sheet.bars.size
  if @is_past_bars(page) {
    return if @has_last_count(page) {
      []
    } else {
      count_words(page.bars.get(index - 1)?.closes?.times)
    }
  }

  own = page.bars.get(index) else return []
  if last_line is none and words_in(@bar) == 0 { return row_words(page.bars, index) }
  words = bar_words(own)
  words[min(words_in(@bar), words.size)..] + words_after(page.bars, index)
}

spec fn Reader.expects_row(self, page: Sheet, text: [u8]) -> Bool {
  index = @sheet.bars.size
  @is_between_rows(page)
    and index < page.bars.size
    and shown(@bar.above) == shown(page.bars[index].above)
    and text.has('|')
    and are_tokens(text)
    and words_of(text) == row_words(page.bars, index)
}

// What a token is taken for, and what that does to the reader

spec fn Reader.expects(self, page: Sheet, last_line: LastLine, word: [u8]) -> Bool {
  @is_in_row(page, last_line) and @words_left(page, last_line).first() == word
}

spec fn is_step(
  page: Sheet,
  before: Reader,
  line_before: LastLine,
  after: Reader,
  line_after_it: LastLine,
) -> Bool {
  after.is_in_row(page, line_after_it)
    and after.end_of_row(page) == before.end_of_row(page)
    and before.words_left(page, line_before).size > 0
    and after.words_left(page, line_after_it) == before.words_left(page, line_before)[1..]
}

type Due = first_line | mark | simile | symbol | next_line | count

spec fn Reader.due(self, page: Sheet, last_line: LastLine) -> Due {
  if @is_past_bars(page) { return :count }
  own = page.bars.get(@sheet.bars.size) else return :count
  if last_line is none and words_in(@bar) == 0 { return :first_line }
  if own.ending is not none and @bar.ending is none { return :mark }
  if own.is_simile and not @bar.is_simile { return :simile }
  if @bar.symbols.size < own.symbols.size { :symbol } else { :next_line }
}

// The word is the one of that kind that comes next on the page, and it's taken for one.
spec fn Reader.is_due(self, page: Sheet, due: Due, word: Str) -> Bool {
  index = @sheet.bars.size
  is_in_a_bar = bar_line_of(word) is none and count_digits(word) is none
  match due {
    :first_line => word == "|" + opening_of(page.bars, index) and not word.starts_with(":")
    :next_line => word == line_after(page.bars, index)
      and not @bar.is_empty()
      and not (word.starts_with(":") and @has_false_ending())
    :count => bar_line_of(word) is none
      and page.bars.get(index - 1)?.closes?.times is some(times)
      and count_digits(word) is some(digits)
      and digits.bytes.parse_digits(10) == times
    :mark => is_in_a_bar
      and is_mark(word)
      and page.bars.get(index)?.ending is some(mark)
      and word == mark_word(mark.passes)
    :simile => is_in_a_bar and is_plain_word(word) and word == "%"
    :symbol => is_in_a_bar
      and is_plain_word(word)
      and page.bars.get(index) is some(own)
      and own.symbols.get(@bar.symbols.size) is some(symbol)
      and word == symbol.text()
      and @can_take(symbol)
  }
}

spec fn Reader.can_take(self, symbol: Symbol) -> Bool {
  if symbol is :chord(chord) {
    chord.is_writable() and @has_numbers != some(not chord.root.is_number())
  }
}

proof fn word_is_due(reader: Reader, page: Sheet, last_line: LastLine, word: Str) {
  require reader.expects(page, last_line, word)
  claim reader.is_due(page, reader.due(page, last_line), word)

  index = reader.sheet.bars.size
  match reader.due(page, last_line) {
    :first_line => {}
    :next_line => close_is_accepted(reader, page)
    :count => if page.bars.get(index - 1)?.closes?.times is some(times) {
      count_reads_back(times, word)
      number_reads_again(times)
    }
    :mark => if page.bars[index].ending is some(mark) {
      prove word == mark_word(mark.passes)
      mark_is_mark(mark.passes)
      word_is_in_bar(word)
    }
    :simile => { prove word == "%" }
    :symbol => {
      symbol = page.bars[index].symbols[reader.bar.symbols.size]
      prove word == symbol.text()
      symbol_is_plain(symbol)
      word_is_in_bar(word)
    }
  }
}

spec fn Reader.has_added(self, before: Reader, symbol: Symbol) -> Bool {
  @sheet == before.sheet
    and @bar.symbols == before.bar.symbols + [symbol]
    and Bar { ..@bar, at: before.bar.at, symbols: before.bar.symbols } == before.bar
    and @has_numbers
      == if symbol is :chord(chord) { some(chord.root.is_number()) } else { before.has_numbers }
}

spec fn is_read_as(word: Str, chord: Chord) -> Bool {
  word != "%"
    and not word.is_empty()
    and word.trim_end_chars("/") == word
    and beat_or_silence_of(word) is none
    and read_chord(word) == chord
}

proof fn chord_is_read(chord: Chord, word: Str) {
  require chord.is_writable() and word == chord.text()
  claim is_read_as(word, chord)

  chord_is_one_word(chord)
  chord_reads_back(chord, word)
}
