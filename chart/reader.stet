// Reads a chart's text into a Sheet.
//
// Each claim about `every page` is a step in the proof that a written chart reads back. It says
// that if the text was written for that sheet, the reader keeps pace with it and refuses nothing.

part proofs/writable, proofs/words, proofs/rows, proofs/reader, proofs/false_endings

import ../music/chords { Chord, chord_is_one_word, chord_reads_back, read_chord }
import ../music/keys { WrittenKey, read_key }
import ./counts { count_digits }
import ./encoding { byte_order_mark, decode, normalize }
import ./excerpt { Excerpt }
import ./form { Times }
import ./layout {
  Progress, advance, are_digits, are_numbers, bar_words, count_words, ends_row, is_written,
  lead_words, line_after, line_text, lines_above, mark_word, opening_of, progress_of, range_word,
  ranges_are_numbers, row_end, row_words, shown, shown_are_writable, unplaced, words_after,
  words_of,
}
import ./lines { is_comment, is_field, is_writable_heading, kind_of, looks_like_ending }
import ./mistakes { Mistake, Position }
import ./sheet {
  Bar, EndingMark, Heading, Line, Passes, RepeatEnd, Sheet, Symbol, are_filled, encloses_no_heading,
  has_enclosed_heading, only_chords_differ, only_similes_differ,
}
import ./song { has_only_calls, same_entries_in }
import ./spaces { has_plain_spaces, with_plain_spaces }
import ./tokens {
  BarLine, are_tokens, bar_line_of, beat_or_silence_of, count_reads_back, is_ending_mark, is_in_bar,
  is_mark, is_plain_word, is_token, next_token, word_is_in_bar,
}

type Reader {
  sheet: Sheet = Sheet {},

  // The bar that's being read, which collects what's written before it too.
  bar: Bar = Bar {},

  // This is none until the first chord.
  has_numbers: Bool? = none,
}
  claim are_filled(@sheet.bars)
  claim if @bar.is_simile { @bar.symbols.is_empty() and not @sheet.bars.is_empty() }
  claim have_writable_lines(@sheet.bars) and has_writable_lines(@bar, @sheet.bars.is_empty())
  claim (@sheet.key is not none) == (@sheet.bars.first() else @bar).above.has(:key)
  claim have_chords_in(@sheet.bars, @has_numbers) and has_chords_in(@bar, @has_numbers)
  claim @bar.closes is none and stage_after(@sheet.bars) is not :refused

pub fn read_sheet(source: [u8]) -> Sheet fails Mistake {
  claim if succeeds { is_writable(result) or has_only_calls(result) }

  // A text that was written for a sheet is read as that sheet.
  claim every page: Sheet {
    if is_writable(page) and is_written(source, page) {
      succeeds and is_copy_of(result, page) and encloses_no_heading(result)
    }
  }

  content = normalize(source)
  proof nothing_is_taken_out(source)
  spec lines = source.parts('\n')

  var reader = Reader {}
  for index, bytes in content.split('\n').list() {
    invariant every page: Sheet {
      if is_writable(page) and is_written(source, page) {
        reader.is_between_rows(page) and progress_of(page, lines[..index]) == reader.progress()
      }
    }

    prove every page: Sheet {
      if is_written(source, page) { comes_next(page, lines, index) and lines[index] == bytes }
    } by {
      line_is_expected(page, lines, index)
    }

    plain = with_plain_spaces(bytes)
    prove not (bytes.has('\r') or bytes.has('\n'))
    line = decode(plain, index + 1).trim()
    proof trimmed_is_clean(plain)
    reader.read_line(line)
  }

  prove every page: Sheet {
    if is_writable(page) and is_written(source, page) { reader.has_read(page) }
  } by {
    all_is_read(reader, page)
  }

  reader.finish()
}

fn Reader.finish(take self) -> Sheet fails Mistake {
  if @bar.opens is some(at) { fail Mistake { problem: :unclosed_repeat, at } }
  @refuse_empty_ending()

  // On a page with no bars a heading is a call, so it's left for calls.stet to report.
  if @sheet.bars.is_empty() and @bar.heading() is none {
    fail Mistake { problem: :no_bars, at: Position { line: 1, column: 1 } }
  }

  Sheet { ..@sheet, below: @bar.above }
}

fn Reader.read_line(edit self, line: Excerpt) fails Mistake {
  proved require is_clean(line.text) and is_trimmed(line.text)
  claim every page: Sheet {
    if (old self).expects_line(page, line.text) {
      succeeds
        and @is_between_rows(page)
        and advance(page, (old self).progress(), line.text) == @progress()
    }
  }

  prove every page: Sheet {
    if @expects_line(page, line.text) and not line.text.is_empty() { @takes_line(page, line) }
  } by {
    line_is_taken(self, page, line)
  }

  match take kind_of(line) {
    :blank => @bar.add_above(:blank)
    :comment => @bar.add_above(:remark(line.text))
    :field => {
      @refuse_late_field(line.at)
      @bar.add_above(:remark(line.text))
    }
    :key(name) => @add_key(name, line.at)
    :heading(heading, row) => {
      @bar.add_above(:heading(Heading { ..heading, is_enclosed: @bar.opens is not none }))
      if row is some(bars) { @read_row(bars) }
    }
    :row => @read_row(line)
  }

  prove every page: Sheet {
    if (old self).takes_line(page, line) and (old self).next_line(page) is some(next) {
      @has_added_line(old self, next, page.key)
    }
  }
}

fn Reader.add_key(edit self, name: Excerpt, at: Position) fails Mistake {
  if @sheet.key is not none { fail Mistake { problem: :second_key, at } }
  key = read_key(name.text) else fail Mistake { problem: :unknown_key, at: name.at }
  @refuse_late_field(at)
  @sheet.key = key
  @bar.add_above(:key)
}

// Among the bars, a line such as `Chorus: as before` is a direction, which can't be followed.
fn Reader.refuse_late_field(self, at: Position) fails Mistake {
  if not @sheet.bars.is_empty() { fail Mistake { problem: :late_field, at } }
}

// The bar line that was just read. It's none once a bar has followed it.
type LastLine = (BarLine, Position)?

// The start and the end of a row count as bar lines, whether or not they're typed.
fn Reader.read_row(edit self, row: Excerpt) fails Mistake {
  claim every page: Sheet {
    if (old self).expects_row(page, row.text) {
      succeeds
        and @is_between_rows(page)
        and @sheet.bars.size == row_end(page.bars, old @sheet.bars.size)
        and @bar.above.is_empty()
    }
  }

  @bar.starts_row = true
  var last_line: LastLine = none, rest = row
  while next_token(edit rest) is some(token) {
    invariant every page: Sheet {
      if (old self).expects_row(page, row.text) {
        @is_in_row(page, last_line)
          and @end_of_row(page) == row_end(page.bars, old @sheet.bars.size)
          and are_tokens(rest.text)
          and words_of(rest.text) == @words_left(page, last_line)
      }
    }

    @read_token(token, edit last_line)
  }

  @end_bar()
}

fn Reader.read_token(edit self, token: Excerpt, edit last_line: LastLine) fails Mistake {
  claim every page: Sheet {
    if (old self).expects(page, old last_line, token.text) {
      succeeds and is_step(page, old self, old last_line, self, last_line)
    }
  }

  prove every page: Sheet {
    if @expects(page, last_line, token.text) { @is_due(page, @due(page, last_line), token.text) }
  } by {
    word_is_due(self, page, last_line, token.text)
  }

  if bar_line_of(token.text) is some(line) {
    @read_bar_line(line, token, last_line)
    last_line = (line, token.at)
  } else if count_digits(token.text) is some(digits) {
    if not (last_line is some((before, _)) and before.closes and not before.opens) {
      fail Mistake { problem: :stray_count, at: token.at }
    }

    @read_count(digits, token.at)
  } else {
    if is_ending_mark(token.text) { @read_ending_mark(token) } else { @read_word(token) }
    last_line = none
  }
}

// Two bar lines in a row are one if the first ends a part and the second starts the next.
fn is_bar_between(first: BarLine, second: BarLine) -> Bool {
  if first.opens or second.closes { return true }
  not (first.closes or (first.is_double and second.opens))
}

fn Reader.read_bar_line(edit self, line: BarLine, token: Excerpt, last_line: LastLine)
    fails Mistake {
  proved require bar_line_of(token.text) == line
  claim every page: Sheet {
    if (old self).expects(page, last_line, token.text) {
      succeeds and is_step(page, old self, last_line, self, (line, token.at))
    }
  }

  prove every page: Sheet {
    if @expects(page, last_line, token.text) { @is_due(page, @due(page, last_line), token.text) }
  } by {
    word_is_due(self, page, last_line, token.text)
  }

  prove every page: Sheet {
    if @expects(page, last_line, token.text) and line.closes { not @has_false_ending() }
  }

  if last_line is some((before, before_at)) and is_bar_between(before, line) {
    fail Mistake { problem: :empty_bar, at: before_at }
  }

  at = token.at
  @end_bar()
  @refuse_empty_ending()
  if line.closes { @close_last_bar(at) }

  if line.opens {
    if @bar.opens is some(open_at) { fail Mistake { problem: :unclosed_repeat, at: open_at } }

    // In :|: the sign that opens begins after the first colon.
    @bar.opens = if line.closes { token.skip(1).at } else { at }
  } else if line.is_double and edit @sheet.bars.last() is some(bar) {
    bar.has_double_line = true
  }
}

// A :| closes the last bar, even if headings have been read since.
fn Reader.close_last_bar(edit self, at: Position) fails Mistake {
  if @bar.opens is some(open_at) { fail Mistake { problem: :empty_bar, at: open_at } }
  if @sheet.bars.is_empty() or @sheet.bars.last()?.closes is not none {
    fail Mistake { problem: :unopened_repeat, at }
  }

  // Otherwise the bars under [1.] would be played on every pass. It isn't refused any sooner, since
  // without a :| it's the |: that's at fault.
  if find_false_ending(@sheet.bars, @bar.above) is some(heading) {
    fail Mistake { problem: :bad_ending, at: heading }
  }

  enclose_headings(edit @bar.above)
  @sheet.bars[@sheet.bars.size - 1].closes = RepeatEnd { at }
}

fn enclose_headings(edit lines: List<Line>) {
  claim lines.size == (old lines).size
    and every i, line in lines { unplaced(line) == unplaced((old lines)[i]) }

  for edit line in lines {
    if edit line is :heading(heading) { heading.is_enclosed = true }
  }
}

// If the last repeat has had no :|, returns the first heading after its first bar that looks like
// an ending. It only looks back to the nearest repeat sign, so no bar is looked at twice.
fn find_false_ending(bars: [Bar], below: [Line]) -> Position? {
  proved require stage_after(bars) is not :refused
  claim (result is not none) == is_under_ending(stage_after(bars), has_ending_heading(below))

  var first = find_ending_heading(below)
  for index, bar in reverse bars {
    // The answer would be the same if the later bars' headings were all below this one.
    invariant is_under_ending(stage_after(bars[..index]), first is not none)
      == is_under_ending(stage_after(bars), has_ending_heading(below))

    if bar.closes is not none { return none }
    if bar.opens is not none { return first }
    first = find_ending_heading(bar.above) else first
  }

  none
}

fn find_ending_heading(lines: [Line]) -> Position? {
  claim (result is not none) == has_ending_heading(lines)

  for line in lines {
    if line is :heading(heading) and looks_like_ending(heading.name) { return heading.at }
  }

  none
}

fn Reader.read_count(edit self, digits: Str, at: Position) fails Mistake {
  edit bar = @sheet.bars.last() else fail Mistake { problem: :stray_count, at }
  edit close = bar.closes else fail Mistake { problem: :stray_count, at }
  if close.times is not none { fail Mistake { problem: :stray_count, at } }
  close.times = read_times(digits) else fail Mistake { problem: :bad_count, at }
}

fn Reader.read_ending_mark(edit self, mark: Excerpt) fails Mistake {
  mistake = Mistake { problem: :bad_ending, at: mark.at }
  if not @bar.is_empty() or @bar.ending is not none { fail mistake }
  @bar.ending = EndingMark { at: mark.at, passes: read_passes(mark.text) else fail mistake }
}

fn Reader.refuse_empty_ending(self) fails Mistake {
  if @bar.ending is some(mark) { fail Mistake { problem: :empty_bar, at: mark.at } }
}

// Each number may have its own full stop, as in `1.2.`, `1., 2.` and `1.-3.`.
fn read_passes(mark: Str) -> List<Passes>? {
  claim every own: EndingMark {
    if mark == mark_word(own.passes) { result == own.passes }
  }

  numbers = mark.trim_suffix(".").replace(".,", ",").replace(".-", "-").replace(".", ",")
  ranges = numbers.split(',').list()
  prove every own: EndingMark {
    if mark == mark_word(own.passes) { are_ranges(ranges, own.passes) }
  } by {
    mark_has_one_stop(own.passes, mark)
    mark_splits_again(own.passes)
  }

  var passes = List<Passes>()
  for done, range in ranges {
    invariant every own: EndingMark {
      if mark == mark_word(own.passes) { passes == own.passes[..done] }
    }

    passes.push(try read_range(range))
  }

  passes
}

fn read_range(range: Str) -> Passes? {
  claim every own: Passes {
    if range == range_word(own) { result == own }
  } by {
    range_cuts_again(own)
  }

  (from, to) = range.trim().cut('-')
  first = try read_times(from)
  last = try read_times(to else from)
  if last < first { return none }
  Passes { first, last }
}

fn read_times(digits: Str) -> Times? { Times.of(try digits.bytes.parse_digits(10)) }

fn Reader.end_bar(edit self) {
  claim @has_false_ending() == (old self).has_false_ending()

  if @bar.is_empty() { return }
  @sheet.bars.push(replace(edit @bar, Bar {}))
}

// Beats may follow a chord with no space, as in C///.
fn Reader.read_word(edit self, word: Excerpt) fails Mistake {
  claim every symbol: Symbol {
    if word.text == symbol.text() and (old self).can_take(symbol) and not old @bar.is_simile {
      succeeds and @has_added(old self, symbol)
    }
  }

  claim if word.text == "%" and (old @bar).is_empty() and not (old @sheet.bars).is_empty() {
    succeeds
      and @sheet == old @sheet
      and @has_numbers == old @has_numbers
      and @bar == Bar { ..old @bar, at: word.at, is_simile: true }
  }

  prove every chord: Chord {
    if chord.is_writable() and word.text == chord.text() { is_read_as(word.text, chord) }
  } by {
    chord_is_read(chord, word.text)
  }

  if @bar.is_empty() { @bar.at = word.at }
  if word.text == "%" or @bar.is_simile {
    if not @bar.is_empty() or @sheet.bars.is_empty() {
      fail Mistake { problem: :stray_simile, at: if @bar.is_simile { @bar.at } else { word.at } }
    }

    @bar.is_simile = true
    return
  }

  name = word.text.trim_end_chars("/")
  if not name.is_empty() { @bar.symbols.push(@read_symbol(name, word.at)) }
  for _ in name.size..word.text.size { @bar.symbols.push(:beat) }
}

fn Reader.read_symbol(edit self, name: Str, at: Position) -> Symbol fails Mistake {
  if beat_or_silence_of(name) is some(sign) { return sign }
  chord = read_chord(name) else fail Mistake { problem: :unknown_symbol, at }

  // Among letters, a number is more likely an ending that lacks its full stop than a chord.
  is_number = chord.root.is_number()
  if @has_numbers == some(not is_number) { fail Mistake { problem: :mixed_notation, at } }
  @has_numbers = is_number
  :chord(chord)
}
