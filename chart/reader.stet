// Reads a chart's text into a Sheet.

import ../music/chords { read_chord }
import ./mistakes { Mistake, Position }
import ./sheet { Bar, Sheet, Symbol }
import ./tokens { BarLine, Token, split_tokens }

type Reader {
  sheet: Sheet = Sheet {},

  // The bar that's being read, which collects what's written before it too.
  bar: Bar = Bar {},

  // This is none until the first chord.
  has_numbers: Bool? = none,
}

const byte_order_mark = "\u{feff}"
const line_ends = ascii_set("\r\n")

pub fn read_sheet(source: [u8]) -> Sheet fails Mistake {
  content = (source.strip_prefix(byte_order_mark) else source).replace("\r\n", "\n")
  var reader = Reader {}
  for index, bytes in content.split_in(line_ends) {
    start = Position { line: index + 1, column: 1 }
    reader.read_line(decode(bytes, start), start)
  }

  reader.finish()
}

fn decode(line: [u8], start: Position) -> Str fails Mistake {
  if line.utf8() is some(text) { return text }
  valid_part = line.first_items(line.find_invalid_utf8() else line.size)
  fail Mistake { problem: :not_utf8, at: start.after(valid_part.utf8_lossy()) }
}

fn Reader.finish(take self) -> Sheet fails Mistake {
  if @sheet.bars.is_empty() {
    fail Mistake { problem: :no_bars, at: Position { line: 1, column: 1 } }
  }

  @sheet
}

fn Reader.read_line(edit self, line: Str, start: Position) fails Mistake {
  if not line.is_blank() { @read_row(line, start) }
}

// The start and the end of a row count as bar lines, whether or not they're typed.
fn Reader.read_row(edit self, row: Str, start: Position) fails Mistake {
  tokens = split_tokens(row, start)
  if not row.has('|') and tokens.first() is some(first) {
    fail Mistake { problem: :unknown_line, at: first.at }
  }

  @bar.starts_row = true
  var previous: Token? = none
  for token in tokens {
    if token.bar_line() is some(line) {
      if previous is some(before) and before.bar_line() is not none {
        fail Mistake { problem: :empty_bar, at: before.at }
      }

      @read_bar_line(line, token.at)
    } else {
      @read_word(token)
    }

    previous = token
  }

  @end_bar()
}

fn Reader.read_bar_line(edit self, line: BarLine, at: Position) fails Mistake {
  if line.closes or line.opens { fail Mistake { problem: :unknown_symbol, at } }
  @end_bar()
  if line.is_double and edit @sheet.bars.last() is some(bar) { bar.has_double_line = true }
}

fn Reader.end_bar(edit self) {
  if not @bar.symbols.is_empty() { @sheet.bars.push(replace(edit @bar, Bar {})) }
}

// Beats may follow a chord with no space, as in C///.
fn Reader.read_word(edit self, word: Token) fails Mistake {
  if @bar.symbols.is_empty() { @bar.at = word.at }
  name = word.text.trim_end_chars("/")
  if not name.is_empty() { @bar.symbols.push(@read_symbol(name, word.at)) }
  for _ in name.size..word.text.size { @bar.symbols.push(:beat) }
}

fn Reader.read_symbol(edit self, name: Str, at: Position) -> Symbol fails Mistake {
  if name == "." { return :beat }
  if name is "N.C." | "N.C" | "NC" { return :no_chord }
  chord = read_chord(name) else fail Mistake { problem: :unknown_symbol, at }

  // Among letters, a number is more likely an ending that lacks its full stop than a chord.
  is_number = chord.root.is_number()
  if @has_numbers == some(not is_number) { fail Mistake { problem: :mixed_notation, at } }
  @has_numbers = is_number
  :chord(chord)
}
