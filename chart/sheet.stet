// A chart as it's written on the page.

import ../music/chords { Chord }
import ../music/keys { WrittenKey }
import ./form { Times }
import ./mistakes { Position }

// A beat carries on with whatever came before it.
pub type Symbol = chord(Chord) | beat | no_chord

// Returns the symbol as a chart writes it, such as Bbm7/F, / or N.C.
export fn Symbol.name(self) -> Text {
  claim result == @text()

  match self {
    :chord(chord) => chord.name()
    :beat => "/"
    :no_chord => "N.C."
  }
}

pub spec fn Symbol.text(self) -> [u8] {
  match self {
    :chord(chord) => chord.text()
    :beat => "/"
    :no_chord => "N.C."
  }
}

// Its count is how many times it's played there in all, and isn't part of its name.
pub data Heading {
  at: Position = Position { line: 1, column: 1 },
  name: Text,
  times: Times? = none,

  // It's typed between a repeat sign and that sign's bar, which the bars alone wouldn't show. The
  // writer puts each sign by its bar, so no heading that it writes is enclosed.
  is_enclosed: Bool = false,
}

// A line that has no bars. A remark is a comment or a field, such as the title, and is kept as it
// was typed.
pub type Line = blank | remark(Text) | key | heading(Heading)

// A range of passes through a repeat, which includes both ends.
pub data Passes { first: Times, last: Times } where first <= last

// A mark such as 1. or 1,3. that says which passes play the bars after it.
pub data EndingMark { at: Position, passes: List<Passes> } where passes.size > 0

// A :| sign, and the count after it, which is how many times the repeat is played in all.
pub data RepeatEnd { at: Position, times: Times? = none }

pub data Bar {
  at: Position = Position { line: 1, column: 1 },
  symbols: List<Symbol> = [],

  // A bar that's written as % has no symbols of its own.
  is_simile: Bool = false,

  // The lines between this bar and the one before it.
  above: List<Line> = [],
  starts_row: Bool = false,

  // Where the |: before this bar is.
  opens: Position? = none,
  ending: EndingMark? = none,
  closes: RepeatEnd? = none,
  has_double_line: Bool = false,
}

pub fn Bar.is_empty(self) -> Bool { @symbols.is_empty() and not @is_simile }

// The writer only looks for lines above a row's first bar.
pub fn Bar.add_above(edit self, take line: Line) {
  @above.push(line)
  @starts_row = true
}

// Returns the name of the section that begins at this bar, if one does. Any earlier heading above
// the bar is a call.
pub fn Bar.heading(self) -> Str? {
  claim (result is none) == @above.all(line => line is not :heading(_))
  claim if result is some(name) {
    any line in @above { line is :heading(own) and own.name == name }
  }

  claim if result is some(name) { entries_in(@above, 0).last()?.heading.name == name }
  claim (result is none) == entries_in(@above, 0).is_empty()

  for line in reverse @above {
    if line is :heading(own) { return own.name[..] }
  }

  none
}

// Each bar has either symbols or a %, and the first has symbols.
pub spec fn are_filled(bars: [Bar]) -> Bool {
  every index, bar in bars {
    if bar.is_simile { index > 0 and bar.symbols.is_empty() } else { not bar.symbols.is_empty() }
  }
}

// The nearest heading above a bar on the page. It's empty before the first.
pub spec fn section_of(bars: [Bar], index: Int) -> [u8] {
  bar = bars.get(index) else return []
  if bar.heading() is some(name) { name.bytes } else { section_of(bars, index - 1) }
}

pub data Sheet { key: WrittenKey? = none, bars: List<Bar> = [], below: List<Line> = [] }

pub spec fn has_enclosed_heading(lines: [Line]) -> Bool {
  any line in lines { line is :heading(heading) and heading.is_enclosed }
}

pub spec fn encloses_no_heading(sheet: Sheet) -> Bool {
  not has_enclosed_heading(sheet.below)
    and every bar in sheet.bars { not has_enclosed_heading(bar.above) }
}

// A heading, and the index of the next bar after it.
pub data Entry { heading: Heading, start: Size }

pub spec fn entries_in(lines: [Line], start: Size) -> [Entry] {
  claim every entry in result { entry.start == start }

  last = lines.last() else return []
  before = entries_in(lines[..lines.size - 1], start)
  if last is :heading(heading) { before + [Entry { heading, start }] } else { before }
}

// The headings above the first `count` bars.
pub spec fn entries_before(sheet: Sheet, count: Int) -> [Entry] {
  claim is_outline(result, count)

  bar = sheet.bars.get(count - 1) else return []
  entries_before(sheet, count - 1) + entries_in(bar.above, count - 1)
}

pub spec fn outline_of(sheet: Sheet) -> [Entry] {
  claim is_outline(result, sheet.bars.size)

  entries_before(sheet, sheet.bars.size) + entries_in(sheet.below, sheet.bars.size)
}

// The headings are in order, on a page of so many bars.
pub spec fn is_outline(outline: [Entry], bar_count: Int) -> Bool {
  every j, entry in outline {
    entry.start <= bar_count and every i in 0..j { outline[i].start <= entry.start }
  }
}

// Returns the page's headings, from the top.
pub fn Sheet.outline(self) -> List<Entry> {
  claim result == outline_of(self)

  var outline = List<Entry>()
  for index, bar in @bars {
    invariant outline == entries_before(self, index)

    add_entries(edit outline, bar.above, index)
  }

  add_entries(edit outline, @below, @bars.size)
  outline
}

fn add_entries(edit outline: List<Entry>, lines: [Line], start: Size) {
  claim outline == old outline + entries_in(lines, start)

  for line in lines {
    if line is :heading(heading) { outline.push(Entry { heading, start }) }
  }
}

// Returns the same page with each chord replaced.
pub fn Sheet.map_chords(self, change: pure fn(Chord) -> Chord) -> Sheet {
  bars = @bars.map(bar => {
    symbols = bar.symbols.map(symbol => if symbol is :chord(chord) {
      Symbol.chord(change(chord))
    } else {
      symbol
    })

    Bar { ..bar, symbols }
  })

  Sheet { key: @key, bars, below: @below }
}

// The pages have the same bars, signs and lines, and each pair of chords in the same place is
// related as the function says.
pub spec fn only_chords_differ(
  before: Sheet,
  after: Sheet,
  are_related: pure fn(Chord, Chord) -> Bool,
) -> Bool {
  after.below == before.below
    and after.bars.size == before.bars.size
    and every i, bar in before.bars {
      after.bars[i].symbols.size == bar.symbols.size
        and Bar { ..after.bars[i], symbols: bar.symbols } == bar
        and every j, symbol in bar.symbols {
          match (symbol, after.bars[i].symbols[j]) {
            (:chord(a), :chord(b)) => are_related(a, b)
            (a, b) => a == b
          }
        }
    }
}

// The pages are the same, except that bars after the first may have become %.
pub spec fn only_similes_differ(before: Sheet, after: Sheet) -> Bool {
  after.key == before.key
    and after.below == before.below
    and after.bars.size == before.bars.size
    and every i, bar in before.bars {
      after.bars[i] == bar
        or (i > 0 and after.bars[i] == Bar { ..bar, symbols: [], is_simile: true })
    }
}
