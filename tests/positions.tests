// The claims on repeats and endings start from the signs and positions that the reader gives. This
// types charts in many ways, notes where each sign went, and expects the reader to say the same.

import ../chart/mistakes { Position }
import ../chart/reader { read_sheet }
import ./drafts { DraftBar, Parts, draft_of }
import ./helpers { played }

table Space | typed: Str {
  touching  | ""
  one       | " "
  wide      | " \t "
  marked    | "\u{feff} "
}

// What ends the line before a bar, and comes before that bar on its own line.
table Break | typed: Str {
  same_line | ""
  feed      | "\n"
  windows   | "\r\n  "
  old_mac   | "\r\r"
  comment   | "\n# é |: 1. :|\r\n\t"
  bracketed | "\n[Thème ♯2] "
  labeled   | "\r\nCouplet à deux: "
}

table Content | typed: Str | played: Str {
  plain       | "C"        | "C"
  wide        | "B♭Δ7/F♯"  | "BbΔ7/F#"
  beats       | "G°//\tAm" | "G° / / Am"
}

data Style { space: Space, before: Break, content: Content, is_double: Bool }
type Styles = List<Style> where 1 <= it.size <= 12

data Signs { at: Position, opens: Position?, ending: Position?, closes: Position? }

// It keeps its place a character at a time, and calls nothing of the library's.
type Typist { text: Text = "", at: Position = Position { line: 1, column: 1 } }

// Returns where the text begins.
fn Typist.put(edit self, text: Str) -> Position {
  start = @at
  for c in text.chars {
    match c {
      '\n' if @text.ends_with("\r") => {}
      '\n' | '\r' => @at = Position { line: @at.line + 1, column: 1 }
      '\u{feff}' => {}
      else => @at.column += 1
    }

    @text.push_char(c)
  }

  start
}

fn Typist.put_bars(edit self, draft: [DraftBar], styles: Styles) -> List<Signs> {
  var all = List<Signs>(), is_line_open = false
  for index, bar in draft {
    Style { space, before, content, is_double } = styles[index % styles.size]
    var signs = Signs { at: @at, opens: none, ending: none, closes: none }

    // Two bars on a line share a bar line, unless a count comes between them.
    var stroke = @at
    if is_line_open and before == :same_line {
      stroke = @put(if is_double { "||" } else { "|" })
    } else {
      if is_line_open { _ = @put("|") }
      _ = @put(before.typed)
      stroke = @put("|")
    }

    if bar.opens {
      signs.opens = stroke
      _ = @put(":")
    }

    _ = @put(space.typed)
    if not bar.passes.is_empty() {
      signs.ending = @put("{bar.passes.map(pass => "{pass}").join(", ")}.{space.typed}")
    }

    signs.at = @put("{content.typed}{space.typed}")
    if bar.closes { signs.closes = @put(":") }
    is_line_open = not bar.closes or bar.count is none
    if bar.closes and bar.count is some(count) { _ = @put("|{space.typed}×{count} ") }
    all.push(signs)
  }

  if is_line_open { _ = @put("|") }
  all
}

test "each bar and sign is read as it was typed, and where" (parts: Parts, styles: Styles) {
  draft = draft_of(parts)
  var typist = Typist {}
  typed_signs = typist.put_bars(draft, styles)
  bars = read_sheet(typist.text).bars
  expect bars.size == draft.size
  for index, bar in bars {
    expect Signs { at: bar.at, opens: bar.opens, ending: bar.ending?.at, closes: bar.closes?.at }
      == typed_signs[index]
    expect bar.symbols.map(symbol => symbol.name()).join(" ")
      == styles[index % styles.size].content.played

    own = draft[index]
    ranges = bar.ending.map(
      mark => mark.passes.map(passes => (Int(passes.first), Int(passes.last)))
    ) else []
    expect ranges == own.passes.map(pass => (Int(pass), Int(pass)))
    expect bar.closes?.times.map(times => Int(times))
      == if own.closes { own.count.map(count => Int(count)) } else { none }
  }
}

// A sign with no bar of its own never reaches the claims, since the reader reports it itself.
table Stray     | before: Str  | typed: Str    | problem: Str {
  last_open     | ""           | "|:"          | "unclosed_repeat"
  second_open   | ""           | "|:\n|: C :|" | "unclosed_repeat"
  second_close  | "|: E♭ :|\r" | ":| C"        | "unopened_repeat"
  last_ending   | "| E♭ | "    | "2."          | "empty_bar"
  unknown_chord | "| E♭ "      | "H7 |"        | "unknown_symbol"
}

test "a stray sign is reported where it was typed" (parts: Parts, styles: Styles, indent: Space) {
  for stray in Stray.all {
    var typist = Typist {}
    _ = typist.put_bars(draft_of(parts), styles)
    _ = typist.put("\n{stray.before}{indent.typed}")
    at = typist.put(stray.typed)
    expect played(typist.text) == "{stray.problem} at {at.line}:{at.column}"
  }
}
