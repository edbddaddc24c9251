// Compares similes with a copyist, who pencils a % into each bar that the rule names, and rubs it
// out if the chart then plays differently. The copyist only uses the library to read, play and
// write.

import ../chord_chart { Chart }
import ./drafts { DraftBar, Parts, draft_of, plain_bar, typed_bar, without_mistakes }
import ./helpers { played, unfolded }

// Each bar has a line of its own, under a line that may have a heading.
data TypedBar { above: Text, signs: DraftBar, chords: Text }

fn typed(bars: [TypedBar]) -> Text {
  bars.map(bar => "{bar.above}\n{typed_bar(bar.signs, bar.chords)}\n").join("")
}

fn chords_of(bars: [TypedBar], index: Int) -> List<Text> {
  line = typed(bars[..index + 1]).lines().size
  chart = Chart.read(typed(bars))
  played_bars = unfolded(chart)
  bar = played_bars.first_where(own => own.at.line == line) else panic("every bar is played")
  bar.symbols.map(symbol => symbol.name())
}

fn copy_with_similes(bars: [TypedBar]) -> List<TypedBar> {
  var page = copy bars
  for index in 1..bars.size {
    (bar, chords) = (bars[index], chords_of(bars, index))
    if bar.above.has('[') or bar.signs.opens or chords[0] == "/" { continue }
    if chords != chords_of(bars, index - 1) { continue }

    page[index].chords = "%"
    if played(typed(page)) != played(typed(bars)) { page[index] = bars[index] }
  }

  page
}

// A player takes a % for what was heard in the bar just played, on every pass, and hears a beat as
// the chord that it carries on. So each new % has to sound like the bar before, whenever it's
// played.
fn expect_no_misreading(bars: [TypedBar], rewritten: Chart) {
  rows = rewritten.write().lines().filter(line => line.has('|')).map(row => "{row}")
  var heard_before = List<Text>(), sounding = ""
  for bar in unfolded(rewritten) {
    var heard = List<Text>()
    for symbol in bar.symbols {
      if symbol is not :beat { sounding = symbol.name() }
      heard.push(sounding)
    }

    index = typed(bars).lines()[..bar.at.line - 1].count(line => line.has('|'))
    if rows[index].has('%') and bars[index].chords != "%" { expect heard == heard_before }
    heard_before = heard
  }
}

fn expect_agreement(bars: [TypedBar]) {
  chart = Chart.read(typed(bars))
  rewritten = chart.with_similes()
  expect rewritten.write() == Chart.read(typed(copy_with_similes(bars))).write()
  expect unfolded(rewritten) == unfolded(chart)
  expect_no_misreading(bars, rewritten)
  expect rewritten.with_similes().write() == rewritten.write()
}

// With so few, neighbors are often the same.
table Chords | typed: Str {
  tonic      | "C"
  fourth     | "F"
  late       | "/ G"
  simile     | "%"
}

table Above | typed: Str {
  comment   | "# horns in"
  verse     | "[Verse]"
  counted   | "[Verse x2]"
  dub       | "[Dub]"
  call      | "[Verse]\n[Tag]"
  calls     | "[Verse x2]\n[Dub]\n[Verse]"
}

type Choices = List<Chords> where 1 <= it.size <= 16
type Headings = List<(u8, Above)> where it.size <= 6

fn is_accepted(bars: [TypedBar]) -> Bool {
  _ = Chart.read(typed(bars)) catch _ { return false }
  true
}

test "a generated chart gets the copyist's similes" (
  parts: Parts,
  choices: Choices,
  headings: Headings,
) {
  draft = draft_of(parts.first_items(4).map(part => without_mistakes(part)))
  var bars = List.filled_by(draft.size, index => {
    TypedBar { above: "", signs: draft[index], chords: choices[index % choices.size].typed }
  })

  bars[0] = TypedBar { ..bars[0], above: "[Verse]", chords: "C" }

  // A call or a count is only put where it fits.
  for (place, above) in headings {
    var with_heading = bars
    with_heading[Int(place) % bars.size].above = above.typed
    if is_accepted(with_heading) { bars = with_heading }
  }

  expect_agreement(bars)
}

test "so does every choice of chords around a repeat's endings" {
  (top, close) = (DraftBar { ..plain_bar, opens: true }, DraftBar { ..plain_bar, closes: true })
  endings: List<List<DraftBar>> = [
    [DraftBar { ..plain_bar, passes: [1] }, close],
    [DraftBar { ..close, passes: [1] }, DraftBar { ..plain_bar, passes: [2] }],
    [DraftBar { ..plain_bar, passes: [2] }, DraftBar { ..close, passes: [1] }],
    [DraftBar { ..close, passes: [1, 3] }, DraftBar { ..close, passes: [2] }],
  ]
  draft = [top] + endings[each(0..endings.size)] + [plain_bar, plain_bar]
  choices = [Chords.tonic, each(Chords.all), each(Chords.all), each(Chords.all), each(Chords.all)]
  expect_agreement(List.filled_by(draft.size, index => {
    TypedBar { above: "", signs: draft[index], chords: choices[index].typed }
  }))
}
