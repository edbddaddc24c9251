// Generated charts. Their signs are put anywhere, so many of them have mistakes.

pub type Pass = Int where 1 <= it <= 4

pub data DraftBar { opens: Bool, passes: List<Pass>, closes: Bool, count: Pass? }

// A plain bar, a whole repeat or a stray sign. Signs that were drawn one at a time would seldom
// match.
pub type Part = plain | repeat(Pass, Pass?) | endings(Pass, List<Bool>, Bool) | stray(DraftBar)
pub type Parts = List<Part> where 1 <= it.size <= 8

pub const plain_bar = DraftBar { opens: false, passes: [], closes: false, count: none }

pub fn draft_of(parts: [Part]) -> List<DraftBar> { parts.flat_map(part => bars_of_part(part)) }

fn bars_of_part(part: Part) -> List<DraftBar> {
  match part {
    :plain => [plain_bar]
    :stray(bar) => [bar]
    :repeat(size, count) => List.filled_by(size, i => {
      DraftBar { opens: i == 0, passes: [], closes: i == size - 1, count }
    })
    :endings(size, takes_second, last_closes) => {
      var bars = List.filled_by(size, i => DraftBar { ..plain_bar, opens: i == 0 })
      var first: List<Pass> = [1], second = List<Pass>()
      for pass in 2..=4 {
        is_second = takes_second.get(pass - 2) else break
        if is_second { second.push(pass) } else { first.push(pass) }
      }

      bars.push(DraftBar { ..plain_bar, passes: first })
      bars.push(DraftBar { ..plain_bar, closes: true })
      if not second.is_empty() {
        bars.push(DraftBar { ..plain_bar, passes: second, closes: last_closes })
      }

      bars
    }
  }
}

// Types the draft with a bar on each line, so that a line number says which bar it is.
pub fn typed(draft: [DraftBar]) -> Text {
  var text = ""
  for bar in draft { text.add("{typed_bar(bar, "C")}\n") }
  text
}

pub fn typed_bar(bar: DraftBar, chords: Str) -> Text {
  var text: Text = if bar.opens { "|: " } else { "| " }
  if not bar.passes.is_empty() { text.add("{bar.passes.map(pass => "{pass}").join(",")}. ") }
  text.add("{chords} {if bar.closes { ":|" } else { "|" }}")
  if bar.closes and bar.count is some(count) { text.add(" x{count}") }
  text
}
