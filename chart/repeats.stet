// Matches up a chart's repeat signs, to work out its form.

import ./form { Form, Run, Span }
import ./mistakes { Mistake, Position }
import ./sheet { Bar }

pub fn find_form(bars: [Bar]) -> Form fails Mistake {
  var form = Form.new(), next = 0
  while bars.get(next) is some(bar) {
    if bar.opens is some(open_at) {
      next = add_repeat(edit form, bars, next, open_at)
    } else {
      if bar.closes is some(close) { fail Mistake { problem: :unopened_repeat, at: close.at } }
      add_run(edit form, Run { body: Span { start: next, end: next + 1 }, times: 1 }, bar.at)
      next += 1
    }
  }

  form
}

// Adds the repeat that opens at bar `start`, and returns the index of the bar after it.
fn add_repeat(edit form: Form, bars: [Bar], start: Size, open_at: Position) -> Size fails Mistake {
  body = stretch_from(bars, start)
  close = bars[body.end - 1].closes else fail Mistake { problem: :unclosed_repeat, at: open_at }
  add_run(edit form, Run { body, times: close.times else 2 }, close.at)
  body.end
}

// Returns the bars from `start` to the next repeat sign, or to the end of the chart.
fn stretch_from(bars: [Bar], start: Size) -> Span {
  require start < bars.size

  var end = start + 1
  while end < bars.size and bars[end - 1].closes is none and bars[end].opens is none { end += 1 }
  Span { start, end }
}

fn add_run(edit form: Form, run: Run, at: Position) fails Mistake {
  if not form.add(run) { fail Mistake { problem: :too_many_bars, at } }
}
