// Compares the library with a model of a band, which keeps a finger on the page and obeys each sign
// as it comes. The model calls nothing of the library's.

import ../chord_chart { Chart }
import ./drafts { DraftBar, Parts, draft_of, plain_bar, typed }
import ./helpers { unfolded }

// Returns the bars that the band plays, or none if it gets lost or leaves a sign unused.
pub fn perform(draft: [DraftBar]) -> List<Int>? {
  var played = List<Int>(), finger = 0
  while draft.get(finger) is some(bar) {
    if bar.opens {
      finger = try perform_repeat(draft, finger, edit played)
    } else {
      if bar.closes or not bar.passes.is_empty() { return none }
      played.push(finger)
      finger += 1
    }
  }

  played
}

// The bar after a repeat is the next that opens one, or that follows a :| and isn't an ending.
pub fn end_of_repeat(draft: [DraftBar], top: Int) -> Int {
  for i in top + 1..draft.size {
    if draft[i].opens or (draft[i - 1].closes and draft[i].passes.is_empty()) { return i }
  }

  draft.size
}

fn perform_repeat(draft: [DraftBar], top: Int, edit played: List<Int>) -> Int? {
  end = end_of_repeat(draft, top)
  bars = draft[top..end]
  if not bars[0].passes.is_empty() or not bars.any(bar => bar.closes) { return none }

  named = bars.flat_map(bar => bar.passes)
  last_pass: Int = match bars.count(bar => not bar.passes.is_empty()) {
    0 => bars[bars.size - 1].count else 2
    1 => (try named.max()) + 1
    else => try named.max()
  }

  var passes_taken = 0, closes_used = Set<Int>()
  for pass in 1..=last_pass {
    var is_skipping = false, has_ending = false, went_back = false
    for i, bar in bars {
      if not bar.passes.is_empty() {
        is_skipping = has_ending or not bar.passes.any(named_pass => named_pass == pass)
        if not is_skipping { (has_ending, passes_taken) = (true, passes_taken + 1) }
      }

      if is_skipping { continue }
      played.push(top + i)
      if not bar.closes { continue }
      if not named.is_empty() and not has_ending { return none }
      if bar.count is some(count) and count != last_pass { return none }
      if pass < last_pass or named.is_empty() { closes_used.add(i) }
      went_back = true
      break
    }

    if pass < last_pass and not went_back { return none }
  }

  if passes_taken != named.size or closes_used.size != bars.count(bar => bar.closes) { return none }
  end
}

fn expect_agreement(draft: [DraftBar]) {
  expected = perform(draft)
  source = typed(draft)
  chart = Chart.read(source) catch mistake {
    expect expected is none

    // Whatever is reported, the position is that of a sign of its kind.
    sign = source.lines()[mistake.at.line - 1][mistake.at.column - 1..]
    expect match mistake.problem {
      :unclosed_repeat => sign.starts_with("|:")
      :unopened_repeat | :wrong_count => sign.starts_with(":|")
      :unreachable_ending | :empty_repeat => sign[0].is_digit()
      else => false
    }

    return
  }

  order = unfolded(chart).map(bar => bar.at.line - 1)
  expect expected == order and chart.played_count() == order.size
  expect Set.of(order).size == draft.size
}

test "a generated chart is played as the band plays it" (parts: Parts) {
  expect_agreement(draft_of(parts))
}

test "so is every way to put signs on a few bars" {
  var choices = List<DraftBar>()
  for closes in [false, true] {
    bar = DraftBar { ..plain_bar, closes }
    choices.extend([bar, DraftBar { ..bar, opens: true }])
    choices.extend([DraftBar { ..bar, passes: [1] }, DraftBar { ..bar, passes: [2] }])
    choices.extend([DraftBar { ..bar, passes: [3] }, DraftBar { ..bar, passes: [1, 3] }])
    choices.push(DraftBar { ..bar, passes: [2, 4] })
  }

  choices.push(DraftBar { ..plain_bar, closes: true, count: 3 })
  top = DraftBar { ..plain_bar, opens: true }
  for a in choices {
    for b in choices {
      expect_agreement([a, b])
      for c in choices { expect_agreement([top, a, b, c]) }
    }
  }
}
