// Matches up a chart's repeat signs and endings, to work out its form. The claims here give its
// exact order. That it leaves out no bar follows from that order, by `band_plays_every_bar`.

part proofs/repeats, proofs/repeat_reports, proofs/seams

import ./band {
  band_order, band_order_before, ending_is_marked, ending_over, goes_back, has_ending_for,
  has_one_ending, is_in_repeat, is_inside_repeat, is_played, last_pass_from, names, passes_order,
  splits_at, top_over,
}
import ./playable {
  has_mistake, has_sound_endings, is_miscounted, is_named_again, is_playable, is_sound, is_unclosed,
  is_unopened, is_unreachable,
}
import ./form { Count, Form, Run, Span, repeated }
import ./mistakes { Mistake, Position }
import ./sheet { Bar, EndingMark, Passes, RepeatEnd }

// The place before a bar, or after the last. It's how many bars the signs play before that place,
// or none if it's inside a repeat.
pub type Seam = Count?

pub spec fn are_seams(seams: [Seam], bars: [Bar]) -> Bool {
  seams.size == bars.size + 1 and every index, seam in seams {
    (seam is none) == is_inside_repeat(bars, index)
      and if seam is some(count) { splits_at(band_order(bars), index, count) }
  }
}

pub fn find_form(bars: [Bar]) -> (Form, List<Seam>) fails Mistake {
  claim if succeeds { result.0.order() == band_order(bars) }
  claim if succeeds { are_seams(result.1, bars) }
  claim succeeds == is_playable(bars)
  claim if fails mistake { has_mistake(bars, mistake) }

  proof outside_is_seam(bars, 0)
  var form = Form.new(), seams: List<Seam> = [0], next = 0
  while bars.get(next) is some(bar) {
    invariant is_outside(bars, next) and form.order() == band_order_before(bars, next)
    invariant are_sound(bars, 0, next)

    // Each place up to the next bar has its seam.
    invariant seams.size == next + 1 and are_first_seams(seams, bars)

    start = next
    if bar.opens is some(open_at) {
      next = add_repeat(edit form, bars, next, open_at)
    } else {
      if bar.ending is some(mark) { fail Mistake { problem: :unreachable_ending, at: mark.at } }
      if bar.closes is some(close) { fail Mistake { problem: :unopened_repeat, at: close.at } }
      proof order_only_grows(bars, next + 1, bars.size)
      add_run(edit form, Run { body: Span { start: next, end: next + 1 }, times: 1 }, bar.at)
      next += 1
    }

    add_seams(edit seams, bars, Span { start, end: next }, form.played_count)
  }

  (form, seams)
}

// Adds the seam after each bar of a repeat, or after a plain bar. A repeat only reaches to its last
// sign, and any bars that its way out takes in after that are the last to be played.
fn add_seams(edit seams: List<Seam>, bars: [Bar], span: Span, played_count: Count) {
  require span.end <= bars.size
  proved require is_block(bars, span) and played_count == band_order_before(bars, span.end).size
  proved require seams.size == span.start + 1 and are_first_seams(seams, bars)
  claim seams.size == span.end + 1 and are_first_seams(seams, bars)

  last_sign = bars[span.start..span.end].find_last_where(
    bar => bar.closes is not none or bar.ending is not none
  )
  for index in span.start..span.end {
    invariant seams.size == index + 1 and are_first_seams(seams, bars)

    proof block_has_seam(bars, span, index + 1)
    if last_sign is some(offset) and index < span.start + offset {
      seams.push(none)
    } else {
      seams.push(played_count - (span.end - 1 - index))
    }
  }
}

// Adds the repeat that opens at bar `start`, and returns the index of the bar after it.
fn add_repeat(edit form: Form, bars: [Bar], start: Size, open_at: Position) -> Size fails Mistake {
  require start < bars.size
  proved require bars[start].opens == open_at and form.order() == band_order_before(bars, start)
  claim if succeeds {
    is_repeat(bars, start, result) and form.order() == band_order_before(bars, result)
  }

  claim if succeeds { are_sound(bars, start, result) }
  claim if fails mistake { has_mistake(bars, mistake) }

  if bars[start].ending is some(mark) { fail Mistake { problem: :empty_repeat, at: mark.at } }
  body = stretch_from(bars, start)
  if bars[body.end - 1].closes is some(close) {
    run = Run { body, times: close.times else 2 }
    proof plain_repeat_is_run(bars, run)
    proof plain_repeat_is_sound(bars, body)
    proof order_only_grows(bars, body.end, bars.size)
    add_run(edit form, run, close.at)
    return body.end
  }

  endings = endings_from(bars, body.end)
  proof endings_are_laid_out(bars, body, endings)
  if endings.all(ending => ending.close is none) {
    proof no_close_is_unclosed(bars, body, endings)
    fail Mistake { problem: :unclosed_repeat, at: open_at }
  }

  add_passes(edit form, body, endings, proof_only(bars))
  proof repeat_is_played_at_top(bars, start, end_of(body, endings))
  endings[endings.size - 1].bars.end
}

// Returns the bars from `start` to the next repeat sign or ending, or to the end of the chart.
fn stretch_from(bars: [Bar], start: Size) -> Span {
  require start < bars.size
  claim result.start == start and start < result.end <= bars.size
  claim is_stretch(bars, result)

  var end = start + 1
  while bars.get(end) is some(next) {
    if bars[end - 1].closes is not none or next.opens is not none or next.ending is not none {
      break
    }

    end += 1
  }

  Span { start, end }
}

// An ending with no :| is the way out of its repeat, so it takes in the plain bars that follow.
type Ending { mark: EndingMark, bars: Span, close: RepeatEnd? }

spec fn has_bar(endings: [Ending], index: Int) -> Bool {
  any ending in endings { ending.bars.has(index) }
}

// Between them, the endings have just the bars from `start` up to `end`.
spec fn fill(endings: [Ending], start: Int, end: Int) -> Bool {
  every index: Int { has_bar(endings, index) == (start <= index < end) }
}

// Returns the endings that follow one another from bar `start`.
fn endings_from(bars: [Bar], start: Size) -> List<Ending> {
  claim are_endings(bars, start, result)
  claim if bars.get(if result.last() is some(last) { last.bars.end } else { start }) is some(bar) {
    bar.opens is not none or bar.ending is none
  }

  // This follows from `are_endings`, but only by induction, so it's a step for `add_repeat`'s
  // proof.
  claim if result.last() is some(last) {
    start < last.bars.end <= bars.size and fill(result, start, last.bars.end)
  }

  var endings = List<Ending>(), next = start
  while bars.get(next) is some(bar) and bar.opens is none and bar.ending is some(mark) {
    span = stretch_from(bars, next)
    endings.push(Ending { mark, bars: span, close: bars[span.end - 1].closes })
    next = span.end
  }

  endings
}

// Some passes in a row that take the same ending, which is given by its index.
type Turn { passes: Passes, ending: Size }

fn turns_in_order(endings: [Ending]) -> List<Turn> {
  claim are_turns(result, endings) and are_counted(result, endings) and is_in_order(result)

  var turns = List<Turn>()
  for index, ending in endings {
    invariant are_turns(turns, endings[..index]) and are_counted(turns, endings[..index])

    turns.extend(ending.mark.passes.map(passes => Turn { passes, ending: index }))
  }

  turns.sorted_by(turn => turn.passes.first)
}

// The endings have to name each pass once, with no gaps, and the band has to be sent back for it.
fn check_turns(turns: [Turn], endings: [Ending]) fails Mistake {
  require every turn in turns { turn.ending < endings.size }
  claim if succeeds { is_chain(turns, endings) }
  claim if fails mistake {
    mistake.problem is :unreachable_ending and any nth, turn in turns {
      is_chain(turns[..nth], endings)
        and not follows(turns, endings, nth)
        and mistake.at == endings[turn.ending].mark.at
    }
  }

  var last_pass = 0, is_sent_back = true
  for done, turn in turns {
    invariant is_chain(turns[..done], endings) and last_pass == passes_in(turns[..done])

    (passes, ending) = (turn.passes, endings[turn.ending])
    is_reached = is_sent_back and passes.first - 1 == last_pass
    is_sent_back = ending.close is not none
    if not is_reached or (passes.last > passes.first and not is_sent_back) {
      fail Mistake { problem: :unreachable_ending, at: ending.mark.at }
    }

    last_pass = passes.last
  }
}

// Plays through a repeat that has endings. Only its claims need the page's bars.
fn add_passes(edit form: Form, body: Span, endings: [Ending], bars: ProofOnly<List<Bar>>)
    fails Mistake {
  require body.size() > 0 and endings.size > 0
  proved require is_laid_out(bars, body, endings)
    and any ending in endings { ending.close is not none }
  proved require form.order() == band_order_before(bars, body.start)
  claim if succeeds { are_sound(bars, body.start, end_of(body, endings)) }
  claim if fails mistake { has_mistake(bars, mistake) }
  claim if succeeds {
    form.order()
      == (old form).order() + passes_order(bars, body.start, last_pass_from(bars, body.start, 1))
  }

  turns = turns_in_order(endings)
  prove every nth, turn in turns {
    if is_chain(turns[..nth], endings) and not follows(turns, endings, nth) {
      is_unreachable(bars, endings[turn.ending].bars.start)
    }
  } by {
    break_is_unreachable(bars, body, endings, turns, nth)
  }

  check_turns(turns, endings)
  proof last_pass_of_chain(bars, body, endings, turns)
  proof chain_is_reachable(bars, body, endings, turns)

  var last_pass = 0
  for done, turn in turns {
    invariant 0 <= last_pass <= form.played_count and last_pass == passes_in(turns[..done])
    invariant form.order() == (old form).order() + passes_order(bars, body.start, last_pass)

    (passes, ending) = (turn.passes, endings[turn.ending])
    run = Run { body, ending: ending.bars, times: passes.last - passes.first + 1 }
    proof turn_is_run(bars, body, endings, turns, done, run)
    proof passes_are_counted(bars, body.start, passes.last)
    add_run(edit form, run, ending.mark.at)
    last_pass = passes.last
  }

  // With only a first ending, the band goes round once more and skips it.
  if endings is [only] {
    run = Run { body, times: 1 }
    proof skipping_is_run(bars, body, endings, turns, run)
    add_run(edit form, run, only.mark.at)
    last_pass += 1
  }

  for k, ending in endings {
    proof close_is_judged(bars, body, endings, last_pass, k)
    check_close(ending, last_pass)
  }

  proof endings_are_sound(bars, body, endings, last_pass)
}

fn check_close(ending: Ending, last_pass: Int) fails Mistake {
  close = ending.close else return

  // A :| that only the last pass meets has nowhere to go. It's likely that it belongs to a later
  // repeat, whose |: was left out.
  if ending.mark.passes.all(passes => passes.first == last_pass) {
    fail Mistake { problem: :unopened_repeat, at: close.at }
  }

  if close.times is some(times) and times != last_pass {
    fail Mistake { problem: :wrong_count, at: close.at }
  }
}

fn add_run(edit form: Form, run: Run, at: Position) fails Mistake {
  claim if succeeds { form.order() == (old form).order() + run.order() }
  claim if fails mistake {
    mistake.problem is :too_many_bars
      and (old form).order().size + run.order().size > Int.max_value()
  }

  if not form.add(run) { fail Mistake { problem: :too_many_bars, at } }
}
