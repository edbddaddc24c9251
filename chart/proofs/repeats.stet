// Why the form that repeats.stet finds is what band.stet says that a band plays.

part of repeats

// How the bars are laid out

// No repeat that opened earlier runs on to this bar.
spec fn is_outside(bars: [Bar], index: Int) -> Bool {
  if top_over(bars, index) is some(top) { top == index }
}

spec fn has_sign_before(bars: [Bar], index: Int) -> Bool {
  require 0 < index < bars.size

  bars[index - 1].closes is not none
    or bars[index].opens is not none
    or bars[index].ending is not none
}

spec fn is_stretch(bars: [Bar], span: Span) -> Bool {
  span.start < span.end <= bars.size
    and (every index in span.start + 1..span.end { not has_sign_before(bars, index) })
    and (span.end == bars.size or has_sign_before(bars, span.end))
}

spec fn is_ending(bars: [Bar], ending: Ending) -> Bool {
  is_stretch(bars, ending.bars)
    and bars[ending.bars.start].opens is none
    and bars[ending.bars.start].ending == ending.mark
    and bars[ending.bars.end - 1].closes == ending.close
}

spec fn are_endings(bars: [Bar], start: Int, endings: [Ending]) -> Bool {
  every k, ending in endings {
    is_ending(bars, ending)
      and ending.bars.start == if k == 0 { start } else { endings[k - 1].bars.end }
  }
}

spec fn end_of(body: Span, endings: [Ending]) -> Int {
  if endings.last() is some(last) { last.bars.end } else { body.end }
}

// The band takes just these bars for one repeat.
spec fn is_repeat(bars: [Bar], top: Int, end: Int) -> Bool {
  0 <= top < end <= bars.size
    and is_outside(bars, end)
    and every index in 0..bars.size { is_in_repeat(bars, top, index) == (top <= index < end) }
}

// The band sees the same body and endings that the code found.
spec fn is_laid_out(bars: [Bar], body: Span, endings: [Ending]) -> Bool {
  is_repeat(bars, body.start, end_of(body, endings))
    and body.start < body.end <= end_of(body, endings)
    and (every index in body.start..body.end {
      ending_over(bars, index) is none and bars[index].closes is none
    })
    and (every index in body.end..end_of(body, endings) { has_bar(endings, index) })
    and (every ending in endings {
      is_under(bars, ending)
        and body.end <= ending.bars.start
        and ending.bars.end <= end_of(body, endings)
    })
    and (every j in 0..endings.size {
      every i in 0..j { endings[i].bars.end <= endings[j].bars.start }
    })
}

spec fn is_under(bars: [Bar], ending: Ending) -> Bool {
  is_ending(bars, ending) and every index in ending.bars.start..ending.bars.end {
    ending_over(bars, index) is some(marked) and marked == ending.bars.start
  }
}

proof fn stretch_is_alike(bars: [Bar], span: Span) {
  require is_stretch(bars, span)
  claim every index in span.start..span.end {
    top_over(bars, index) == top_over(bars, span.start)
      and ending_over(bars, index) == ending_over(bars, span.start)
  }
}

proof fn repeat_has_ended(bars: [Bar], top: Int, end: Int) {
  require 0 <= top < end and is_outside(bars, end)
  claim every index in end..bars.size { not is_in_repeat(bars, top, index) }
}

proof fn endings_share_top(bars: [Bar], body: Span, endings: [Ending], count: Int) {
  require is_stretch(bars, body)
    and bars[body.start].opens is not none
    and bars[body.end - 1].closes is none
  require are_endings(bars, body.end, endings) and 0 <= count <= endings.size

  spec end = if count == 0 { body.end } else { endings[count - 1].bars.end }
  claim body.end <= end <= bars.size
  claim every index in body.start..end { is_in_repeat(bars, body.start, index) }
  claim every j in 0..count {
    is_under(bars, endings[j]) and body.end <= endings[j].bars.start and endings[j].bars.end <= end
  }

  claim every j in 0..count {
    every i in 0..j { endings[i].bars.end <= endings[j].bars.start }
  }

  if count > 0 { endings_share_top(bars, body, endings, count - 1) }
}

proof fn endings_are_laid_out(bars: [Bar], body: Span, endings: [Ending]) {
  require is_stretch(bars, body)
    and bars[body.start].opens is not none
    and bars[body.start].ending is none
    and bars[body.end - 1].closes is none
  require are_endings(bars, body.end, endings) and fill(endings, body.end, end_of(body, endings))
  require if bars.get(end_of(body, endings)) is some(bar) {
    bar.opens is not none or bar.ending is none
  }

  claim is_laid_out(bars, body, endings)

  endings_share_top(bars, body, endings, endings.size)
}

// What's played on each pass

proof fn pass_is_run_before(bars: [Bar], top: Int, pass: Int, run: Run, end: Int) {
  require 0 <= end and (run.ending.size() == 0 or run.body.end <= run.ending.start)
  require every index in 0..end { is_played(bars, top, pass, index) == run.plays(index) }
  claim range_list(0, end).filter(index => is_played(bars, top, pass, index))
    == range_list(run.body.start, min(run.body.end, end))
      + range_list(run.ending.start, min(run.ending.end, end))

  if end > 0 { pass_is_run_before(bars, top, pass, run, end - 1) }
}

proof fn passes_are_run(bars: [Bar], top: Int, done: Int, run: Run, count: Int) {
  require 0 <= done and 0 <= count and run.body.end <= bars.size and run.ending.end <= bars.size
  require run.ending.size() == 0 or run.body.end <= run.ending.start
  require every pass in done + 1..done + count + 1 {
    every index in 0..bars.size { is_played(bars, top, pass, index) == run.plays(index) }
  }

  claim passes_order(bars, top, done + count)
    == passes_order(bars, top, done) + repeated(run.body.order() + run.ending.order(), count)

  if count > 0 {
    passes_are_run(bars, top, done, run, count - 1)
    pass_is_run_before(bars, top, done + count, run, bars.size)
  }
}

proof fn last_pass_is(bars: [Bar], top: Int, from: Int, last: Int) {
  require from <= last and not goes_back(bars, top, last)
  require every pass in from..last { goes_back(bars, top, pass) }
  decreases last - from
  claim last_pass_from(bars, top, from) == last

  if from < last { last_pass_is(bars, top, from + 1, last) }
}

proof fn repeat_is_played_at_top(bars: [Bar], top: Int, end: Int) {
  require 0 <= top < end and every index in top..end { is_in_repeat(bars, top, index) }
  claim band_order_before(bars, end)
    == band_order_before(bars, top) + passes_order(bars, top, last_pass_from(bars, top, 1))

  if end > top + 1 { repeat_is_played_at_top(bars, top, end - 1) }
}

proof fn plain_repeat_is_run(bars: [Bar], run: Run) {
  spec body = run.body

  require is_stretch(bars, body)
    and bars[body.start].opens is not none
    and bars[body.start].ending is none
  require bars[body.end - 1].closes is some(close)
    and run.times == (close.times else 2)
    and run.ending.end == 0

  claim is_repeat(bars, body.start, body.end) and last_pass_from(bars, body.start, 1) == run.times
  claim band_order_before(bars, body.end) == band_order_before(bars, body.start) + run.order()

  stretch_is_alike(bars, body)
  repeat_has_ended(bars, body.start, body.end)

  last_pass_is(bars, body.start, 1, run.times)
  passes_are_run(bars, body.start, 0, run, run.times)
  repeat_is_played_at_top(bars, body.start, body.end)
}

// Which ending each pass takes

spec fn Turn.has(self, pass: Int) -> Bool { @passes.first <= pass <= @passes.last }

// The turns are the ranges of passes in the endings' marks.
spec fn are_turns(turns: [Turn], endings: [Ending]) -> Bool {
  (every turn in turns {
    turn.ending < endings.size and endings[turn.ending].mark.passes.has(turn.passes)
  })
    and every k, ending in endings {
      every passes in ending.mark.passes {
        any turn in turns { turn.ending == k and turn.passes == passes }
      }
    }
}

spec fn passes_in(turns: [Turn]) -> Int {
  if turns.last() is some(last) { last.passes.last } else { 0 }
}

// Each turn begins on the pass after the one before it, and each pass but the last meets a :|.
spec fn is_chain(turns: [Turn], endings: [Ending]) -> Bool {
  (every i, turn in turns {
    turn.ending < endings.size
      and turn.passes.first == (if i == 0 { 1 } else { turns[i - 1].passes.last + 1 })
      and (endings[turn.ending].close is not none
        or (i == turns.size - 1 and turn.passes.first == turn.passes.last))
  })
    and every j in 0..turns.size {
      every i in 0..j { turns[i].passes.last < turns[j].passes.first }
    }
}

proof fn chain_has_no_gap(turns: [Turn], endings: [Ending], count: Int, pass: Int) {
  require is_chain(turns, endings)
    and 0 < count <= turns.size
    and 1 <= pass <= turns[count - 1].passes.last
  claim any turn in turns { turn.has(pass) }

  if not turns[count - 1].has(pass) { chain_has_no_gap(turns, endings, count - 1, pass) }
}

proof fn mark_names_turns(bars: [Bar], endings: [Ending], turns: [Turn], k: Int, pass: Int) {
  require are_turns(turns, endings) and 0 <= k < endings.size and is_ending(bars, endings[k])
  claim names(bars[endings[k].bars.start], pass)
    == any turn in turns { turn.ending == k and turn.has(pass) }
}

proof fn marks_are_endings(bars: [Bar], body: Span, endings: [Ending], index: Int) {
  require is_laid_out(bars, body, endings) and 0 <= index < bars.size
  claim (is_in_repeat(bars, body.start, index) and bars[index].ending is not none)
    == any ending in endings { ending.bars.start == index }
  claim if is_in_repeat(bars, body.start, index) and bars[index].closes is not none {
    any ending in endings {
      ending.bars.end == index + 1 and ending.close == bars[index].closes
    }
  }
}

proof fn one_ending_is_one(bars: [Bar], body: Span, endings: [Ending]) {
  require is_laid_out(bars, body, endings)
  require endings.size > 0
  claim has_one_ending(bars, body.start) == (endings.size == 1)

  if endings.size > 1 {
    marks_are_endings(bars, body, endings, endings[0].bars.start)
  }
}

proof fn pass_has_turn(bars: [Bar], body: Span, endings: [Ending], turns: [Turn], pass: Int) {
  require is_laid_out(bars, body, endings) and are_turns(turns, endings)
  claim has_ending_for(bars, body.start, pass) == any turn in turns { turn.has(pass) }
}

proof fn pass_goes_back(bars: [Bar], body: Span, endings: [Ending], turns: [Turn], pass: Int) {
  require is_laid_out(bars, body, endings) and are_turns(turns, endings)
  claim goes_back(bars, body.start, pass)
    == ((any turn in turns { turn.has(pass) and endings[turn.ending].close is not none })
      and (endings.size == 1 or any turn in turns { turn.has(pass + 1) }))

  if endings.size > 0 { one_ending_is_one(bars, body, endings) }
  pass_has_turn(bars, body, endings, turns, pass + 1)
  pass_meets_close(bars, body, endings, turns, pass)
}

proof fn pass_meets_close(bars: [Bar], body: Span, endings: [Ending], turns: [Turn], pass: Int) {
  require is_laid_out(bars, body, endings) and are_turns(turns, endings)
  claim (any index, bar in bars {
    is_played(bars, body.start, pass, index) and bar.closes is not none
  }) == any turn in turns { turn.has(pass) and endings[turn.ending].close is not none }
}

proof fn last_pass_of_chain(bars: [Bar], body: Span, endings: [Ending], turns: [Turn]) {
  require is_laid_out(bars, body, endings)
    and are_turns(turns, endings)
    and is_chain(turns, endings)
    and turns.size > 0
  require any ending in endings { ending.close is not none }

  spec last = passes_in(turns) + if endings.size == 1 { 1 } else { 0 }
  claim last_pass_from(bars, body.start, 1) == last
  claim every pass in 1..last { goes_back(bars, body.start, pass) }

  claim not goes_back(bars, body.start, last)

  prove every pass in 1..last { goes_back(bars, body.start, pass) } by {
    pass_goes_back(bars, body, endings, turns, pass)
    chain_has_no_gap(turns, endings, turns.size, pass)
  }

  pass_goes_back(bars, body, endings, turns, last)
  last_pass_is(bars, body.start, 1, last)
}

proof fn turn_is_run(
  bars: [Bar],
  body: Span,
  endings: [Ending],
  turns: [Turn],
  nth: Int,
  run: Run,
) {
  require is_laid_out(bars, body, endings)
    and are_turns(turns, endings)
    and is_chain(turns, endings)
  require 0 <= nth < turns.size

  spec passes = turns[nth].passes

  require run.body == body
    and run.ending == endings[turns[nth].ending].bars
    and run.times == passes.last - passes.first + 1

  claim passes_order(bars, body.start, passes.last)
    == passes_order(bars, body.start, passes.first - 1) + run.order()

  passes_are_run(bars, body.start, passes.first - 1, run, run.times)
}

proof fn skipping_is_run(bars: [Bar], body: Span, endings: [Ending], turns: [Turn], run: Run) {
  require is_laid_out(bars, body, endings)
    and are_turns(turns, endings)
    and is_chain(turns, endings)
  require run.body == body and run.ending.end == 0 and run.times == 1

  spec done = passes_in(turns)
  claim passes_order(bars, body.start, done + 1)
    == passes_order(bars, body.start, done) + run.order()

  passes_are_run(bars, body.start, done, run, 1)
}
