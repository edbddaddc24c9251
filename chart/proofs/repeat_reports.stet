// Why repeats.stet reports a mistake just when playable.stet says that there is one.

part of repeats

// Too many bars

proof fn order_only_grows(bars: [Bar], end: Int, later: Int) {
  require end <= later
  decreases later - end
  claim band_order_before(bars, end).size <= band_order_before(bars, later).size

  if end < later { order_only_grows(bars, end, later - 1) }
}

proof fn passes_only_grow(bars: [Bar], top: Int, count: Int, later: Int) {
  require count <= later
  decreases later - count
  claim passes_order(bars, top, count).size <= passes_order(bars, top, later).size

  if count < later { passes_only_grow(bars, top, count, later - 1) }
}

proof fn passes_are_counted(bars: [Bar], top: Int, count: Int) {
  require is_in_repeat(bars, top, top) and count <= last_pass_from(bars, top, 1)
  claim band_order_before(bars, top).size + passes_order(bars, top, count).size
    <= band_order(bars).size

  passes_only_grow(bars, top, count, last_pass_from(bars, top, 1))
  order_only_grows(bars, top + 1, bars.size)
}

// Repeats without endings

spec fn are_sound(bars: [Bar], start: Int, end: Int) -> Bool {
  every index in start..end { is_sound(bars, index) }
}

proof fn plain_repeat_is_sound(bars: [Bar], body: Span) {
  require is_stretch(bars, body)
    and is_repeat(bars, body.start, body.end)
    and bars[body.start].ending is none
  require bars[body.end - 1].closes is some(close)
    and last_pass_from(bars, body.start, 1) == (close.times else 2)
  claim are_sound(bars, body.start, body.end)

  stretch_is_alike(bars, body)
}

proof fn no_close_is_unclosed(bars: [Bar], body: Span, endings: [Ending]) {
  require is_laid_out(bars, body, endings) and every ending in endings { ending.close is none }
  claim is_unclosed(bars, body.start)
}

// Unreachable endings

// An ending has as many turns for a pass as its mark has ranges.
spec fn are_counted(turns: [Turn], endings: [Ending]) -> Bool {
  every k, ending in endings {
    every pass: Int {
      turns.count(turn => turn.ending == k and turn.has(pass))
        == ending.mark.passes.count(passes => passes.first <= pass <= passes.last)
    }
  }
}

spec fn is_in_order(turns: [Turn]) -> Bool {
  every j in 0..turns.size {
    every i in 0..j { turns[i].passes.first <= turns[j].passes.first }
  }
}

spec fn is_closed(turns: [Turn], endings: [Ending], pass: Int) -> Bool {
  any turn in turns {
    turn.has(pass) and endings.get(turn.ending)?.close is not none
  }
}

proof fn shared_is_unreachable(
  bars: [Bar],
  body: Span,
  endings: [Ending],
  turns: [Turn],
  nth: Int,
  other: Int,
  pass: Int,
) {
  require is_laid_out(bars, body, endings)
    and are_turns(turns, endings)
    and are_counted(turns, endings)
  require 0 <= nth < turns.size
    and 0 <= other < turns.size
    and nth != other
    and turns[nth].has(pass)
    and turns[other].has(pass)
  claim is_unreachable(bars, endings[turns[nth].ending].bars.start)

  (k, j) = (turns[nth].ending, turns[other].ending)
  mark_names_turns(bars, endings, turns, k, pass)
  mark_names_turns(bars, endings, turns, j, pass)
  prove is_in_repeat(bars, body.start, endings[k].bars.start)
    and is_in_repeat(bars, body.start, endings[j].bars.start)
}

proof fn band_leaves_by(bars: [Bar], top: Int, from: Int, pass: Int) {
  require from <= pass and not goes_back(bars, top, pass)
  decreases pass - from
  claim last_pass_from(bars, top, from) <= pass

  if from < pass { band_leaves_by(bars, top, from + 1, pass) }
}

proof fn unclosed_pass_is_last(
  bars: [Bar],
  body: Span,
  endings: [Ending],
  turns: [Turn],
  nth: Int,
  pass: Int,
) {
  require is_laid_out(bars, body, endings) and are_turns(turns, endings)
  require 0 <= nth < turns.size
    and turns[nth].has(pass)
    and pass > 1
    and not is_closed(turns, endings, pass - 1)
  claim is_unreachable(bars, endings[turns[nth].ending].bars.start)

  band_leaves_by(bars, body.start, 1, pass - 1)
  mark_names_turns(bars, endings, turns, turns[nth].ending, pass)
}

// The turn comes next in a chain.
spec fn follows(turns: [Turn], endings: [Ending], nth: Int) -> Bool {
  require 0 <= nth < turns.size and every turn in turns { turn.ending < endings.size }

  passes = turns[nth].passes
  passes.first == passes_in(turns[..nth]) + 1
    and (nth == 0 or endings[turns[nth - 1].ending].close is not none)
    and (passes.first == passes.last or endings[turns[nth].ending].close is not none)
}

proof fn break_is_unreachable(bars: [Bar], body: Span, endings: [Ending], turns: [Turn], nth: Int) {
  require is_laid_out(bars, body, endings)
    and are_turns(turns, endings)
    and are_counted(turns, endings)
    and is_in_order(turns)
  require 0 <= nth < turns.size
    and is_chain(turns[..nth], endings)
    and not follows(turns, endings, nth)
  claim is_unreachable(bars, endings[turns[nth].ending].bars.start)

  first = turns[nth].passes.first

  if range_list(0, turns.size).first_where(i => i != nth and turns[i].has(first)) is some(other) {
    shared_is_unreachable(bars, body, endings, turns, nth, other, first)
  } else {
    prove every i in 0..turns.size { i == nth or not turns[i].has(first) }

    if first > 1 and not is_closed(turns, endings, first - 1) {
      unclosed_pass_is_last(bars, body, endings, turns, nth, first)
    } else {
      unclosed_pass_is_last(bars, body, endings, turns, nth, first + 1)
    }
  }
}

proof fn chain_counts_once(turns: [Turn], k: Int, pass: Int) {
  require every j in 0..turns.size {
    every i in 0..j { turns[i].passes.last < turns[j].passes.first }
  }

  claim turns.count(turn => turn.ending == k and turn.has(pass)) <= 1

  if turns.last() is some(last) {
    before = turns[..turns.size - 1]
    chain_counts_once(before, k, pass)
  }
}

proof fn pass_is_named_once(
  bars: [Bar],
  body: Span,
  endings: [Ending],
  turns: [Turn],
  k: Int,
  pass: Int,
) {
  require is_laid_out(bars, body, endings)
    and are_turns(turns, endings)
    and are_counted(turns, endings)
    and is_chain(turns, endings)
  require 0 <= k < endings.size and names(bars[endings[k].bars.start], pass)
  claim pass <= passes_in(turns) and not is_named_again(bars, endings[k].bars.start, pass)

  chain_counts_once(turns, k, pass)
  prove every other, bar in bars {
    if is_in_repeat(bars, body.start, other) and names(bar, pass) { other == endings[k].bars.start }
  }
}

proof fn chain_is_reachable(bars: [Bar], body: Span, endings: [Ending], turns: [Turn]) {
  require is_laid_out(bars, body, endings)
    and are_turns(turns, endings)
    and are_counted(turns, endings)
    and is_chain(turns, endings)
  require passes_in(turns) <= last_pass_from(bars, body.start, 1)
  claim has_sound_endings(bars, body.start)

  prove every index in 0..bars.size {
    if is_in_repeat(bars, body.start, index) { not is_unreachable(bars, index) }
  } by {
    if endings.find_where(ending => ending.bars.start == index) is some(k) {
      prove every pass: Int {
        if names(bars[index], pass) {
          pass <= passes_in(turns) and not is_named_again(bars, index, pass)
        }
      } by {
        pass_is_named_once(bars, body, endings, turns, k, pass)
      }
    }
  }
}

// The :| of an ending

// The band makes so many passes, goes back after each but the last, and takes no ending after that.
spec fn makes_passes(bars: [Bar], body: Span, endings: [Ending], last: Int) -> Bool {
  last_pass_from(bars, body.start, 1) == last
    and has_sound_endings(bars, body.start)
    and (every pass in 1..last { goes_back(bars, body.start, pass) })
    and not goes_back(bars, body.start, last)
    and every ending in endings {
      every passes in ending.mark.passes { passes.last <= last }
    }
}

spec fn Ending.is_only_for(self, pass: Int) -> Bool {
  every passes in @mark.passes { passes.first == pass }
}

spec fn Ending.has_other_count(self, count: Int) -> Bool {
  @close?.times is some(times) and times != count
}

proof fn close_is_judged(bars: [Bar], body: Span, endings: [Ending], last: Int, k: Int) {
  require is_laid_out(bars, body, endings)
    and makes_passes(bars, body, endings, last)
    and 0 <= k < endings.size

  spec ending = endings[k]
  claim bars[ending.bars.end - 1].closes == ending.close
  claim is_unopened(bars, ending.bars.end - 1)
    == (ending.close is not none and ending.is_only_for(last))
  claim is_miscounted(bars, ending.bars.end - 1) == ending.has_other_count(last)

  if ending.mark.passes.first_where(passes => passes.first != last) is some(passes) {
    prove names(bars[ending.bars.start], passes.first) and goes_back(bars, body.start, passes.first)
  }
}

proof fn endings_are_sound(bars: [Bar], body: Span, endings: [Ending], last: Int) {
  require is_laid_out(bars, body, endings) and makes_passes(bars, body, endings, last)
  require any ending in endings { ending.close is not none }
  require every ending in endings {
    not (ending.close is not none and ending.is_only_for(last)) and not ending.has_other_count(last)
  }

  claim are_sound(bars, body.start, end_of(body, endings))

  prove every index in body.start..end_of(body, endings) { is_sound(bars, index) } by {
    marks_are_endings(bars, body, endings, index)
    if endings.find_where(ending => ending.bars.end == index + 1) is some(k) {
      close_is_judged(bars, body, endings, last, k)
    }
  }
}
