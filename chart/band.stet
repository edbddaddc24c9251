// How a band plays a page of bars. Only claims use these. They go by the signs on each bar, and
// know nothing of the spans and runs that the code works with.

part proofs/band

import ./sheet { Bar }

// The bar whose ending mark this bar is under. An ending runs on to a :|, a |: or the next mark.
pub spec fn ending_over(bars: [Bar], index: Int) -> Int? {
  claim if result is some(marked) { 0 <= marked <= index < bars.size }

  bar = bars.get(index) else return none
  if bar.ending is not none { return index }
  before = bars.get(index - 1) else return none
  if bar.opens is none and before.closes is none { ending_over(bars, index - 1) } else { none }
}

// The bar whose |: this bar is under. A :| ends the repeat, unless it's between two endings.
pub spec fn top_over(bars: [Bar], index: Int) -> Int? {
  claim if result is some(top) { 0 <= top <= index < bars.size }

  bar = bars.get(index) else return none
  if bar.opens is not none { return index }
  before = bars.get(index - 1) else return none
  is_between_endings = bar.ending is not none and ending_over(bars, index - 1) is not none
  if before.closes is none or is_between_endings { top_over(bars, index - 1) } else { none }
}

pub spec fn is_in_repeat(bars: [Bar], top: Int, index: Int) -> Bool {
  top_over(bars, index) is some(own) and own == top
}

// A repeat reaches over the place before this bar, since a :| or an ending's mark is still to come
// before the next |:.
pub spec fn is_inside_repeat(bars: [Bar], index: Int) -> Bool {
  decreases bars.size - index

  bar = bars.get(index) else return false
  bar.opens is none
    and (bar.closes is not none or bar.ending is not none or is_inside_repeat(bars, index + 1))
}

// The bar has an ending mark for this pass.
pub spec fn names(bar: Bar, pass: Int) -> Bool {
  bar.ending is some(mark) and any passes in mark.passes { passes.first <= pass <= passes.last }
}

// On each pass through a repeat, the band skips the endings that are for other passes.
pub spec fn is_played(bars: [Bar], top: Int, pass: Int, index: Int) -> Bool {
  is_in_repeat(bars, top, index)
    and if ending_over(bars, index) is some(marked) { names(bars[marked], pass) }
}

pub spec fn has_one_ending(bars: [Bar], top: Int) -> Bool {
  every i, one in bars {
    every j, other in bars {
      if is_in_repeat(bars, top, i)
          and is_in_repeat(bars, top, j)
          and one.ending is not none
          and other.ending is not none {
        i == j
      }
    }
  }
}

pub spec fn has_ending_for(bars: [Bar], top: Int, pass: Int) -> Bool {
  any index, bar in bars { is_in_repeat(bars, top, index) and names(bar, pass) }
}

// The band only goes back at a :|. A plain one sends it back until its count is up. An ending's
// does if the next pass has an ending too, or if there's only one ending, which that pass skips.
pub spec fn goes_back(bars: [Bar], top: Int, pass: Int) -> Bool {
  claim if result { pass <= Int.max_value() }

  any index, bar in bars {
    is_played(bars, top, pass, index)
      and bar.closes is some(close)
      and if ending_over(bars, index) is none {
        pass < (close.times else 2)
      } else {
        has_ending_for(bars, top, pass + 1) or has_one_ending(bars, top)
      }
  }
}

// The pass on which a band that has reached this one leaves the repeat.
pub spec fn last_pass_from(bars: [Bar], top: Int, pass: Int) -> Int {
  decreases Int.max_value() + 1 - pass
  claim result >= pass

  if goes_back(bars, top, pass) { last_pass_from(bars, top, pass + 1) } else { pass }
}

pub spec fn pass_order(bars: [Bar], top: Int, pass: Int) -> [Int] {
  range_list(0, bars.size).filter(index => is_played(bars, top, pass, index))
}

// What's played on a repeat's first passes.
pub spec fn passes_order(bars: [Bar], top: Int, count: Int) -> [Int] {
  if count <= 0 {
    []
  } else {
    passes_order(bars, top, count - 1) + pass_order(bars, top, count)
  }
}

// The bars that are played, by their indexes, for the part of the page before `end`. A repeat is
// played in full at its |:, and a bar outside any repeat is played once.
pub spec fn band_order_before(bars: [Bar], end: Int) -> [Int] {
  if end <= 0 { return [] }
  index = end - 1
  before = band_order_before(bars, index)
  top = top_over(bars, index) else return before + [index]
  if top == index {
    before + passes_order(bars, top, last_pass_from(bars, top, 1))
  } else {
    before
  }
}

pub spec fn band_order(bars: [Bar]) -> [Int] { band_order_before(bars, bars.size) }

// The order has each of the bars from `start` up to `end`, and no other.
pub spec fn plays_just(order: [Int], start: Int, end: Int) -> Bool {
  (every index in order { start <= index < end }) and every index in start..end { order.has(index) }
}

// The first `count` played bars are just those that are written before bar `index`.
pub spec fn splits_at(order: [Int], index: Int, count: Int) -> Bool {
  0 <= count <= order.size and every nth, played in order { (nth < count) == (played < index) }
}

// The bar whose symbols are played at a place in the order. A % stands for what was played just
// before the band first reached it.
pub spec fn source_of(bars: [Bar], order: [Int], nth: Int) -> Int {
  index = order.get(nth) else return 0
  if bars.get(index)?.is_simile != true { return index }
  source_of(bars, order, (order.find_where(other => other == index) else nth) - 1)
}

// A band starts at the first bar, unless that's an ending.
pub proof fn band_starts_at_top(bars: [Bar]) {
  require bars.first() is some(bar) and bar.ending is none

  claim band_order(bars).first() == 0

  order_starts_at_top(bars, bars.size)
}

// The pages have the same repeat signs, counts and endings on the same bars.
pub spec fn have_same_signs(one: [Bar], other: [Bar]) -> Bool {
  one.size == other.size and every i, bar in one {
    (bar.opens is none) == (other[i].opens is none)
      and (bar.closes is none) == (other[i].closes is none)
      and bar.closes?.times == other[i].closes?.times
      and bar.ending?.passes == other[i].ending?.passes
  }
}

// Neither the chords nor where the bars are on the page affect the order of play.
pub proof fn signs_decide_order(one: [Bar], other: [Bar]) {
  require have_same_signs(one, other)

  claim band_order(one) == band_order(other)

  same_order_before(one, other, one.size)
}
