// When a page's repeat signs and endings are playable, in terms of how a band would play them. Only
// claims use these. What's reported to a caller is in mistakes.stet.

import ./band {
  band_order, ending_is_marked, ending_over, goes_back, have_same_signs, is_in_repeat,
  last_pass_from, names, order_has_bar, order_stays_on_page, plays_just, same_last_pass, same_pass,
  signs_decide_order, top_over,
}
import ./mistakes { Mistake }
import ./sheet { Bar }

// The bar has a |:, and no :| comes before the next |: or the end of the page.
pub spec fn is_unclosed(bars: [Bar], top: Int) -> Bool {
  is_in_repeat(bars, top, top) and every index, bar in bars {
    if is_in_repeat(bars, top, index) { bar.closes is none }
  }
}

// The bar's mark names this pass twice, or another mark in its repeat names it too.
pub spec fn is_named_again(bars: [Bar], index: Int, pass: Int) -> Bool {
  (bars.get(index)?.ending is some(mark)
      and mark.passes.count(passes => passes.first <= pass <= passes.last) > 1)
    or any other, bar in bars {
      other != index and top_over(bars, other) == top_over(bars, index) and names(bar, pass)
    }
}

// The bar has an ending that's in no repeat, or is for a pass that the band doesn't make, or that
// it has to share.
pub spec fn is_unreachable(bars: [Bar], index: Int) -> Bool {
  bar = bars.get(index) else return false
  top = top_over(bars, index) else return bar.ending is not none
  any pass: Int {
    names(bar, pass) and (pass > last_pass_from(bars, top, 1) or is_named_again(bars, index, pass))
  }
}

// It's only fair to blame a :| or its count once the repeat's endings are right.
pub spec fn has_sound_endings(bars: [Bar], top: Int) -> Bool {
  every index in 0..bars.size {
    if is_in_repeat(bars, top, index) { not is_unreachable(bars, index) }
  }
}

// The bar has a :| that's in no repeat, or ends an ending and never sends the band back.
pub spec fn is_unopened(bars: [Bar], index: Int) -> Bool {
  if bars.get(index)?.closes is none { return false }
  top = top_over(bars, index) else return true
  ending_over(bars, index) is some(marked) and has_sound_endings(bars, top) and every pass: Int {
    if names(bars[marked], pass) { not goes_back(bars, top, pass) }
  }
}

// The bar's :| has a count, and the band makes some other number of passes.
pub spec fn is_miscounted(bars: [Bar], index: Int) -> Bool {
  bars.get(index)?.closes?.times is some(times)
    and top_over(bars, index) is some(top)
    and has_sound_endings(bars, top)
    and times != last_pass_from(bars, top, 1)
}

// The bar has both a |: and an ending, so its repeat has nothing before its endings.
pub spec fn is_bodiless(bars: [Bar], index: Int) -> Bool {
  bars.get(index) is some(bar) and bar.opens is not none and bar.ending is not none
}

pub spec fn is_sound(bars: [Bar], index: Int) -> Bool {
  not (is_unclosed(bars, index)
    or is_unreachable(bars, index)
    or is_unopened(bars, index)
    or is_miscounted(bars, index)
    or is_bodiless(bars, index))
}

pub spec fn is_too_long(bars: [Bar]) -> Bool { band_order(bars).size > Int.max_value() }

// No sign is at fault, and the played bars can be counted.
pub spec fn is_playable(bars: [Bar]) -> Bool {
  not is_too_long(bars) and every index in 0..bars.size { is_sound(bars, index) }
}

// The bar has that problem, and the position is that of its sign that has it.
pub spec fn is_to_blame(bars: [Bar], index: Int, mistake: Mistake) -> Bool {
  bar = bars.get(index) else return false
  match mistake.problem {
    :unclosed_repeat => is_unclosed(bars, index) and bar.opens == mistake.at
    :unopened_repeat => is_unopened(bars, index) and bar.closes?.at == mistake.at
    :wrong_count => is_miscounted(bars, index) and bar.closes?.at == mistake.at
    :unreachable_ending => is_unreachable(bars, index) and bar.ending?.at == mistake.at
    :empty_repeat => is_bodiless(bars, index) and bar.ending?.at == mistake.at
    else => false
  }
}

// The page does have this mistake. It says nothing of where too many bars are reported.
pub spec fn has_mistake(bars: [Bar], mistake: Mistake) -> Bool {
  if mistake.problem is :too_many_bars { return is_too_long(bars) }
  any index in 0..bars.size { is_to_blame(bars, index, mistake) }
}

// If no sign is at fault, the band plays every written bar, and no other.
pub proof fn band_plays_every_bar(bars: [Bar]) {
  require is_playable(bars)

  claim plays_just(band_order(bars), 0, bars.size)

  order_stays_on_page(bars, bars.size)
  prove every index in 0..bars.size { band_order(bars).has(index) } by {
    bar_is_played(bars, index)
  }
}

// Neither the chords nor where the bars are on the page affect whether it's playable.
pub proof fn signs_decide_faults(one: [Bar], other: [Bar]) {
  require have_same_signs(one, other)

  claim is_playable(one) == is_playable(other)

  signs_decide_order(one, other)
  prove every index in 0..one.size { is_sound(one, index) == is_sound(other, index) } by {
    same_faults(one, other, index)
  }
}

// A bar of an ending is played on the first pass that its mark names, and any other on pass 1.
proof fn bar_is_played(bars: [Bar], index: Int) {
  require is_playable(bars) and 0 <= index < bars.size
  claim band_order(bars).has(index)

  ending_is_marked(bars, index)
  if ending_over(bars, index) is some(marked) and bars[marked].ending is some(mark) {
    prove is_sound(bars, marked) and names(bars[marked], mark.passes[0].first)
    order_has_bar(bars, index, mark.passes[0].first, bars.size)
  } else {
    order_has_bar(bars, index, 1, bars.size)
  }
}

proof fn same_unreachable(one: [Bar], other: [Bar], index: Int) {
  require have_same_signs(one, other) and 0 <= index < one.size
  claim is_unreachable(one, index) == is_unreachable(other, index)

  prove every i in 0..one.size { top_over(one, i) == top_over(other, i) }

  if top_over(one, index) is some(top) { same_last_pass(one, other, top, 1) }
}

proof fn same_faults(one: [Bar], other: [Bar], index: Int) {
  require have_same_signs(one, other) and 0 <= index < one.size
  claim is_sound(one, index) == is_sound(other, index)

  prove every i in 0..one.size {
    top_over(one, i) == top_over(other, i)
      and ending_over(one, i) == ending_over(other, i)
      and is_unreachable(one, i) == is_unreachable(other, i)
  } by {
    same_unreachable(one, other, i)
  }

  if top_over(one, index) is some(top) {
    prove every pass: Int { goes_back(one, top, pass) == goes_back(other, top, pass) } by {
      same_pass(one, other, top, pass)
    }
  }
}
