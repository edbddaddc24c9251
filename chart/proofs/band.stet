// The steps of band.stet's lemmas.

part of band

// The first bar is played first

proof fn order_starts_at_top(bars: [Bar], end: Int) {
  require bars.first() is some(bar) and bar.ending is none and end > 0
  claim band_order_before(bars, end).first() == 0

  if end > 1 {
    order_starts_at_top(bars, end - 1)
  } else if bars[0].opens is not none {
    passes_start_at_top(bars, last_pass_from(bars, 0, 1))
  }
}

proof fn passes_start_at_top(bars: [Bar], count: Int) {
  require bars.first() is some(bar) and bar.ending is none and bar.opens is not none and count > 0
  claim passes_order(bars, 0, count).first() == 0

  if count > 1 { passes_start_at_top(bars, count - 1) }
  prove range_list(0, bars.size) == [0] + range_list(1, bars.size)
  prove is_played(bars, 0, 1, 0)
}

// Which bars are played

pub proof fn ending_is_marked(bars: [Bar], index: Int) {
  claim if ending_over(bars, index) is some(marked) {
    bars[marked].ending is not none and top_over(bars, marked) == top_over(bars, index)
  }
}

proof fn passes_stay_on_page(bars: [Bar], top: Int, count: Int) {
  claim every index in passes_order(bars, top, count) { 0 <= index < bars.size }

  if count > 0 { passes_stay_on_page(bars, top, count - 1) }
}

pub proof fn order_stays_on_page(bars: [Bar], end: Int) {
  require end <= bars.size
  claim every index in band_order_before(bars, end) { 0 <= index < bars.size }

  if end > 0 {
    order_stays_on_page(bars, end - 1)
    passes_stay_on_page(bars, end - 1, last_pass_from(bars, end - 1, 1))
  }
}

proof fn passes_have_bar(bars: [Bar], top: Int, index: Int, pass: Int, count: Int) {
  require is_played(bars, top, pass, index) and 1 <= pass <= count
  claim passes_order(bars, top, count).has(index)

  if pass < count { passes_have_bar(bars, top, index, pass, count - 1) }
  prove range_list(0, bars.size)[index] == index
}

proof fn top_is_in_its_repeat(bars: [Bar], index: Int) {
  claim if top_over(bars, index) is some(top) { is_in_repeat(bars, top, top) }
}

pub proof fn order_has_bar(bars: [Bar], index: Int, pass: Int, end: Int) {
  require 0 <= index and (top_over(bars, index) else index) < end
  require if top_over(bars, index) is some(top) {
    is_played(bars, top, pass, index) and 1 <= pass <= last_pass_from(bars, top, 1)
  }

  claim band_order_before(bars, end).has(index)

  if (top_over(bars, index) else index) < end - 1 {
    order_has_bar(bars, index, pass, end - 1)
  } else if top_over(bars, index) is some(top) {
    top_is_in_its_repeat(bars, index)
    passes_have_bar(bars, top, index, pass, last_pass_from(bars, top, 1))
  }
}

// Pages with the same signs agree on each of the band's rules in turn

pub proof fn same_place(one: [Bar], other: [Bar], index: Int) {
  require have_same_signs(one, other)
  claim ending_over(one, index) == ending_over(other, index)
    and top_over(one, index) == top_over(other, index)

  if index > 0 { same_place(one, other, index - 1) }
}

pub proof fn same_pass(one: [Bar], other: [Bar], top: Int, pass: Int) {
  require have_same_signs(one, other)
  claim pass_order(one, top, pass) == pass_order(other, top, pass)
  claim goes_back(one, top, pass) == goes_back(other, top, pass)

  prove every index in 0..one.size {
    ending_over(one, index) == ending_over(other, index)
      and top_over(one, index) == top_over(other, index)
  }

  prove every index in 0..one.size {
    is_played(one, top, pass, index) == is_played(other, top, pass, index)
  }
}

pub proof fn same_last_pass(one: [Bar], other: [Bar], top: Int, pass: Int) {
  require have_same_signs(one, other)
  decreases Int.max_value() + 1 - pass
  claim last_pass_from(one, top, pass) == last_pass_from(other, top, pass)

  same_pass(one, other, top, pass)
  if goes_back(one, top, pass) { same_last_pass(one, other, top, pass + 1) }
}

proof fn same_passes(one: [Bar], other: [Bar], top: Int, count: Int) {
  require have_same_signs(one, other)
  claim passes_order(one, top, count) == passes_order(other, top, count)

  if count > 0 {
    same_passes(one, other, top, count - 1)
    same_pass(one, other, top, count)
  }
}

proof fn same_order_before(one: [Bar], other: [Bar], end: Int) {
  require have_same_signs(one, other)
  claim band_order_before(one, end) == band_order_before(other, end)

  if end > 0 {
    same_order_before(one, other, end - 1)
    same_place(one, other, end - 1)
    same_last_pass(one, other, end - 1, 1)
    same_passes(one, other, end - 1, last_pass_from(one, end - 1, 1))
  }
}
