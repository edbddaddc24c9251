// The steps of band.stet's lemmas.

part of band

// The first bar is played first

proof fn order_starts_at_top(bars: [Bar], end: Int) {
  require bars.first() is some(bar) and bar.ending is none and end > 0
  claim band_order_before(bars, end).first() == 0

  if end > 1 {
    order_starts_at_top(bars, end - 1)
  } else if bars[0].opens is not none {
    passes_start_at_top(bars, last_pass_from(bars, 0, 1))
  }
}

proof fn passes_start_at_top(bars: [Bar], count: Int) {
  require bars.first() is some(bar) and bar.ending is none and bar.opens is not none and count > 0
  claim passes_order(bars, 0, count).first() == 0

  if count > 1 { passes_start_at_top(bars, count - 1) }
  prove range_list(0, bars.size) == [0] + range_list(1, bars.size)
  prove is_played(bars, 0, 1, 0)
}

// Pages with the same signs agree on each of the band's rules in turn

pub proof fn same_place(one: [Bar], other: [Bar], index: Int) {
  require have_same_signs(one, other)
  claim ending_over(one, index) == ending_over(other, index)
    and top_over(one, index) == top_over(other, index)

  if index > 0 { same_place(one, other, index - 1) }
}

pub proof fn same_pass(one: [Bar], other: [Bar], top: Int, pass: Int) {
  require have_same_signs(one, other)
  claim pass_order(one, top, pass) == pass_order(other, top, pass)
  claim goes_back(one, top, pass) == goes_back(other, top, pass)

  prove every index in 0..one.size {
    ending_over(one, index) == ending_over(other, index)
      and top_over(one, index) == top_over(other, index)
  }

  prove every index in 0..one.size {
    is_played(one, top, pass, index) == is_played(other, top, pass, index)
  }
}

pub proof fn same_last_pass(one: [Bar], other: [Bar], top: Int, pass: Int) {
  require have_same_signs(one, other)
  decreases Int.max_value() + 1 - pass
  claim last_pass_from(one, top, pass) == last_pass_from(other, top, pass)

  same_pass(one, other, top, pass)
  if goes_back(one, top, pass) { same_last_pass(one, other, top, pass + 1) }
}

proof fn same_passes(one: [Bar], other: [Bar], top: Int, count: Int) {
  require have_same_signs(one, other)
  claim passes_order(one, top, count) == passes_order(other, top, count)

  if count > 0 {
    same_passes(one, other, top, count - 1)
    same_pass(one, other, top, count)
  }
}

proof fn same_order_before(one: [Bar], other: [Bar], end: Int) {
  require have_same_signs(one, other)
  claim band_order_before(one, end) == band_order_before(other, end)

  if end > 0 {
    same_order_before(one, other, end - 1)
    same_place(one, other, end - 1)
    same_last_pass(one, other, end - 1, 1)
    same_passes(one, other, end - 1, last_pass_from(one, end - 1, 1))
  }
}
