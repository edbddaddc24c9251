// Two pages with the same signs agree on each of the band's rules in turn.

part of band

proof fn same_place(one: [Bar], other: [Bar], index: Int) {
  require have_same_signs(one, other)
  claim ending_over(one, index) == ending_over(other, index)
    and top_over(one, index) == top_over(other, index)

  if index > 0 { same_place(one, other, index - 1) }
}

proof fn same_pass(one: [Bar], other: [Bar], top: Int, pass: Int) {
  require have_same_signs(one, other)
  claim pass_order(one, top, pass) == pass_order(other, top, pass)
  claim goes_back(one, top, pass) == goes_back(other, top, pass)

  prove every index in 0..one.size {
    ending_over(one, index) == ending_over(other, index)
      and top_over(one, index) == top_over(other, index)
  } by {
    same_place(one, other, index)
  }

  prove every index in 0..one.size {
    is_played(one, top, pass, index) == is_played(other, top, pass, index)
  }

  prove has_one_ending(one, top) == has_one_ending(other, top)
  prove has_ending_for(one, top, pass + 1) == has_ending_for(other, top, pass + 1)
}

proof fn same_last_pass(one: [Bar], other: [Bar], top: Int, pass: Int) {
  require have_same_signs(one, other)
  decreases Int.max_value() + 1 - pass
  claim last_pass_from(one, top, pass) == last_pass_from(other, top, pass)

  same_pass(one, other, top, pass)
  if goes_back(one, top, pass) { same_last_pass(one, other, top, pass + 1) }
}

proof fn same_passes(one: [Bar], other: [Bar], top: Int, count: Int) {
  require have_same_signs(one, other)
  claim passes_order(one, top, count) == passes_order(other, top, count)

  if count > 0 {
    same_passes(one, other, top, count - 1)
    same_pass(one, other, top, count)
  }
}

proof fn same_order_before(one: [Bar], other: [Bar], end: Int) {
  require have_same_signs(one, other)
  claim band_order_before(one, end) == band_order_before(other, end)

  if end > 0 {
    same_order_before(one, other, end - 1)
    same_place(one, other, end - 1)
    same_last_pass(one, other, end - 1, 1)
    same_passes(one, other, end - 1, last_pass_from(one, end - 1, 1))
  }
}
