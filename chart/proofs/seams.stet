// Why a seam is none just inside a repeat, and elsewhere divides the played bars as it does the
// page.

part of repeats

// A later mistake could seem to put a place inside a repeat.
spec fn is_seam(bars: [Bar], index: Int, count: Int?) -> Bool {
  (if is_playable(bars) { (count is none) == is_inside_repeat(bars, index) })
    and if count is some(known) { splits_at(band_order(bars), index, known) }
}

spec fn are_first_seams(seams: [Seam], bars: [Bar]) -> Bool {
  every index, seam in seams {
    if seam is some(count) { is_seam(bars, index, count) } else { is_seam(bars, index, none) }
  }
}

// It's a sound repeat, or one bar that's in none.
spec fn is_block(bars: [Bar], span: Span) -> Bool {
  span.start < span.end <= bars.size
    and is_outside(bars, span.start)
    and is_outside(bars, span.end)
    and (span.size() == 1
      or (is_repeat(bars, span.start, span.end) and are_sound(bars, span.start, span.end)))
}

spec fn has_sign(bars: [Bar], start: Int, end: Int) -> Bool {
  any index, bar in bars {
    start <= index < end and (bar.closes is not none or bar.ending is not none)
  }
}

// Places that no repeat runs on to

proof fn outside_is_not_inside(bars: [Bar], index: Int) {
  require is_playable(bars) and 0 <= index and is_outside(bars, index)
  decreases bars.size - index
  claim not is_inside_repeat(bars, index)

  if index < bars.size and bars[index].opens is none { outside_is_not_inside(bars, index + 1) }
}

proof fn passes_stay_in_repeat(bars: [Bar], top: Int, count: Int) {
  claim every index in passes_order(bars, top, count) { is_in_repeat(bars, top, index) }

  if count > 0 { passes_stay_in_repeat(bars, top, count - 1) }
}

proof fn order_stays_before(bars: [Bar], end: Int, outside: Int) {
  require end <= outside and is_outside(bars, outside)
  claim every index in band_order_before(bars, end) { index < outside }

  if end > 0 {
    order_stays_before(bars, end - 1, outside)
    passes_stay_in_repeat(bars, end - 1, last_pass_from(bars, end - 1, 1))
    repeat_has_ended(bars, end - 1, outside)
  }
}

proof fn split_lasts(bars: [Bar], index: Int, count: Int, end: Int, later: Int) {
  require 0 <= index <= end <= later and splits_at(band_order_before(bars, end), index, count)
  decreases later - end
  claim splits_at(band_order_before(bars, later), index, count)

  if end < later {
    split_lasts(bars, index, count, end, later - 1)
    passes_stay_in_repeat(bars, later - 1, last_pass_from(bars, later - 1, 1))
  }
}

proof fn outside_is_seam(bars: [Bar], index: Int) {
  require 0 <= index <= bars.size and is_outside(bars, index)
  claim is_seam(bars, index, band_order_before(bars, index).size)

  if is_playable(bars) { outside_is_not_inside(bars, index) }
  order_stays_before(bars, index, index)
  split_lasts(bars, index, band_order_before(bars, index).size, index, bars.size)
}

// The bars after a repeat's last sign, which its way out takes in

proof fn sign_is_ahead(bars: [Bar], top: Int, end: Int, index: Int) {
  require is_repeat(bars, top, end) and top < index <= end and not is_inside_repeat(bars, end)
  decreases end - index
  claim is_inside_repeat(bars, index) == has_sign(bars, index, end)

  if index < end { sign_is_ahead(bars, top, end, index + 1) }
}

// Once a repeat has had a :|, it only goes on in its endings.
proof fn close_is_in_ending(bars: [Bar], top: Int, end: Int, close: Int, index: Int) {
  require is_repeat(bars, top, end)
    and top <= close < index < end
    and bars[close].closes is not none
  claim ending_over(bars, close) is not none
  claim ending_over(bars, index) is some(marked) and marked > close

  if close < index - 1 { close_is_in_ending(bars, top, end, close, index - 1) }
}

proof fn band_went_back(bars: [Bar], top: Int, from: Int, pass: Int) {
  require from <= pass < last_pass_from(bars, top, from)
  decreases pass - from
  claim goes_back(bars, top, pass)

  if from < pass { band_went_back(bars, top, from + 1, pass) }
}

proof fn way_out_is_last(bars: [Bar], top: Int, end: Int, index: Int, pass: Int) {
  require is_repeat(bars, top, end) and are_sound(bars, top, end)
  require top < index < end and not has_sign(bars, index, end) and pass >= 1
  claim is_played(bars, top, pass, index) == (pass == last_pass_from(bars, top, 1))

  last = last_pass_from(bars, top, 1)
  prove every close in top..end {
    if bars[close].closes is not none {
      ending_over(bars, close) is some(other)
        and ending_over(bars, index) is some(own)
        and other < own
    }
  } by {
    close_is_in_ending(bars, top, end, close, index)
  }

  ending_is_marked(bars, index)
  if ending_over(bars, index) is some(marked) and bars[marked].ending is some(mark) {
    prove every named: Int {
      if names(bars[marked], named) { named == last }
    } by {
      // The band went back after any earlier pass, so an ending with a :| names that one too.
      if named < last { band_went_back(bars, top, 1, named) }
    }

    prove names(bars[marked], mark.passes[0].first)
  }
}

proof fn pass_ends_in_tail(bars: [Bar], top: Int, pass: Int, start: Int, end: Int, size: Int) {
  require 0 <= start <= end and start <= size
  require every index in start..size { is_played(bars, top, pass, index) == (index < end) }
  decreases size - start
  claim range_list(0, size).filter(index => is_played(bars, top, pass, index))
    == range_list(0, start).filter(index => is_played(bars, top, pass, index))
      + range_list(start, min(end, size))

  if size > start { pass_ends_in_tail(bars, top, pass, start, end, size - 1) }
}

proof fn passes_stay_before(bars: [Bar], top: Int, count: Int, start: Int) {
  require every pass in 1..count + 1 {
    every index in start..bars.size { not is_played(bars, top, pass, index) }
  }

  claim every index in passes_order(bars, top, count) { index < start }

  if count > 0 { passes_stay_before(bars, top, count - 1, start) }
}

proof fn tail_is_played_last(bars: [Bar], top: Int, end: Int, start: Int) {
  require is_repeat(bars, top, end) and are_sound(bars, top, end) and is_outside(bars, top)
  require top < start < end and not has_sign(bars, start, end)

  spec order = band_order_before(bars, end)
  claim splits_at(order, start, order.size - (end - start))

  last = last_pass_from(bars, top, 1)
  prove every pass in 1..last + 1 {
    every index in start..bars.size {
      is_played(bars, top, pass, index) == (pass == last and index < end)
    }
  } by {
    if index < end { way_out_is_last(bars, top, end, index, pass) }
  }

  repeat_is_played_at_top(bars, top, end)
  order_stays_before(bars, top, top)
  passes_stay_before(bars, top, last - 1, start)
  pass_ends_in_tail(bars, top, last, start, end, bars.size)
  head = band_order_before(bars, top)
    + passes_order(bars, top, last - 1)
    + range_list(0, start).filter(index => is_played(bars, top, last, index))

  // The last pass ends with the tail, and nothing before that is in it.
  prove order == head + range_list(start, end)
  prove every index in head { index < start }
}

proof fn block_has_seam(bars: [Bar], span: Span, index: Int) {
  require is_block(bars, span) and span.start < index <= span.end

  spec count = band_order_before(bars, span.end).size - (span.end - index)
  claim if has_sign(bars, index, span.end) {
    is_seam(bars, index, none)
  } else {
    is_seam(bars, index, count)
  }

  outside_is_seam(bars, span.end)
  if index < span.end {
    if is_playable(bars) { sign_is_ahead(bars, span.start, span.end, index) }
    if not has_sign(bars, index, span.end) {
      tail_is_played_last(bars, span.start, span.end, index)
      split_lasts(bars, index, count, span.end, bars.size)
    }
  }
}
