// The steps of song.stet's lemmas.

part of song

pub proof fn added_bars_are_above(bars: [Bar], outline: [Entry], nth: Int) {
  require is_outline(outline, bars.size) and 0 <= nth < outline.size
  claim every index in added_order(bars, outline, nth) { 0 <= index < end_of(bars, outline, nth) }

  if section_for(bars, outline, nth) is some(section) {
    (start, end) = (start_of(bars, outline, section), end_of(bars, outline, section))
    prove 0 <= start <= end <= end_of(bars, outline, nth)
    prove every index in section_order(bars, start, end) { start <= index < end }
  }
}

proof fn insertion_keeps_bars(order: [Int], added: [Int], end: Int, size: Int) {
  require plays_just(order, 0, size) and order.first() == 0
  require end <= size and every index in added { 0 <= index < end }

  spec after = order.filter(index => index < end) + added + order.filter(index => index >= end)
  claim plays_just(after, 0, size) and after.first() == 0

  prove order == [0] + order[1..]
}

pub proof fn heading_adds_bars(bars: [Bar], outline: [Entry], nth: Int) {
  require nth >= 0 and is_direction(bars, outline, nth)
  claim order_with(bars, outline, nth + 1).size
    == order_with(bars, outline, nth).size + added_order(bars, outline, nth).size

  end = end_of(bars, outline, nth)
  permutation_partition(order_with(bars, outline, nth), index => index < end, index => index >= end)
}

pub proof fn song_only_grows(bars: [Bar], outline: [Entry], count: Int, later: Int) {
  require 0 <= count <= later
  decreases later - count
  claim order_with(bars, outline, count).size <= order_with(bars, outline, later).size

  if count < later {
    song_only_grows(bars, outline, count, later - 1)
    if is_direction(bars, outline, later - 1) { heading_adds_bars(bars, outline, later - 1) }
  }
}
