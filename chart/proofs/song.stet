// The steps of song.stet's lemmas.

part of song

pub proof fn added_bars_are_above(bars: [Bar], outline: [Entry], nth: Int) {
  require is_outline(outline, bars.size) and 0 <= nth < outline.size
  claim every index in added_order(bars, outline, nth) { 0 <= index < end_of(bars, outline, nth) }
}

proof fn insertion_keeps_bars(order: [Int], added: [Int], end: Int, size: Int) {
  require plays_just(order, 0, size) and order.first() == 0
  require end <= size and every index in added { 0 <= index < end }

  spec after = order.filter(index => index < end) + added + order.filter(index => index >= end)
  claim plays_just(after, 0, size) and after.first() == 0
}

pub proof fn heading_adds_bars(bars: [Bar], outline: [Entry], nth: Int) {
  require nth >= 0 and is_direction(bars, outline, nth)
  claim order_with(bars, outline, nth + 1).size
    == order_with(bars, outline, nth).size + added_order(bars, outline, nth).size
}

pub proof fn song_only_grows(bars: [Bar], outline: [Entry], count: Int, later: Int) {
  require 0 <= count <= later
  decreases later - count
  claim order_with(bars, outline, count).size <= order_with(bars, outline, later).size

  if count < later { song_only_grows(bars, outline, count, later - 1) }
}

// A page with no enclosed heading has no enclosed call

proof fn no_entry_in_is_enclosed(lines: [Line], start: Size) {
  require not has_enclosed_heading(lines)
  claim every entry in entries_in(lines, start) { not entry.heading.is_enclosed }

  if not lines.is_empty() { no_entry_in_is_enclosed(lines[..lines.size - 1], start) }
}

proof fn no_entry_before_is_enclosed(sheet: Sheet, count: Int) {
  require encloses_no_heading(sheet)
  claim every entry in entries_before(sheet, count) { not entry.heading.is_enclosed }

  if 0 < count <= sheet.bars.size {
    no_entry_before_is_enclosed(sheet, count - 1)
    no_entry_in_is_enclosed(sheet.bars[count - 1].above, count - 1)
  }
}

pub proof fn no_call_is_enclosed(sheet: Sheet) {
  claim if encloses_no_heading(sheet) { not has_enclosed_call(sheet) }

  if encloses_no_heading(sheet) { no_entry_before_is_enclosed(sheet, sheet.bars.size) }
}

// Pages with the same signs and headings agree on each rule in turn

pub spec fn are_same_headings(one: [Entry], other: [Entry]) -> Bool {
  one.size == other.size and every nth, entry in one {
    entry.start == other[nth].start
      and entry.heading.name == other[nth].heading.name
      and entry.heading.times == other[nth].heading.times
  }
}

proof fn entries_are_shown(lines: [Line], start: Size) {
  claim are_same_headings(entries_in(lines, start), entries_in(shown(lines), start))

  if lines.last() is some(last) {
    before = lines[..lines.size - 1]
    entries_are_shown(before, start)
  }
}

pub proof fn same_entries_in(one: [Line], other: [Line], start: Size) {
  require shown(one) == shown(other)
  claim are_same_headings(entries_in(one, start), entries_in(other, start))

  // Each has the headings of the lines that they both show.
  entries_are_shown(one, start)
  entries_are_shown(other, start)
}

proof fn same_entries_before(one: Sheet, other: Sheet, count: Int) {
  require are_same_song(one, other)
  claim are_same_headings(entries_before(one, count), entries_before(other, count))

  if 0 < count <= one.bars.size {
    same_entries_before(one, other, count - 1)
    same_entries_in(one.bars[count - 1].above, other.bars[count - 1].above, count - 1)
  }
}

proof fn same_whole(one: [Bar], other: [Bar], start: Int, end: Int) {
  require have_same_signs(one, other)
  decreases end - start
  claim whole_start(one, start, end) == whole_start(other, start, end)
  claim whole_end(one, start, end) == whole_end(other, start, end)

  if start < end {
    same_whole(one, other, start + 1, end)
    same_whole(one, other, start, end - 1)
  }
}

proof fn same_section(one: [Bar], other: [Bar], start: Int, end: Int) {
  require have_same_signs(one, other)
  claim section_order(one, start, end) == section_order(other, start, end)
  claim splits_ending(one, start, end) == splits_ending(other, start, end)

  signs_decide_order(one, other)
  same_whole(one, other, start, end)
  same_whole(one, other, whole_start(one, start, end), end)
}

proof fn same_last_section(
  bars: [Bar],
  outline: [Entry],
  own_bars: [Bar],
  own: [Entry],
  name: [u8],
  count: Int,
) {
  require bars.size == own_bars.size and are_same_headings(outline, own)
  claim last_section(bars, outline, name, count) == last_section(own_bars, own, name, count)

  if count > 0 {
    same_last_section(bars, outline, own_bars, own, name, count - 1)
  }
}

proof fn same_heading(bars: [Bar], outline: [Entry], own_bars: [Bar], own: [Entry], nth: Int) {
  require have_same_signs(bars, own_bars)
    and are_same_headings(outline, own)
    and 0 <= nth < outline.size
  claim end_of(bars, outline, nth) == end_of(own_bars, own, nth)
  claim is_direction(bars, outline, nth) == is_direction(own_bars, own, nth)
  claim added_order(bars, outline, nth) == added_order(own_bars, own, nth)
  claim fault_of(bars, outline, nth) == fault_of(own_bars, own, nth)

  if known_name(outline[nth].heading.name) is some(name) {
    same_last_section(bars, outline, own_bars, own, name, nth + 1)
  }

  if section_for(bars, outline, nth) is some(section) {
    same_section(bars, own_bars, start_of(bars, outline, section), end_of(bars, outline, section))
  }
}

proof fn same_order_with(bars: [Bar], outline: [Entry], own_bars: [Bar], own: [Entry], count: Int) {
  require have_same_signs(bars, own_bars)
    and are_same_headings(outline, own)
    and count <= outline.size
  claim order_with(bars, outline, count) == order_with(own_bars, own, count)

  if count > 0 {
    same_order_with(bars, outline, own_bars, own, count - 1)
    same_heading(bars, outline, own_bars, own, count - 1)
  } else {
    signs_decide_order(bars, own_bars)
  }
}
