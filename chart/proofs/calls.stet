// Why the arrangement that calls.stet makes is what song.stet says that a band plays.

part of calls

// For claims, which take it to be none if the call runs out of memory.
pub fn known_name(name: Str) -> Text? { plain_name(name) }

spec fn are_sections(sections: [Size], bars: [Bar], outline: [Entry]) -> Bool {
  every nth, section in sections { section_for(bars, outline, nth) == section }
}

spec fn are_in_endings(in_ending: [Bool], bars: [Bar]) -> Bool {
  every index, is_under in in_ending { is_under == (ending_over(bars, index) is not none) }
}

// Seams divide the played bars

proof fn splits_enclose(order: [Int], start: Int, from: Int, end: Int, to: Int) {
  require start <= end
    and from <= to
    and splits_at(order, start, from)
    and splits_at(order, end, to)
  claim order.filter(index => start <= index < end) == order[from..to]
}

proof fn filters_part(above: [Int], below: [Int], end: Int) {
  require (every index in above { index < end }) and every index in below { index >= end }
  claim (above + below).filter(index => index < end) == above
  claim (above + below).filter(index => index >= end) == below
}

// A section's passage

spec fn is_passage(found: Passage?, bars: [Bar], start: Int, end: Int) -> Bool {
  passage = found else return splits_ending(bars, start, end)
  not splits_ending(bars, start, end)
    and passage.to <= band_order(bars).size
    and passage.order(band_order(bars)) == section_order(bars, start, end)
}

// The passage's whole repeats are between the span's first and last seams before `end`.
spec fn is_cut(passage: Passage, span: Span, seams: [Seam], end: Int) -> Bool {
  (first, last) = (passage.lead.end, passage.trail.start)
  passage.lead.start == span.start
    and passage.trail.end == span.end
    and first <= last < end <= seams.size
    and seams[first] == passage.from
    and seams[last] == passage.to
    and every index in span.start..end { first <= index <= last or seams[index] is none }
}

proof fn whole_start_is(bars: [Bar], start: Int, end: Int, first: Int) {
  require start <= first <= end and (first == end or not is_inside_repeat(bars, first))
  require every index in start..first { is_inside_repeat(bars, index) }
  decreases first - start
  claim whole_start(bars, start, end) == first

  if start < first { whole_start_is(bars, start + 1, end, first) }
}

proof fn whole_end_is(bars: [Bar], start: Int, end: Int, last: Int) {
  require start <= last <= end and not is_inside_repeat(bars, last)
  require every index in last + 1..end + 1 { is_inside_repeat(bars, index) }
  decreases end - last
  claim whole_end(bars, start, end) == last

  if last < end { whole_end_is(bars, start, end - 1, last) }
}

proof fn cut_is_passage(passage: Passage, span: Span, seams: [Seam], bars: [Bar]) {
  require span.end <= bars.size and are_seams(seams, bars)
  require is_cut(passage, span, seams, span.end + 1)
    or (passage == Passage { lead: span }
      and every i in span.start..span.end + 1 { seams[i] is none })

  claim passage.to <= band_order(bars).size
  claim passage.order(band_order(bars)) == section_order(bars, span.start, span.end)
  claim splits_ending(bars, span.start, span.end) == any index in span.start..span.end {
    (passage.lead.has(index) or passage.trail.has(index)) and ending_over(bars, index) is not none
  }

  (first, last) = (passage.lead.end, passage.trail.start)
  whole_start_is(bars, span.start, span.end, first)
  if is_cut(passage, span, seams, span.end + 1) {
    whole_end_is(bars, first, span.end, last)
    splits_enclose(band_order(bars), first, passage.from, last, passage.to)
  }
}

// Obeying the headings in turn

// It plays what the first `count` headings ask for, and has put nothing in below the next.
spec fn has_obeyed(arrangement: Arrangement, bars: [Bar], outline: [Entry], count: Int) -> Bool {
  next = start_of(bars, outline, count)
  arrangement.form.order() == band_order(bars)
    and arrangement.order() == order_with(bars, outline, count)
    and (every index in arrangement.head() { index < next })
    and every nth, index in band_order(bars) {
      if nth < arrangement.rest { index < next }
    }
}

proof fn section_is_played_before(
  bars: [Bar],
  outline: [Entry],
  section: Int,
  nth: Int,
  place: Int,
) {
  require is_outline(outline, bars.size) and 0 <= section <= nth < outline.size
  require plays_just(band_order(bars), 0, bars.size)
  require splits_at(band_order(bars), end_of(bars, outline, nth), place)

  spec once = section_order(bars, start_of(bars, outline, section), end_of(bars, outline, section))
  claim are_played_before(once, band_order(bars), place)

  prove every index in 0..end_of(bars, outline, nth) {
    first_place(band_order(bars), index) < place
  }
}

proof fn heading_is_obeyed(
  before: Arrangement,
  after: Arrangement,
  bars: [Bar],
  outline: [Entry],
  nth: Int,
) {
  spec plain = band_order(bars)
  spec end = end_of(bars, outline, nth)

  require is_outline(outline, bars.size) and 0 <= nth < outline.size
  require has_obeyed(before, bars, outline, nth) and is_direction(bars, outline, nth)
  require after.form.order() == plain
    and before.rest <= after.rest
    and splits_at(plain, end, after.rest)
  require after.head()
    == before.head() + plain[before.rest..after.rest] + added_order(bars, outline, nth)

  claim has_obeyed(after, bars, outline, nth + 1)

  (above, below) = (before.head() + plain[before.rest..after.rest], plain[after.rest..])
  filters_part(above, below, end)

  // So nothing has been put in from below the next heading.
  added_bars_are_above(bars, outline, nth)
}
