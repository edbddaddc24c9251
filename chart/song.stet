// How a band plays a page that has calls and counts, and what can be wrong with them. Only claims
// use these. They go by what band.stet says of the signs, and know nothing of seams and passages.

part proofs/song

import ./band {
  band_order, ending_over, have_same_signs, is_inside_repeat, plays_just, signs_decide_order,
}
import ./calls { known_name }
import ./playable { is_playable, signs_decide_faults }
import ./form { repeated }
import ./layout { shown }
import ./mistakes { Mistake, Problem }
import ./sheet {
  Bar, Entry, Line, Sheet, encloses_no_heading, entries_before, entries_in, has_enclosed_heading,
  is_outline, outline_of,
}

// Sections and calls. `nth` is a heading's place in the outline.

pub spec fn start_of(bars: [Bar], outline: [Entry], nth: Int) -> Int {
  if outline.get(nth) is some(entry) { entry.start } else { bars.size }
}

pub spec fn end_of(bars: [Bar], outline: [Entry], nth: Int) -> Int {
  start_of(bars, outline, nth + 1)
}

pub spec fn is_call(bars: [Bar], outline: [Entry], nth: Int) -> Bool {
  start_of(bars, outline, nth) == end_of(bars, outline, nth)
}

// The last section of that name, among the first `count` headings.
pub spec fn last_section(bars: [Bar], outline: [Entry], name: [u8], count: Int) -> Int? {
  claim if result is some(nth) { 0 <= nth < count and not is_call(bars, outline, nth) }

  entry = outline.get(count - 1) else return none
  if not is_call(bars, outline, count - 1) and known_name(entry.heading.name) == name {
    return count - 1
  }

  last_section(bars, outline, name, count - 1)
}

// The section that a heading plays, which is its own unless it's a call.
pub spec fn section_for(bars: [Bar], outline: [Entry], nth: Int) -> Int? {
  entry = outline.get(nth) else return none
  name = known_name(entry.heading.name) else return none
  last_section(bars, outline, name, nth + 1)
}

// Playing a section by itself. Its bars are those from `start` up to `end`.

// Where a repeat that began before the section stops, or else `start`.
pub spec fn whole_start(bars: [Bar], start: Int, end: Int) -> Int {
  decreases end - start
  claim start <= result <= max(start, end)

  if start < end and is_inside_repeat(bars, start) {
    whole_start(bars, start + 1, end)
  } else {
    start
  }
}

// Where a repeat that runs on past the section begins, or else `end`.
pub spec fn whole_end(bars: [Bar], start: Int, end: Int) -> Int {
  decreases end - start
  claim min(start, end) <= result <= end

  if start < end and is_inside_repeat(bars, end) { whole_end(bars, start, end - 1) } else { end }
}

// Part of a repeat is played once, and the bars between such parts as the signs say.
pub spec fn section_order(bars: [Bar], start: Int, end: Int) -> [Int] {
  from = whole_start(bars, start, end)
  to = whole_end(bars, from, end)
  range_list(start, from)
    + band_order(bars).filter(index => from <= index < to)
    + range_list(to, end)
}

// It has a bar of an ending, but only part of that ending's repeat.
pub spec fn splits_ending(bars: [Bar], start: Int, end: Int) -> Bool {
  from = whole_start(bars, start, end)
  to = whole_end(bars, from, end)
  any index in start..end {
    not (from <= index < to) and ending_over(bars, index) is not none
  }
}

// Playing the page

// The heading is a call or has a count, so the signs alone don't say what it plays.
pub spec fn is_direction(bars: [Bar], outline: [Entry], nth: Int) -> Bool {
  is_call(bars, outline, nth) or outline.get(nth)?.heading.times is not none
}

// What a heading plays besides its own bars, which are played once where they stand.
pub spec fn added_order(bars: [Bar], outline: [Entry], nth: Int) -> [Int] {
  section = section_for(bars, outline, nth) else return []
  times: Int = outline.get(nth)?.heading.times else 1
  once = section_order(bars, start_of(bars, outline, section), end_of(bars, outline, section))
  repeated(once, if is_call(bars, outline, nth) { times } else { times - 1 })
}

// The band's order, once it obeys the first `count` headings. What each adds comes after all the
// bars above the next heading, and before all those below it.
pub spec fn order_with(bars: [Bar], outline: [Entry], count: Int) -> [Int] {
  if count <= 0 { return band_order(bars) }
  nth = count - 1
  before = order_with(bars, outline, nth)
  if not is_direction(bars, outline, nth) { return before }
  end = end_of(bars, outline, nth)
  before.filter(index => index < end)
    + added_order(bars, outline, nth)
    + before.filter(index => index >= end)
}

pub spec fn song_order(sheet: Sheet) -> [Int] {
  order_with(sheet.bars, outline_of(sheet), outline_of(sheet).size)
}

// What can be wrong

pub spec fn fault_of(bars: [Bar], outline: [Entry], nth: Int) -> Problem? {
  section = section_for(bars, outline, nth) else return :empty_section
  if not is_direction(bars, outline, nth) { return none }
  if is_inside_repeat(bars, start_of(bars, outline, nth))
      or is_inside_repeat(bars, end_of(bars, outline, nth)) {
    return if is_call(bars, outline, nth) { :call_in_repeat } else { :count_splits_repeat }
  }

  (start, end) = (start_of(bars, outline, section), end_of(bars, outline, section))
  if splits_ending(bars, start, end) { :called_ending } else { none }
}

// No sign or heading is at fault, and the played bars can be counted.
pub spec fn is_playable_song(sheet: Sheet) -> Bool {
  is_playable(sheet.bars)
    and song_order(sheet).size <= Int.max_value()
    and every nth in 0..outline_of(sheet).size {
      fault_of(sheet.bars, outline_of(sheet), nth) is none
    }
}

// A call that's typed between a repeat sign and that sign's bar is inside the repeat too. It's
// apart from the other faults since it depends on where a sign was typed, which a rewritten chart
// loses.
pub spec fn is_enclosed_call(bars: [Bar], outline: [Entry], nth: Int) -> Bool {
  is_call(bars, outline, nth) and outline.get(nth)?.heading.is_enclosed == true
}

pub spec fn has_enclosed_call(sheet: Sheet) -> Bool {
  any nth in 0..outline_of(sheet).size { is_enclosed_call(sheet.bars, outline_of(sheet), nth) }
}

pub spec fn has_problem(bars: [Bar], outline: [Entry], nth: Int, problem: Problem) -> Bool {
  if problem is :call_in_repeat and is_enclosed_call(bars, outline, nth) { return true }
  if problem is not :too_many_bars { return fault_of(bars, outline, nth) == problem }
  order_with(bars, outline, nth).size <= Int.max_value() < order_with(bars, outline, nth + 1).size
}

// A heading does have this mistake, and the position is that heading's.
pub spec fn has_heading_mistake(bars: [Bar], outline: [Entry], mistake: Mistake) -> Bool {
  any nth, entry in outline {
    entry.heading.at == mistake.at and has_problem(bars, outline, nth, mistake.problem)
  }
}

// What follows from those rules

// A call never strays outside its section, or leaves out one of its bars.
pub proof fn section_plays_its_bars(bars: [Bar], start: Int, end: Int) {
  require plays_just(band_order(bars), 0, bars.size) and 0 <= start <= end <= bars.size

  claim plays_just(section_order(bars, start, end), start, end)

  from = whole_start(bars, start, end)
  to = whole_end(bars, from, end)
  prove every index in start..end { section_order(bars, start, end).has(index) } by {
    if index < from {
      prove range_list(start, from)[index - start] == index
    } else if index >= to {
      prove range_list(to, end)[index - to] == index
    }
  }
}

// A chart with no calls or counts is played by its signs alone.
pub proof fn plain_song_follows_signs(bars: [Bar], outline: [Entry], count: Int) {
  require every nth in 0..count { not is_direction(bars, outline, nth) }

  claim order_with(bars, outline, count) == band_order(bars)
}

// Calls and counts lose no bar, and the band still starts at the first.
pub proof fn song_plays_every_bar(bars: [Bar], outline: [Entry], count: Int) {
  require plays_just(band_order(bars), 0, bars.size) and is_outline(outline, bars.size)
  require count <= outline.size and band_order(bars).first() == 0

  claim plays_just(order_with(bars, outline, count), 0, bars.size)
  claim order_with(bars, outline, count).first() == 0

  if count > 0 {
    song_plays_every_bar(bars, outline, count - 1)
    insertion_keeps_bars(
      order_with(bars, outline, count - 1),
      added_order(bars, outline, count - 1),
      end_of(bars, outline, count - 1),
      bars.size,
    )
  }
}

pub spec fn has_only_calls(sheet: Sheet) -> Bool {
  sheet.bars.is_empty() and not outline_of(sheet).is_empty()
}

pub proof fn only_calls_are_refused(sheet: Sheet) {
  claim if has_only_calls(sheet) { not is_playable_song(sheet) }

  // The first has no section above it.
  prove if has_only_calls(sheet) { fault_of(sheet.bars, outline_of(sheet), 0) == :empty_section }
}

// The pages have the same signs, and the same lines between their bars.
pub spec fn are_same_song(one: Sheet, other: Sheet) -> Bool {
  have_same_signs(one.bars, other.bars)
    and shown(one.below) == shown(other.below)
    and every i, bar in one.bars { shown(bar.above) == shown(other.bars[i].above) }
}

// Neither the chords nor where things are on the page affect what's played, or whether it can be.
pub proof fn signs_and_headings_decide_song(one: Sheet, other: Sheet) {
  require are_same_song(one, other)

  claim song_order(one) == song_order(other)
  claim is_playable_song(one) == is_playable_song(other)

  (bars, outline) = (one.bars, outline_of(one))
  same_entries_before(one, other, bars.size)
  same_entries_in(one.below, other.below, bars.size)
  same_order_with(bars, outline, other.bars, outline_of(other), outline.size)
  signs_decide_faults(bars, other.bars)
  prove every nth in 0..outline.size {
    fault_of(bars, outline, nth) == fault_of(other.bars, outline_of(other), nth)
  } by {
    same_heading(bars, outline, other.bars, outline_of(other), nth)
  }
}
