// Why a heading that was accepted isn't taken for an ending once it's written out.

part of reader

// A repeat is `open` from its first bar to its first :|. It's `under_ending` once that part has had
// a heading that looks like an ending, and the chart is `refused` if a :| comes then.
type Stage = closed | open | under_ending | refused

spec fn is_under_ending(stage: Stage, has_ending_below: Bool) -> Bool {
  stage is :under_ending or (stage is :open and has_ending_below)
}

// A :| would be refused here.
spec fn Reader.has_false_ending(self) -> Bool {
  @bar.opens is none and is_under_ending(stage_after(@sheet.bars), has_ending_heading(@bar.above))
}

// For claims, which take it to be none if the call runs out of memory.
fn known_as_ending(name: Str) -> Bool? { looks_like_ending(name) }

spec fn has_ending_heading(lines: [Line]) -> Bool {
  opaque
  any line in lines {
    line is :heading(heading) and known_as_ending(heading.name) == true
  }
}

// The stage while a bar is being read.
spec fn stage_in(bar: Bar, before: Stage) -> Stage {
  if before is :refused { return :refused }
  if bar.opens is not none { return :closed }
  if before is :open and has_ending_heading(bar.above) { :under_ending } else { before }
}

spec fn stage_after(bars: [Bar]) -> Stage {
  opaque
  last = bars.last() else return :closed
  stage = stage_in(last, stage_after(bars[..bars.size - 1]))
  if stage is :refused { return :refused }
  if last.closes is not none {
    return if stage is :under_ending { :refused } else { :closed }
  }

  if last.opens is not none { :open } else { stage }
}

proof fn same_stage(one: [Bar], other: [Bar]) {
  require one.size == other.size and every i, bar in one {
    (bar.opens is none) == (other[i].opens is none)
      and (bar.closes is none) == (other[i].closes is none)
      and shown(bar.above) == shown(other[i].above)
  }

  claim stage_after(one) == stage_after(other)

  if not one.is_empty() {
    last = one.size - 1
    same_stage(one[..last], other[..last])
    same_ending_heading(one[last].above, other[last].above)
  }
}

proof fn same_ending_heading(one: [Line], other: [Line]) {
  require shown(one) == shown(other)
  claim has_ending_heading(one) == has_ending_heading(other)
}

proof fn refusal_lasts(bars: [Bar], end: Int) {
  require 0 <= end <= bars.size and stage_after(bars) is not :refused
  claim stage_after(bars[..end]) is not :refused

  if end < bars.size { refusal_lasts(bars[..bars.size - 1], end) }
}

proof fn close_is_accepted(reader: Reader, page: Sheet) {
  spec index = reader.sheet.bars.size

  require reader.follows(page)
    and page.bars.get(index) is some(own)
    and shown(reader.bar.above) == shown(own.above)
    and (reader.bar.opens is none) == (own.opens is none)

  claim page.bars[index].closes is none or not reader.has_false_ending()

  same_stage(reader.sheet.bars, page.bars[..index])
  refusal_lasts(page.bars, index + 1)
}
