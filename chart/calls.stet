// Works out what a chart's calls and its headings' counts play, and reports each one that can't be
// played. A call is a heading with no bars.

part proofs/calls

import ./arrangement { Arrangement, Passage, are_played_before }
import ./band { band_order, ending_over, is_inside_repeat, plays_just, splits_at }
import ./playable { band_plays_every_bar, has_mistake }
import ./form { Span, first_place, repeated }
import ./mistakes { Mistake, Position }
import ./repeats { Seam, are_seams, find_form }
import ./sheet { Bar, Entry, Heading, Sheet, is_outline, outline_of }
import ./song {
  added_bars_are_above, added_order, end_of, fault_of, has_enclosed_call, has_heading_mistake,
  heading_adds_bars, is_direction, is_enclosed_call, is_playable_song, last_section, order_with,
  section_for, section_order, song_only_grows, song_order, splits_ending, start_of, whole_end,
  whole_start,
}
import ./spaces { with_single_spaces }

pub fn arrange(sheet: Sheet) -> Arrangement fails Mistake {
  claim if succeeds { result.order() == song_order(sheet) }
  claim if succeeds { plays_just(band_order(sheet.bars), 0, sheet.bars.size) }
  claim succeeds == (is_playable_song(sheet) and not has_enclosed_call(sheet))
  claim if fails mistake {
    has_mistake(sheet.bars, mistake) or has_heading_mistake(sheet.bars, outline_of(sheet), mistake)
  }

  bars = sheet.bars
  outline = sheet.outline()
  sections = find_sections(bars, outline)

  // An enclosed call is reported before any other, but only once the signs are known to match. If
  // its sign has no match, there's no repeat for it to be inside.
  enclosed_call = find_enclosed_call(bars, outline)
  if enclosed_call is none and outline.get(sections.size) is some(call) {
    fail Mistake { problem: :empty_section, at: call.heading.at }
  }

  (form, seams) = find_form(bars)
  if enclosed_call is some(at) { fail Mistake { problem: :call_in_repeat, at } }
  proof band_plays_every_bar(bars)
  passages = find_passages(bars, outline, seams)

  var arrangement = Arrangement.of(form)
  for nth, entry in outline {
    invariant has_obeyed(arrangement, bars, outline, nth)
    invariant every earlier in 0..nth { fault_of(bars, outline, earlier) is none }

    span = span_of(bars, outline, nth)
    Heading { at, times, .. } = entry.heading
    has_bars = span.size() > 0
    if has_bars and times is none { continue }

    (some(_), some(after)) = (seams[span.start], seams[span.end]) else fail Mistake {
      problem: if has_bars { :count_splits_repeat } else { :call_in_repeat },
      at,
    }

    passage = passages[sections[nth]] else fail Mistake { problem: :called_ending, at }

    // The form plays a section once where it stands.
    added_times = (times else 1) - if has_bars { 1 } else { 0 }
    prove repeated(passage.order(band_order(bars)), added_times) == added_order(bars, outline, nth)
    proof heading_adds_bars(bars, outline, nth)
    proof song_only_grows(bars, outline, nth + 1, outline.size)
    proof section_is_played_before(bars, outline, sections[nth], nth, after)
    spec before = arrangement
    if not arrangement.insert(after, passage, added_times) {
      fail Mistake { problem: :too_many_bars, at }
    }

    proof heading_is_obeyed(before, arrangement, bars, outline, nth)
  }

  arrangement
}

// Returns the bars from a heading to the next.
fn span_of(bars: [Bar], outline: [Entry], nth: Size) -> Span {
  proved require is_outline(outline, bars.size) and nth < outline.size
  claim result.start == start_of(bars, outline, nth) and result.end == end_of(bars, outline, nth)

  Span { start: outline[nth].start, end: outline.get(nth + 1)?.start else bars.size }
}

// Returns where the first call is that's typed between a repeat sign and that sign's bar.
fn find_enclosed_call(bars: [Bar], outline: [Entry]) -> Position? {
  proved require is_outline(outline, bars.size)
  claim if result is some(at) {
    any nth, entry in outline {
      is_enclosed_call(bars, outline, nth) and entry.heading.at == at
    }
  } else {
    every nth in 0..outline.size { not is_enclosed_call(bars, outline, nth) }
  }

  for nth, entry in outline {
    if entry.heading.is_enclosed and span_of(bars, outline, nth).size() == 0 {
      return entry.heading.at
    }
  }

  none
}

// Returns the section that each heading plays, by its place in the outline. It stops short at the
// first call that has none.
fn find_sections(bars: [Bar], outline: [Entry]) -> List<Size> {
  proved require is_outline(outline, bars.size)
  claim result.size <= outline.size and are_sections(result, bars, outline)
  claim section_for(bars, outline, result.size) is none

  var sections = List<Size>(), nearest = Map<Text, Size>()
  for nth, entry in outline {
    invariant sections.size == nth and are_sections(sections, bars, outline)
    invariant every name: Text {
      match nearest.get(name) {
        some(section) => last_section(bars, outline, name, nth) == section
        none => last_section(bars, outline, name, nth) is none
      }
    }

    name = plain_name(entry.heading.name)
    if span_of(bars, outline, nth).size() > 0 { nearest[name] = nth }
    section = nearest.get(name) else return sections
    sections.push(section)
  }

  sections
}

// Names match whatever their capitals, A to Z, and however many spaces are between their words.
fn plain_name(name: Str) -> Text {
  claim never panics
  claim terminates

  with_single_spaces(name).lower_ascii()
}

// Returns what a call would play for each heading. It's worked out once, however many calls ask.
fn find_passages(bars: [Bar], outline: [Entry], seams: [Seam]) -> List<Passage?> {
  proved require is_outline(outline, bars.size) and are_seams(seams, bars)
  claim result.size == outline.size and every nth, passage in result {
    is_passage(passage, bars, start_of(bars, outline, nth), end_of(bars, outline, nth))
  }

  in_ending = find_endings(bars)
  page: ProofOnly<List<Bar>> = proof_only(bars)
  List.filled_by(
    outline.size,
    nth => passage_of(span_of(bars, outline, nth), seams, in_ending, page),
  )
}

// Returns whether each bar is under an ending's mark.
fn find_endings(bars: [Bar]) -> List<Bool> {
  claim result.size == bars.size and are_in_endings(result, bars)

  var in_ending = List<Bool>(), runs_on = false
  for index, bar in bars {
    // An ending runs on from the bar before, unless that has a :|.
    invariant runs_on == (index > 0 and in_ending[index - 1] and bars[index - 1].closes is none)

    is_under = bar.ending is not none or (runs_on and bar.opens is none)
    in_ending.push(is_under)
    runs_on = is_under and bar.closes is none
  }

  in_ending
}

// A section's whole repeats are between its first and last seams that are outside any. Before and
// after those it has parts of repeats, which are played once. It's none if one has an ending.
fn passage_of(
  span: Span,
  seams: [Seam],
  in_ending: [Bool],
  bars: ProofOnly<List<Bar>>,
) -> Passage? {
  proved require span.end <= bars.size and are_seams(seams, bars)
  proved require in_ending.size == bars.size and are_in_endings(in_ending, bars)
  claim is_passage(result, bars, span.start, span.end)

  var passage = Passage { lead: span }, has_seam = false
  for index in span.start..span.end + 1 {
    invariant if has_seam {
      is_cut(passage, span, seams, index)
    } else {
      passage == Passage { lead: span } and every i in span.start..index { seams[i] is none }
    }

    played = seams[index] else continue
    if not has_seam {
      passage = Passage { lead: Span { ..span, end: index }, from: played, to: played }
    }

    passage = Passage { ..passage, to: played, trail: Span { ..span, start: index } }
    has_seam = true
  }

  proof cut_is_passage(passage, span, seams, bars)
  if in_ending[passage.lead.start..passage.lead.end].has(true)
      or in_ending[passage.trail.start..passage.trail.end].has(true) {
    return none
  }

  passage
}
