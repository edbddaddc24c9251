// Works out what a chart's calls and its headings' counts play. A call is a heading with no bars.

import unicode
import ./arrangement { Arrangement, Passage }
import ./form { Span }
import ./mistakes { Mistake }
import ./repeats { Seam, find_form }
import ./sheet { Bar, Entry, Heading, Sheet }

pub fn arrange(sheet: Sheet) -> Arrangement fails Mistake {
  outline = sheet.outline()
  sections = find_sections(outline, sheet.bars.size)
  (form, seams) = find_form(sheet.bars)
  passages = find_passages(sheet.bars, outline, seams)

  var arrangement = Arrangement.of(form)
  for nth, entry in outline {
    span = span_of(outline, nth, sheet.bars.size)
    Heading { at, times, .. } = entry.heading
    is_call = span.size() == 0
    if not is_call and times is none { continue }

    (some(_), some(after)) = (seams[span.start], seams[span.end]) else fail Mistake {
      problem: if is_call { :call_in_repeat } else { :count_splits_repeat },
      at,
    }

    passage = passages[sections[nth]] else fail Mistake { problem: :called_ending, at }

    // The form plays a section once where it stands.
    added_times = (times else 1) - if is_call { 0 } else { 1 }
    if not arrangement.insert(after, passage, added_times) {
      fail Mistake { problem: :too_many_bars, at }
    }
  }

  arrangement
}

// Returns the bars from a heading to the next.
fn span_of(outline: [Entry], nth: Size, bar_count: Size) -> Span {
  Span { start: outline[nth].start, end: outline.get(nth + 1)?.start else bar_count }
}

// Returns the section that each heading plays, by its place in the outline.
fn find_sections(outline: [Entry], bar_count: Size) -> List<Size> fails Mistake {
  var sections = List<Size>(), nearest = Map<Text, Size>()
  for nth, entry in outline {
    name = plain_name(entry.heading.name)
    if span_of(outline, nth, bar_count).size() > 0 { nearest[name] = nth }
    section = nearest.get(name) else fail Mistake { problem: :empty_section, at: entry.heading.at }
    sections.push(section)
  }

  sections
}

// Names match whatever their capitals, A to Z, and however many spaces are between their words.
pub fn plain_name(name: Str) -> Text { unicode.words(name).join(" ").lower_ascii() }

// Returns what a call would play for each heading. It's worked out once, however many calls ask.
fn find_passages(bars: [Bar], outline: [Entry], seams: [Seam]) -> List<Passage?> {
  in_ending = find_endings(bars)
  List.filled_by(
    outline.size,
    nth => passage_of(span_of(outline, nth, bars.size), seams, in_ending),
  )
}

// Returns whether each bar is under an ending's mark.
fn find_endings(bars: [Bar]) -> List<Bool> {
  var in_ending = List<Bool>(), runs_on = false
  for bar in bars {
    is_under = bar.ending is not none or (runs_on and bar.opens is none)
    in_ending.push(is_under)
    runs_on = is_under and bar.closes is none
  }

  in_ending
}

// A section's whole repeats are between its first and last seams that are outside any. Before and
// after those it has parts of repeats, which are played once. It's none if one has an ending.
fn passage_of(span: Span, seams: [Seam], in_ending: [Bool]) -> Passage? {
  var passage = Passage { lead: span }, has_seam = false
  for index in span.start..span.end + 1 {
    played = seams[index] else continue
    if not has_seam {
      passage = Passage { lead: Span { ..span, end: index }, from: played, to: played }
    }

    passage = Passage { ..passage, to: played, trail: Span { ..span, start: index } }
    has_seam = true
  }

  for part in [passage.lead, passage.trail] {
    if in_ending[part.start..part.end].has(true) { return none }
  }

  passage
}
