// Compares calls and counts with a typist who writes each one out in full, and gives that chart to
// the model of a band. Neither calls anything of the library's.

import ../chord_chart { Chart }
import ./band { end_of_repeat, perform }
import ./drafts { DraftBar, Parts, Pass, draft_of, plain_bar, typed_bar, without_mistakes }
import ./helpers { played, sections_of, unfolded }

type Name = verse | chorus | dub

// It's typed above the bar at `start`, or after the last.
data Cue { start: Int, name: Name, count: Pass? }

// The bars from a |: to its repeat's last :| or mark, and the first of them that's in an ending.
data Reach { start: Int, end: Int, first_ending: Int }

fn reaches_of(draft: [DraftBar]) -> List<Reach> {
  var reaches = List<Reach>()
  for start, bar in draft {
    if not bar.opens { continue }
    bars = draft[start..end_of_repeat(draft, start)]
    size = 1 + (bars.find_last_where(own => own.closes or not own.passes.is_empty()) else 0)
    body = bars.find_where(own => not own.passes.is_empty()) else size
    reaches.push(Reach { start, end: start + size, first_ending: start + body })
  }

  reaches
}

fn end_of(cues: [Cue], nth: Int, draft: [DraftBar]) -> Int {
  cues.get(nth + 1)?.start else draft.size
}

fn section_for(cues: [Cue], nth: Int, draft: [DraftBar]) -> Int? {
  for other in reverse 0..nth + 1 {
    if cues[other].name == cues[nth].name and cues[other].start < end_of(cues, other, draft) {
      return other
    }
  }

  none
}

// Returns the bars written out in full, each with the index of the bar that it's a copy of.
fn write_out(draft: [DraftBar], cues: [Cue]) -> List<(Int, DraftBar)> fails Refused {
  for nth in 0..cues.size {
    if section_for(cues, nth, draft) is none { fail Refused { problem: "empty_section", nth } }
  }

  var full = List.filled_by(cues.first()?.start else draft.size, index => (index, draft[index]))
  for nth, cue in cues {
    section = section_for(cues, nth, draft) else panic("every call has a section")
    (start, end) = (cues[section].start, end_of(cues, section, draft))
    if section == nth and cue.count is none {
      for index in start..end { full.push((index, draft[index])) }
      continue
    }

    reaches = reaches_of(draft)
    if section != nth and reaches.any(reach => reach.start < cue.start < reach.end) {
      fail Refused { problem: "call_in_repeat", nth }
    }

    var once = List<(Int, DraftBar)>()
    for index in start..end {
      reach = reaches.first_where(own => own.start <= index < own.end)
      if reach is some(own) and (own.start < start or own.end > end) {
        if section == nth { fail Refused { problem: "count_splits_repeat", nth } }
        if index >= own.first_ending { fail Refused { problem: "called_ending", nth } }
        once.push((index, plain_bar))
      } else {
        once.push((index, draft[index]))
      }
    }

    for _ in 0..(cue.count else 1) { full.extend(once) }
  }

  full
}

type Refused { problem: Text, nth: Int }

fn expect_agreement(draft: [DraftBar], cues: [Cue]) {
  var lines = List<Text>(), bar_lines = List<Int>(), cue_lines = List<Int>()
  for index in 0..=draft.size {
    for cue in cues.filter(own => own.start == index) {
      lines.push("[{cue.name.name}{cue.count.map(count => " x{count}") else ""}]")
      cue_lines.push(lines.size)
    }

    bar = draft.get(index) else break
    lines.push(typed_bar(bar, "C"))
    bar_lines.push(lines.size)
  }

  source = lines.join("\n")
  full = write_out(draft, cues) catch refused {
    expect played(source) == "{refused.problem} at {cue_lines[refused.nth]}:1"
    return
  }

  order = perform(full.map(((_, bar)) => bar)) else panic("the band got lost")
  expected = order.map(nth => full[nth].0)
  sections: List<Text> =
    expected.map(index => cues.last_where(cue => cue.start <= index)?.name.name else "")

  chart = Chart.read(source)
  expect unfolded(chart).map(bar => bar.at.line) == expected.map(index => bar_lines[index])
  expect sections_of(chart) == sections
  expect chart.played_count() == expected.size
  expect sections_of(Chart.read(chart.write())) == sections
}

type Places = List<(u8, Name, Pass?)> where it.size <= 6

test "a generated chart plays as it would if it were typed out in full" (
  parts: Parts,
  places: Places,
) {
  draft = draft_of(parts.first_items(3).map(part => without_mistakes(part)))
  cues =
    places.map(((place, name, count)) => Cue { start: Int(place) % (draft.size + 1), name, count })

  // Its starts are tried too, since most long lists have a heading that's refused.
  for size in 0..=cues.size {
    expect_agreement(draft, cues[..size].sorted_by(cue => cue.start))
  }
}

const top = DraftBar { ..plain_bar, opens: true }
const close = DraftBar { ..plain_bar, closes: true }

fn marked(bar: DraftBar, passes: [Pass]) -> DraftBar { DraftBar { ..bar, passes: copy passes } }

test "so does every section of two repeats, wherever it's called" {
  repeats: List<List<DraftBar>> = [
    [DraftBar { ..top, closes: true }],
    [top, DraftBar { ..close, count: 1 }, plain_bar],
    [top, plain_bar, marked(close, [1]), plain_bar],
    [top, marked(plain_bar, [1]), close, marked(plain_bar, [2]), plain_bar],
    [top, marked(plain_bar, [2]), plain_bar, marked(close, [1])],
    [top, marked(close, [1, 3]), marked(plain_bar, [2]), close],
  ]
  draft = repeats[each(0..repeats.size)] + repeats[each(0..repeats.size)]
  for start in 0..draft.size {
    for end in start + 1..=draft.size {
      next: List<Cue> = if end < draft.size {
        [Cue { start: end, name: :dub, count: none }]
      } else {
        []
      }

      expect_agreement(draft, [Cue { start, name: :verse, count: 2 }] + next)
      for place in end..=draft.size {
        var cues = [Cue { start, name: :verse, count: none }] + if place > end { next } else { [] }
        cues.push(Cue { start: place, name: :verse, count: 2 })
        if place < draft.size { cues.push(Cue { start: place, name: :chorus, count: none }) }
        expect_agreement(draft, cues)
      }
    }
  }
}
