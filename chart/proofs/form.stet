// Why a place can be found in a form that's still folded.

part of form

spec fn place_of_run(runs: [Run], nth: Int) -> Int {
  require 0 <= nth <= runs.size

  runs[..nth].flat_map(run => run.order()).size
}

spec fn are_starts(starts: [Int], runs: [Run]) -> Bool {
  starts.size == runs.size and every nth, start in starts { start == place_of_run(runs, nth) }
}

proof fn run_is_placed(form: Form, nth: Int) {
  require 0 <= nth < form.runs.size

  spec start = place_of_run(form.runs, nth)
  spec end = place_of_run(form.runs, nth + 1)
  claim end == start + form.runs[nth].order().size and end <= form.played_count
  claim form.order()[start..end] == form.runs[nth].order()
}

proof fn repeated_goes_round(once: [Int], times: Int, place: Int) {
  require 0 <= place < repeated(once, times).size
  claim once.size > 0 and repeated(once, times)[place] == once[place % once.size]

  if place < repeated(once, times - 1).size { repeated_goes_round(once, times - 1, place) }
}

proof fn run_goes_round(run: Run, place: Int) {
  require 0 <= place < run.order().size

  spec once = run.body.order() + run.ending.order()
  claim once.size > 0 and run.order()[place] == once[place % once.size]

  repeated_goes_round(once, run.times, place)
}

// The places and the bars are those that have been met before `end`.
spec fn has_met(places: [Int], bars: Set<Size>, order: [Int], end: Int) -> Bool {
  are_first_places(places, order, end)
    and every bar: Size { bars.has(bar) == (first_place(order, bar) < end) }
}

spec fn are_within(spans: Set<Span>, bars: Set<Size>) -> Bool {
  every span: Span {
    every bar: Size {
      if spans.has(span) and span.has(bar) { bars.has(bar) }
    }
  }
}

spec fn is_played_at(span: Span, order: [Int], start: Int) -> Bool {
  0 <= start
    and start + span.size() <= order.size
    and every place in start..start + span.size() { order[place] == span.start + (place - start) }
}

// A run has no new bars after its first time through.
proof fn spans_are_placed(form: Form, nth: Int) {
  require 0 <= nth < form.runs.size

  spec run = form.runs[nth]
  spec start = place_of_run(form.runs, nth)
  spec again = start + run.body.size() + run.ending.size()
  spec end = place_of_run(form.runs, nth + 1)
  claim again <= end
  claim is_played_at(run.body, form.order(), start)
  claim is_played_at(run.ending, form.order(), start + run.body.size())
  claim every bar: Int { not (again <= first_place(form.order(), bar) < end) }

  once = run.body.order() + run.ending.order()
  run_is_placed(form, nth)
  repeated_starts_once(once, run.times)
}

proof fn repeated_starts_once(once: [Int], times: Int) {
  require times >= 1
  claim once.is_prefix_of(repeated(once, times))

  if times > 1 { repeated_starts_once(once, times - 1) }
}
