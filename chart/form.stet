// The order that a chart's bars are played in. It's kept folded, since a few characters can ask for
// any number of bars.
//
// The code promises an exact order. The claims on spec functions, about an order's size and
// members, follow from their definitions, and are only there as steps for other proofs.

part proofs/form

// The written bars from `start` up to `end`, which is left out.
pub data Span { start: Size, end: Size } where start <= end

pub fn Span.size(self) -> Size { @end - @start }

pub spec fn Span.has(self, index: Int) -> Bool { @start <= index < @end }

pub spec fn Span.order(self) -> [Int] { range_list(@start, @end) }

pub type Count = Int where it >= 0
pub type Times = Int where it >= 1

// A body and then an ending, which are played a number of times in a row.
pub data Run { body: Span, ending: Span = Span { start: 0, end: 0 }, times: Times }

pub spec fn Run.plays(self, index: Int) -> Bool { @body.has(index) or @ending.has(index) }

pub spec fn Run.order(self) -> [Int] { repeated(@body.order() + @ending.order(), @times) }

pub spec fn repeated(once: [Int], times: Int) -> [Int] {
  claim result.size == max(times, 0) * once.size
  claim every index in result { once.has(index) }

  if times <= 0 { [] } else { repeated(once, times - 1) + once }
}

// A place counts played bars from 0. If the bar is never played, this is the place after the last.
pub spec fn first_place(order: [Int], bar: Int) -> Int {
  claim 0 <= result <= order.size and (result == order.size or order[result] == bar)
  claim every place in 0..result { order[place] != bar }

  order.find_where(other => other == bar) else order.size
}

// They're the places before `end` where a bar is played for the first time, in order.
pub spec fn are_first_places(places: [Int], order: [Int], end: Int) -> Bool {
  (every nth, place in places {
    0 <= place < end <= order.size
      and first_place(order, order[place]) == place
      and every earlier in 0..nth { places[earlier] < place }
  })
    and every bar: Int {
      if first_place(order, bar) < end { places.has(first_place(order, bar)) }
    }
}

// `starts` has the place where each run begins.
pub type Form {
  runs: List<Run> = [],
  starts: List<Count> = [],
  pub readonly played_count: Count = 0,
}
  claim @played_count == @runs.flat_map(run => run.order()).size
  claim are_starts(@starts, @runs)

// The index of the written bar, for each bar that's played.
pub spec fn Form.order(self) -> [Int] {
  claim result.size == @played_count
  claim every index in result { 0 <= index <= Int.max_value() }

  @runs.flat_map(run => run.order())
}

pub fn Form.new() -> Form { Form {} }

// Adds a run at the end. Returns false if the played bars would be too many to count.
pub fn Form.add(edit self, run: Run) -> Bool {
  claim result == (old @played_count + run.order().size <= Int.max_value())
  claim if result { @order() == (old self).order() + run.order() }

  added = run.times.checked_mul(run.body.size() + run.ending.size()) else return false
  start = @played_count
  @played_count = start.checked_add(added) else return false
  @runs.push(run)
  @starts.push(start)
  true
}

// Returns the index of the written bar that's played at a place.
pub fn Form.bar_at(self, place: Count) -> Size {
  require place < @played_count
  claim result == @order()[place]

  nth = @starts.partition_point(start => start <= place) - 1
  proof run_is_placed(self, nth)
  proof run_goes_round(@runs[nth], place - @starts[nth])
  Run { body, ending, .. } = @runs[nth]
  offset = (place - @starts[nth]) % (body.size() + ending.size())
  if offset < body.size() { body.start + offset } else { ending.start + (offset - body.size()) }
}

// Returns the places where a bar is played for the first time, in order.
pub fn Form.first_places(self) -> List<Count> {
  spec order = @order()
  claim are_first_places(result, order, order.size)

  var places = List<Count>(), bars = Set<Size>(), spans = Set<Span>()
  for nth, run in @runs {
    invariant has_met(places, bars, order, place_of_run(@runs, nth)) and are_within(spans, bars)

    proof spans_are_placed(self, nth)
    var start = @starts[nth]
    for done, span in [run.body, run.ending] {
      invariant start
        == @starts[nth] + [0, run.body.size(), run.body.size() + run.ending.size()][done]
      invariant has_met(places, bars, order, start) and are_within(spans, bars)

      prove is_played_at(span, order, start)
      spec earlier = spans

      // A long body can have many endings, so it mustn't be gone through for each.
      if spans.add(span) {
        for index in span.start..span.end {
          invariant has_met(places, bars, order, start + (index - span.start))
          invariant are_within(earlier, bars) and every bar in span.start..index { bars.has(bar) }

          prove order[start + (index - span.start)] == index
          if bars.add(index) { places.push(start + (index - span.start)) }
        }
      }

      start += span.size()
    }
  }

  places
}

// Returns the index of the written bar for each bar that's played.
pub fn Form.playing_order(self) -> List<Size> {
  claim result == @order()

  var order = List<Size>()
  for run in @runs { order.extend(run.playing_order()) }
  order
}

fn Run.playing_order(self) -> List<Size> {
  claim result == @order()

  once = @body.indexes() + @ending.indexes()
  var order = List<Size>()
  for done in 0..@times {
    invariant order == repeated(once, done)

    order.extend(once)
  }

  order
}

pub fn Span.indexes(self) -> List<Size> {
  claim result == @order()

  List.filled_by(@size(), offset => @start + offset)
}
