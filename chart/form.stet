// The order that a chart's bars are played in. It's kept folded, since a few characters can ask for
// any number of bars.

// The written bars from `start` up to `end`, which is left out.
pub data Span { start: Size, end: Size } where start <= end

pub fn Span.size(self) -> Size { @end - @start }

pub type Times = Int where it >= 1

// A body and then an ending, which are played a number of times in a row.
pub data Run { body: Span, ending: Span = Span { start: 0, end: 0 }, times: Times }

pub type Form { runs: List<Run> = [], pub readonly played_count: Int = 0 }

pub fn Form.new() -> Form { Form {} }

// Adds a run at the end. Returns false if the played bars would be too many to count.
pub fn Form.add(edit self, run: Run) -> Bool {
  added = run.times.checked_mul(run.body.size() + run.ending.size()) else return false
  @played_count = @played_count.checked_add(added) else return false
  @runs.push(run)
  true
}

// Returns the index of the written bar for each bar that's played.
pub fn Form.playing_order(self) -> List<Size> {
  var order = List<Size>()
  for run in @runs {
    for _ in 0..run.times {
      for index in run.body.start..run.body.end { order.push(index) }
      for index in run.ending.start..run.ending.end { order.push(index) }
    }
  }

  order
}
