// A form, with passages put into it that are played again. It's kept folded as the form is, and a
// passage takes the same room however many bars and repeats it has.

import ./form { Count, Form, Span, repeated }

// The form's played bars from `from` up to `to`, between two spans that are played straight
// through.
pub data Passage {
  lead: Span = Span { start: 0, end: 0 },
  from: Count = 0,
  to: Count = 0,
  trail: Span = Span { start: 0, end: 0 },
} where from <= to

// `plain` is the form's order.
pub spec fn Passage.order(self, plain: [Int]) -> [Int] {
  @lead.order() + plain[min(@from, plain.size)..min(@to, plain.size)] + @trail.order()
}

type Play { passage: Passage, times: Count }

spec fn Play.order(self, plain: [Int]) -> [Int] { repeated(@passage.order(plain), @times) }

// After its plays comes the rest of the form, from the played bar `rest` on.
pub type Arrangement {
  pub readonly form: Form,
  plays: List<Play> = [],
  rest: Count = 0,
  pub readonly played_count: Count,
}

// The index of the written bar, for each bar that's played.
pub spec fn Arrangement.order(self) -> [Int] {
  plain = @form.order()
  @plays.flat_map(play => play.order(plain)) + plain[min(@rest, plain.size)..]
}

pub fn Arrangement.of(take form: Form) -> Arrangement {
  Arrangement { played_count: form.played_count, form }
}

// Puts in a passage after so many of the form's played bars, and after any that was put in before.
// Returns false if the played bars would be too many to count.
pub fn Arrangement.insert(edit self, after: Count, passage: Passage, times: Count) -> Bool {
  require @rest <= after

  size = i128(passage.to - passage.from) + i128(passage.lead.size() + passage.trail.size())
  total = i128(@played_count) + i128(times) * size
  if total > Int.max_value() { return false }

  @played_count = Int(total)
  @plays.push(Play { passage: Passage { from: @rest, to: after }, times: 1 })
  @plays.push(Play { passage, times })
  @rest = after
  true
}

// Returns the index of the written bar for each bar that's played.
pub fn Arrangement.playing_order(self) -> List<Size> {
  plain = @form.playing_order()
  var order = List<Size>()
  for Play { passage, times } in @plays {
    once = passage.lead.indexes() + plain[passage.from..passage.to] + passage.trail.indexes()
    for _ in 0..times { order.extend(once) }
  }

  order.extend(plain[@rest..])
  order
}
