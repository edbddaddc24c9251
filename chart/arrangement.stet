// A form, with passages put into it that are played again. It's kept folded as the form is, and a
// passage takes the same room however many bars and repeats it has.

part proofs/arrangement

import ./form { Count, Form, Span, are_first_places, first_place, repeated }

// The form's played bars from `from` up to `to`, between two spans that are played straight
// through.
pub data Passage {
  lead: Span = Span { start: 0, end: 0 },
  from: Count = 0,
  to: Count = 0,
  trail: Span = Span { start: 0, end: 0 },
} where from <= to

// `plain` is the form's order.
pub spec fn Passage.order(self, plain: [Int]) -> [Int] {
  @lead.order() + plain[min(@from, plain.size)..min(@to, plain.size)] + @trail.order()
}

fn Passage.last_bar(self, form: Form) -> Size? {
  require @to <= form.played_count
  claim result == @order(form.order()).last()

  if @trail.size() > 0 { return @trail.end - 1 }
  if @from < @to { return form.bar_at(@to - 1) }
  if @lead.size() > 0 { @lead.end - 1 } else { none }
}

// Once it's over, the form goes on from the place `rest`.
type Play { passage: Passage, times: Count, rest: Count }

spec fn Play.order(self, plain: [Int]) -> [Int] { repeated(@passage.order(plain), @times) }

// After its plays comes the rest of the form, from the played bar `rest` on.
pub type Arrangement {
  pub readonly form: Form,
  plays: List<Play> = [],
  pub readonly rest: Count = 0,
  pub readonly played_count: Count,
}
  claim @rest <= @form.played_count
    and every play in @plays { play.passage.to <= @form.played_count }
  claim @played_count == order_of(@plays, @form.order()).size + @form.played_count - @rest
  claim have_reached(@plays, @form.order(), @rest) and give_previous(@plays, @form.order(), @rest)

spec fn order_of(plays: [Play], plain: [Int]) -> [Int] { plays.flat_map(play => play.order(plain)) }

// What's played up to the end of the last passage that was put in.
pub spec fn Arrangement.head(self) -> [Int] { order_of(@plays, @form.order()) }

// The index of the written bar, for each bar that's played.
pub spec fn Arrangement.order(self) -> [Int] {
  claim result.size == @played_count

  @head() + @form.order()[@rest..]
}

pub fn Arrangement.of(take form: Form) -> Arrangement {
  claim identical(result.form, old form) and result.rest == 0 and result.head().is_empty()

  Arrangement { played_count: form.played_count, form }
}

pub spec fn are_played_before(bars: [Int], plain: [Int], place: Int) -> Bool {
  every bar in bars { first_place(plain, bar) < place }
}

// Puts in a passage after so many of the form's played bars, and after any that was put in before.
// Its bars must have been played by then. Returns false if the played bars would be too many to
// count.
pub fn Arrangement.insert(edit self, after: Count, passage: Passage, times: Count) -> Bool {
  require @rest <= after <= @form.played_count and passage.to <= @form.played_count
  proved require are_played_before(passage.order(@form.order()), @form.order(), after)

  spec plain = (old @form).order()
  spec added = repeated(passage.order(plain), times)
  claim result == (old @played_count + added.size <= Int.max_value())
  claim identical(@form, old @form)
  claim if result {
    @rest == after and @head() == (old self).head() + plain[old @rest..after] + added
  }

  size = i128(passage.to - passage.from) + i128(passage.lead.size() + passage.trail.size())
  total = i128(@played_count) + i128(times) * size
  if total > Int.max_value() { return false }

  @played_count = Int(total)
  onward = Play { passage: Passage { from: @rest, to: after }, times: 1, rest: after }
  again = Play { passage, times, rest: after }
  proof plays_are_added(@plays, onward, again, plain, @rest)
  @plays.push(onward)
  @plays.push(again)
  @rest = after
  true
}

// Returns the index of the written bar for each bar that's played.
pub fn Arrangement.playing_order(self) -> List<Size> {
  claim result == @order()

  plain = @form.playing_order()
  var order = List<Size>()
  for nth, Play { passage, times, .. } in @plays {
    invariant order == order_of(@plays[..nth], plain)

    once = passage.lead.indexes() + plain[passage.from..passage.to] + passage.trail.indexes()
    for done in 0..times {
      invariant order == order_of(@plays[..nth], plain) + repeated(once, done)

      order.extend(once)
    }
  }

  order.extend(plain[@rest..])
  order
}

// The first time that a bar is played, and the bar that's played just before. Both are indexes of
// written bars.
pub data Arrival { bar: Size, previous: Size? }

pub spec fn previous_of(order: [Int], bar: Int) -> Int? { order.get(first_place(order, bar) - 1) }

// Each played bar has an arrival, which comes after that of the bar that it's reached from.
pub spec fn are_arrivals(arrivals: [Arrival], order: [Int]) -> Bool {
  (every bar in order {
    any arrival in arrivals { arrival.bar == bar }
  })
    and every nth, arrival in arrivals {
      order.has(arrival.bar)
        and arrival.previous == previous_of(order, arrival.bar)
        and if arrival.previous is some(previous) {
          any earlier in 0..nth { arrivals[earlier].bar == previous }
        }
    }
}

// Returns each bar's arrival, in playing order. It unfolds nothing, so it takes no longer for a
// large count.
pub fn Arrangement.arrivals(self) -> List<Arrival> {
  claim are_arrivals(result, @order())

  // The bar that's played last before the form goes on from a place.
  var last_bars = Map<Count, Size>()
  for done, play in @plays {
    invariant every place: Count {
      last_bars.get(place) == last_before(@plays[..done], @form.order(), place)
    }

    if play.times > 0 and play.passage.last_bar(@form) is some(bar) { last_bars[play.rest] = bar }
  }

  places = @form.first_places()
  arrivals = places.map(place => {
    previous_in_form = if place > 0 { @form.bar_at(place - 1) } else { none }
    Arrival { bar: @form.bar_at(place), previous: last_bars.get(place) else previous_in_form }
  })

  proof places_give_arrivals(self, places, arrivals)
  arrivals
}
