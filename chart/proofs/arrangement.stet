// Why a passage only changes the arrival of the bar that comes straight after it.

part of arrangement

// The last bar of the plays that the form goes on from at this place.
spec fn last_before(plays: [Play], plain: [Int], place: Int) -> Int? {
  claim result is none or any play in plays { play.rest == place }

  play = plays.last() else return none
  if play.rest == place and play.order(plain).last() is some(bar) { return bar }
  last_before(plays[..plays.size - 1], plain, place)
}

spec fn bar_before(plays: [Play], plain: [Int], place: Int) -> Int? {
  last_before(plays, plain, place) else plain.get(place - 1)
}

// They're just the bars that the form plays before that place, in any order.
spec fn are_all_before(bars: [Int], plain: [Int], place: Int) -> Bool {
  0 <= place <= plain.size
    and are_played_before(bars, plain, place)
    and every earlier in 0..place { bars.has(plain[earlier]) }
}

// The plays keep up with the form, and none gets ahead of it.
spec fn have_reached(plays: [Play], plain: [Int], rest: Int) -> Bool {
  are_all_before(order_of(plays, plain), plain, rest) and every play in plays {
    play.rest <= rest and are_played_before(play.order(plain), plain, play.rest)
  }
}

spec fn give_previous(plays: [Play], plain: [Int], rest: Int) -> Bool {
  0 <= rest <= plain.size and every bar in plain {
    previous_of(order_of(plays, plain) + plain[rest..], bar)
      == bar_before(plays, plain, first_place(plain, bar))
  }
}

proof fn first_place_in_join(left: [Int], right: [Int], bar: Int) {
  claim first_place(left + right, bar)
    == if left.has(bar) { first_place(left, bar) } else { left.size + first_place(right, bar) }

  find_join(left, right, other => other == bar)
}

proof fn insertion_changes_one(above: [Int], added: [Int], below: [Int], bar: Int) {
  require (above.has(bar) or below.has(bar)) and every other in added { above.has(other) }

  spec is_next = not above.has(bar) and below.first() == bar
  claim previous_of(above + added + below, bar)
    == if is_next and not added.is_empty() { added.last() } else { previous_of(above + below, bar) }

  first_place_in_join(above, below, bar)
  first_place_in_join(above, added, bar)
  first_place_in_join(above + added, below, bar)
}

proof fn form_goes_on(head: [Int], plain: [Int], rest: Int, after: Int) {
  require are_all_before(head, plain, rest) and rest <= after <= plain.size
  claim are_all_before(head + plain[rest..after], plain, after)

  prove every place in rest..after {
    (head + plain[rest..after])[head.size + place - rest] == plain[place]
  }
}

proof fn passage_is_put_in(head: [Int], added: [Int], plain: [Int], rest: Int) {
  require are_all_before(head, plain, rest) and are_played_before(added, plain, rest)
  claim are_all_before(head + added, plain, rest)
  claim every bar in plain {
    previous_of(head + added + plain[rest..], bar)
      == if first_place(plain, bar) == rest and not added.is_empty() {
        added.last()
      } else {
        previous_of(head + plain[rest..], bar)
      }
  } by {
    place = first_place(plain, bar)
    prove every other in added { head.has(other) } by {
      prove plain[first_place(plain, other)] == other
    }

    prove head.has(bar) == (place < rest)
    prove place < rest or plain[rest..][place - rest] == bar
    insertion_changes_one(head, added, plain[rest..], bar)
  }
}

proof fn going_on_changes_none(plays: [Play], onward: Play, plain: [Int], rest: Int, place: Int) {
  require 0 <= rest <= onward.rest <= plain.size and onward.order(plain) == plain[rest..onward.rest]
  require every play in plays { play.rest <= rest }
  claim bar_before(plays + [onward], plain, place) == bar_before(plays, plain, place)
}

// `onward` takes the form on from `rest`, and `again` is put in after it.
proof fn plays_are_added(plays: [Play], onward: Play, again: Play, plain: [Int], rest: Int) {
  spec after = again.rest

  require have_reached(plays, plain, rest) and give_previous(plays, plain, rest)
  require rest <= after <= plain.size and onward.rest == after
  require onward.order(plain) == plain[rest..after]
  require are_played_before(again.order(plain), plain, after)

  spec all = plays + [onward] + [again]
  claim have_reached(all, plain, after)
  claim give_previous(all, plain, after)

  head = order_of(plays, plain) + plain[rest..after]
  form_goes_on(order_of(plays, plain), plain, rest, after)
  passage_is_put_in(head, again.order(plain), plain, after)
  prove order_of(all, plain) == head + again.order(plain)
  prove order_of(plays, plain) + plain[rest..] == head + plain[after..]
  prove every place in 0..plain.size {
    bar_before(plays + [onward], plain, place) == bar_before(plays, plain, place)
  } by {
    going_on_changes_none(plays, onward, plain, rest, place)
  }
}

proof fn last_is_played_before(plays: [Play], plain: [Int], place: Int) {
  require every play in plays { are_played_before(play.order(plain), plain, play.rest) }
  claim if last_before(plays, plain, place) is some(bar) { first_place(plain, bar) < place }

  if not plays.is_empty() { last_is_played_before(plays[..plays.size - 1], plain, place) }
}

proof fn places_give_arrivals(arrangement: Arrangement, places: [Int], arrivals: [Arrival]) {
  spec plain = arrangement.form.order()

  require are_first_places(places, plain, plain.size)
  require arrivals.size == places.size and every nth, arrival in arrivals {
    arrival.bar == plain[places[nth]]
      and arrival.previous == bar_before(arrangement.plays, plain, places[nth])
  }

  claim are_arrivals(arrivals, arrangement.order())

  prove every bar: Int {
    arrangement.order().has(bar) == (first_place(plain, bar) < plain.size)
  }

  prove every bar in arrangement.order() {
    any arrival in arrivals { arrival.bar == bar }
  }

  prove every arrival in arrivals {
    arrival.previous == previous_of(arrangement.order(), arrival.bar)
  }

  prove every nth, arrival in arrivals {
    if arrival.previous is some(previous) {
      any earlier in 0..nth { arrivals[earlier].bar == previous }
    }
  } by {
    last_is_played_before(arrangement.plays, plain, places[nth])
  }
}
