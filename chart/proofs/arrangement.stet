// Why a passage only changes the arrival of the bar that comes straight after it.

part of arrangement

// The last bar of the plays that the form goes on from at this place.
spec fn last_before(plays: [Play], plain: [Int], place: Int) -> Int? {
  claim result is none or any play in plays { play.rest == place }

  play = plays.last() else return none
  if play.rest == place and play.order(plain).last() is some(bar) { return bar }
  last_before(plays[..plays.size - 1], plain, place)
}

spec fn bar_before(plays: [Play], plain: [Int], place: Int) -> Int? {
  last_before(plays, plain, place) else plain.get(place - 1)
}

// They're just the bars that the form plays before that place, in any order.
spec fn are_all_before(bars: [Int], plain: [Int], place: Int) -> Bool {
  0 <= place <= plain.size
    and are_played_before(bars, plain, place)
    and every earlier in 0..place { bars.has(plain[earlier]) }
}

// The plays keep up with the form, and none gets ahead of it.
spec fn have_reached(plays: [Play], plain: [Int], rest: Int) -> Bool {
  are_all_before(order_of(plays, plain), plain, rest) and every play in plays {
    play.rest <= rest and are_played_before(play.order(plain), plain, play.rest)
  }
}

spec fn give_previous(plays: [Play], plain: [Int], rest: Int) -> Bool {
  0 <= rest <= plain.size and every bar in plain {
    previous_of(order_of(plays, plain) + plain[rest..], bar)
      == bar_before(plays, plain, first_place(plain, bar))
  }
}

proof fn passage_is_put_in(head: [Int], added: [Int], plain: [Int], rest: Int) {
  require are_all_before(head, plain, rest) and are_played_before(added, plain, rest)
  claim are_all_before(head + added, plain, rest)
  claim every bar in plain {
    previous_of(head + added + plain[rest..], bar)
      == if first_place(plain, bar) == rest and not added.is_empty() {
        added.last()
      } else {
        previous_of(head + plain[rest..], bar)
      }
  }
}

// `onward` takes the form on from `rest`, and `again` is put in after it.
proof fn plays_are_added(plays: [Play], onward: Play, again: Play, plain: [Int], rest: Int) {
  spec after = again.rest

  require have_reached(plays, plain, rest) and give_previous(plays, plain, rest)
  require rest <= after <= plain.size and onward.rest == after
  require onward.order(plain) == plain[rest..after]
  require are_played_before(again.order(plain), plain, after)

  spec all = plays + [onward] + [again]
  claim have_reached(all, plain, after)
  claim give_previous(all, plain, after)

  head = order_of(plays, plain) + plain[rest..after]
  passage_is_put_in(head, again.order(plain), plain, after)
  prove order_of(all, plain) == head + again.order(plain)
  prove every place in 0..plain.size {
    bar_before(plays + [onward], plain, place) == bar_before(plays, plain, place)
  }
}

proof fn last_is_played_before(plays: [Play], plain: [Int], place: Int) {
  require every play in plays { are_played_before(play.order(plain), plain, play.rest) }
  claim if last_before(plays, plain, place) is some(bar) { first_place(plain, bar) < place }

  if not plays.is_empty() { last_is_played_before(plays[..plays.size - 1], plain, place) }
}

proof fn places_give_arrivals(arrangement: Arrangement, places: [Int], arrivals: [Arrival]) {
  spec plain = arrangement.form.order()

  require are_first_places(places, plain, plain.size)
  require arrivals.size == places.size and every nth, arrival in arrivals {
    arrival.bar == plain[places[nth]]
      and arrival.previous == bar_before(arrangement.plays, plain, places[nth])
  }

  claim are_arrivals(arrivals, arrangement.order())

  prove every bar: Int {
    arrangement.order().has(bar) == (first_place(plain, bar) < plain.size)
  }

  prove every bar in arrangement.order() {
    any arrival in arrivals { arrival.bar == bar }
  }

  prove every arrival in arrivals {
    arrival.previous == previous_of(arrangement.order(), arrival.bar)
  }

  prove every nth, arrival in arrivals {
    if arrival.previous is some(previous) {
      any earlier in 0..nth { arrivals[earlier].bar == previous }
    }
  } by {
    last_is_played_before(arrangement.plays, plain, places[nth])
  }
}
