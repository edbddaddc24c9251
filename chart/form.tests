type Few = Int where 0 <= it <= 3
type Runs = List<(Few, Few, Few, Few, Few)> where it.size <= 6

fn span_of(start: Size, size: Size) -> Span { Span { start, end: start + size } }

// Its spans may be empty, or overlap.
fn form_of(runs: Runs) -> Form {
  var form = Form.new()
  for (body, body_size, ending, ending_size, again) in runs {
    run = Run {
      body: span_of(body, body_size),
      ending: span_of(ending, ending_size),
      times: again + 1,
    }

    expect form.add(run)
  }

  form
}

test "the bar at a place is the one that unfolding puts there" (runs: Runs) {
  form = form_of(runs)
  expect List.filled_by(form.played_count, place => form.bar_at(place)) == form.playing_order()
}

test "the first places are those where unfolding has a new bar" (runs: Runs) {
  form = form_of(runs)
  order = form.playing_order()
  places = List.filled_by(order.size, place => place)
  expect form.first_places() == places.filter(place => order.find(order[place]) == place)
}

test "places are found in a form that's too long to unfold" {
  var form = Form.new()
  expect form.add(Run { body: span_of(0, 1), ending: span_of(1, 1), times: 4_000_000_000 })
  expect form.add(Run { body: span_of(0, 1), ending: span_of(2, 1), times: 1 })
  expect form.first_places() == [0, 1, 8_000_000_001]
  expect form.bar_at(7_999_999_999) == 1 and form.bar_at(8_000_000_000) == 0
}
