import ./form { Run }

// It plays the bars 0 1 0 1 2 3.
fn sample() -> Arrangement {
  var form = Form.new()
  _ = form.add(Run { body: Span { start: 0, end: 2 }, times: 2 })
  _ = form.add(Run { body: Span { start: 2, end: 4 }, times: 1 })
  Arrangement.of(form)
}

test "passages are played where they're put in, in turn" {
  var arrangement = sample()
  expect arrangement.playing_order() == [0, 1, 0, 1, 2, 3]

  expect arrangement.insert(5, Passage { lead: Span { start: 1, end: 2 }, from: 4, to: 5 }, 2)
  expect arrangement.insert(5, Passage { trail: Span { start: 0, end: 1 } }, 1)
  expect arrangement.insert(6, Passage { from: 0, to: 4 }, 0)
  expect arrangement.playing_order() == [0, 1, 0, 1, 2, 1, 2, 1, 2, 0, 3]
  expect arrangement.played_count == 11
}

test "a passage that would make 2^63 bars is left out" {
  var arrangement = sample()
  bar = Passage { from: 0, to: 1 }
  expect not arrangement.insert(6, bar, Int.max_value() - 5) and arrangement.played_count == 6
  expect arrangement.insert(6, bar, Int.max_value() - 6)
  expect arrangement.played_count == Int.max_value()
}

fn arrivals_of(arrangement: Arrangement) -> List<(Size?, Size)> {
  arrangement.arrivals().map(arrival => (arrival.previous, arrival.bar))
}

test "a bar is reached from the last passage before it that plays anything" {
  var arrangement = sample()
  expect arrivals_of(arrangement) == [(none, 0), (0, 1), (1, 2), (2, 3)]

  expect arrangement.insert(4, Passage { from: 0, to: 3 }, 4_000_000_000)
  expect arrangement.insert(4, Passage { from: 0, to: 2 }, 0)
  expect arrangement.insert(5, Passage { lead: Span { start: 0, end: 2 } }, 1)
  expect arrivals_of(arrangement) == [(none, 0), (0, 1), (0, 2), (1, 3)]

  expect arrangement.insert(5, Passage { from: 4, to: 5, trail: Span { start: 0, end: 1 } }, 1)
  expect arrivals_of(arrangement) == [(none, 0), (0, 1), (0, 2), (0, 3)]
}
