// The steps of similes.stet's claims.

part of similes

// The bar whose symbols a % in this one would stand for.
spec fn copied_by(bars: [Bar], order: [Int], index: Int) -> Int {
  source_of(bars, order, first_place(order, index) - 1)
}

proof fn same_symbols_at(before: Sheet, after: Sheet, order: [Int], place: Int) {
  require has_added_similes(before, after, order)
  decreases place + 1
  claim symbols_at(after.bars, order, place) == symbols_at(before.bars, order, place)

  if order.get(place) is some(index) {
    same_symbols_at(before, after, order, first_place(order, index) - 1)
  }
}
