// Writes % for a bar that's the same as the one before it.

part proofs/similes

import ../music/chords { chord_reads_back }
import ./arrangement { Arrangement }
import ./band { plays_just, source_of }
import ./form { first_place }
import ./sheet { Bar, Sheet, Symbol, only_similes_differ }

// What's played at a place in the order.
pub spec fn symbols_at(bars: [Bar], order: [Int], place: Int) -> [Symbol] {
  bar = bars.get(source_of(bars, order, place)) else return []
  bar.symbols
}

// The bar begins no section or repeat, doesn't begin with a beat, and is the same as both the bar
// that's written before it and the one that the band first reaches it from.
pub spec fn gets_simile(bars: [Bar], order: [Int], index: Int) -> Bool {
  0 < index < bars.size
    and bars[index].heading() is none
    and bars[index].opens is none
    and bars[index].symbols.first() is not some(:beat)
    and bars[index].symbols == symbols_at(bars, order, first_place(order, index - 1))
    and bars[index].symbols == symbols_at(bars, order, first_place(order, index) - 1)
}

// Just those bars have become %, and nothing else has changed.
pub spec fn has_added_similes(before: Sheet, after: Sheet, order: [Int]) -> Bool {
  only_similes_differ(before, after) and every index, bar in before.bars {
    after.bars[index].is_simile == (bar.is_simile or gets_simile(before.bars, order, index))
  }
}

pub fn add_similes(sheet: Sheet, arrangement: Arrangement) -> Sheet {
  proved require plays_just(arrangement.order(), 0, sheet.bars.size)
  claim has_added_similes(sheet, result, arrangement.order())

  copied = find_copied(sheet.bars, arrangement)
  bars = List.filled_by(sheet.bars.size, index => {
    bar = sheet.bars[index]
    if can_be_simile(sheet.bars, copied, index) {
      Bar { ..bar, symbols: [], is_simile: true }
    } else {
      bar
    }
  })

  prove every index in 0..sheet.bars.size {
    source_in(sheet.bars, copied, index)
      == source_of(sheet.bars, arrangement.order(), first_place(arrangement.order(), index))
  }

  prove every index in 0..sheet.bars.size {
    can_be_simile(sheet.bars, copied, index) == gets_simile(sheet.bars, arrangement.order(), index)
  }

  Sheet { key: sheet.key, bars, below: sheet.below }
}

// A % is played as the bar that the band comes from, which at an ending or after one may not be the
// bar that's written before it. So a bar has to be the same as both. Players come round to a |:
// from another bar, and a first beat carries on another chord each time, so they'd misread a % for
// either.
fn can_be_simile(bars: [Bar], copied: [Size], index: Size) -> Bool {
  proved require index < bars.size and copied.size == bars.size
  proved require every source in copied { source < bars.size }

  bar = bars[index]
  index > 0
    and bar.heading() is none
    and bar.opens is none
    and bar.symbols.first() is not some(:beat)
    and bar.symbols == bars[source_in(bars, copied, index - 1)].symbols
    and bar.symbols == bars[copied[index]].symbols
}

// Returns, for each bar, the one whose symbols a % would stand for there.
fn find_copied(bars: [Bar], arrangement: Arrangement) -> List<Size> {
  spec order = arrangement.order()

  proved require plays_just(order, 0, bars.size)
  claim result.size == bars.size and every index, source in result {
    source < bars.size and source == copied_by(bars, order, index)
  }

  arrivals = arrangement.arrivals()
  var copied = List<Size>.filled(bars.size, 0)
  for done, arrival in arrivals {
    invariant every index, source in copied {
      source == copied_by(bars, order, index)
        or (source == 0 and every nth in 0..done { arrivals[nth].bar != index })
    }

    if arrival.previous is some(previous) {
      copied[arrival.bar] = source_in(bars, copied, previous)
    }
  }

  copied
}

// Returns the bar whose symbols this one is played with.
fn source_in(bars: [Bar], copied: [Size], index: Size) -> Size {
  require index < bars.size and copied.size == bars.size

  if bars[index].is_simile { copied[index] } else { index }
}

// The band plays the same symbols at every place, so no more bars can get a %.
pub proof fn similes_change_no_sound(before: Sheet, after: Sheet, order: [Int]) {
  require has_added_similes(before, after, order)

  claim every place in -1..order.size + 1 {
    symbols_at(after.bars, order, place) == symbols_at(before.bars, order, place)
  } by {
    same_symbols_at(before, after, order, place)
  }

  claim every index, bar in after.bars {
    bar.is_simile or not gets_simile(after.bars, order, index)
  }
}

// Comparing two symbols of a chart is comparing what the library writes for them.
pub proof fn symbols_match_as_written(one: Symbol, other: Symbol) {
  require every symbol in [one, other] {
    if symbol is :chord(chord) { chord.is_writable() }
  }

  claim if one.name() returns name { (name == other.text()) == (one == other) }

  if one.name() returns name and name == other.text() and (one, other) is (:chord(a), :chord(b)) {
    chord_reads_back(a, name)
    chord_reads_back(b, name)
  }
}
