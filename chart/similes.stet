// Writes % for a bar that's the same as the one before it.

import ./arrangement { Arrangement }
import ./sheet { Bar, Sheet }

pub fn add_similes(sheet: Sheet, arrangement: Arrangement) -> Sheet {
  copied = find_copied(sheet.bars, arrangement)
  bars = List.filled_by(sheet.bars.size, index => {
    bar = sheet.bars[index]
    if can_be_simile(sheet.bars, copied, index) {
      Bar { ..bar, symbols: [], is_simile: true }
    } else {
      bar
    }
  })

  Sheet { key: sheet.key, bars, below: sheet.below }
}

// A % is played as the bar that the band comes from, which at an ending or after one may not be the
// bar that's written before it. So a bar has to be the same as both.
fn can_be_simile(bars: [Bar], copied: [Size], index: Size) -> Bool {
  require index < bars.size

  bar = bars[index]
  index > 0
    and bar.heading() is none
    and bar.symbols == bars[source_in(bars, copied, index - 1)].symbols
    and bar.symbols == bars[copied[index]].symbols
}

// Returns, for each bar, the one whose symbols a % would stand for there.
fn find_copied(bars: [Bar], arrangement: Arrangement) -> List<Size> {
  var copied = List<Size>.filled(bars.size, 0)
  for arrival in arrangement.arrivals() {
    if arrival.previous is some(previous) {
      copied[arrival.bar] = source_in(bars, copied, previous)
    }
  }

  copied
}

// Returns the bar whose symbols this one is played with.
fn source_in(bars: [Bar], copied: [Size], index: Size) -> Size {
  require index < bars.size and copied.size == bars.size

  if bars[index].is_simile { copied[index] } else { index }
}
