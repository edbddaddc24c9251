// What a caller can rely on across several calls: a rewritten chart is played as its source is.

part of chord_chart

// Whatever chart is written, the text can be read. It has the same key, lines, bars and signs, and
// unfolds to as many bars, with the same chords and sections in the same order.
pub proof fn written_chart_reads_back(chart: Chart, text: Text, max_bars: Int) {
  require chart.write() returns _ and text == chart.write()

  claim not (Chart.read(text) fails)
  claim if Chart.read(text) returns again {
    is_copy_of(again.sheet, chart.sheet)
      and are_played_alike(chart.unfold(max_bars), again.unfold(max_bars), (a, b) => a == b)
  }

  if Chart.read(text) returns again {
    prove every index in 0..chart.sheet.bars.size {
      chart.sheet.bars[index].heading() == again.sheet.bars[index].heading()
    } by {
      copy_has_heading(again.sheet, chart.sheet, index)
    }

    same_play(chart.sheet, again.sheet)
  }
}

// In every played bar of a transposed chart, each chord has moved as far as the key has.
pub proof fn transposed_chart_plays_alike(chart: Chart, key_name: [u8], max_bars: Int) {
  claim if chart.in_key(key_name) returns moved {
    chart.sheet.key?.sounding() is some(from)
      and moved.sheet.key?.sounding() is some(to)
      and are_played_alike(
        chart.unfold(max_bars),
        moved.unfold(max_bars),
        (a, b) => is_moved(a, from, b, to),
      )
  }

  if chart.in_key(key_name) returns moved { same_play(chart.sheet, moved.sheet) }
}

// In every played bar of a numbered chart, each chord sounds as it did.
pub proof fn numbered_chart_plays_alike(chart: Chart, max_bars: Int) {
  claim if chart.in_numbers() returns numbered {
    chart.sheet.key?.sounding() is some(key)
      and are_played_alike(
        chart.unfold(max_bars),
        numbered.unfold(max_bars),
        (a, b) => is_moved(a, key, b, key),
      )
  }

  if chart.in_numbers() returns numbered { same_play(chart.sheet, numbered.sheet) }
}

// A chart with similes unfolds to the very same bars, with their chords, sections and positions.
pub proof fn chart_with_similes_plays_alike(chart: Chart, max_bars: Int) {
  claim if chart.with_similes() returns rewritten {
    rewritten.unfold(max_bars) == chart.unfold(max_bars)
  }

  if chart.with_similes() returns rewritten {
    similes_change_no_sound(chart.sheet, rewritten.sheet, song_order(chart.sheet))
    if chart.unfold(max_bars) returns some(before)
        and rewritten.unfold(max_bars) returns some(after) {
      same_sections(chart.sheet.bars, rewritten.sheet.bars)
      prove every place, bar in before { after[place].symbols == bar.symbols } by {
        prove bar.symbols == symbols_at(chart.sheet.bars, song_order(chart.sheet), place)
        prove after[place].symbols
          == symbols_at(rewritten.sheet.bars, song_order(chart.sheet), place)
      }

      prove every place, bar in before { after[place] == bar }
    }
  }
}

pub proof fn second_similes_change_nothing(chart: Chart) {
  claim if chart.with_similes() returns once and once.with_similes() returns twice {
    twice.sheet == once.sheet and identical(twice.arrangement, once.arrangement)
  }

  if chart.with_similes() returns once {
    similes_change_no_sound(chart.sheet, once.sheet, song_order(chart.sheet))
  }
}

// Both are over the caller's limit, or else they have the same sections, beats and silences, and
// each pair of chords in the same place is related as the function says.
spec fn are_played_alike(
  before: List<PlayedBar>?,
  after: List<PlayedBar>?,
  are_related: pure fn(Chord, Chord) -> Bool,
) -> Bool {
  one = before else return after is none
  other = after else return false
  one.size == other.size and every i, bar in one {
    other[i].section == bar.section
      and other[i].symbols.size == bar.symbols.size
      and every j, symbol in bar.symbols {
        match (symbol, other[i].symbols[j]) {
          (:chord(a), :chord(b)) => are_related(a, b)
          (a, b) => a == b
        }
      }
  }
}

proof fn same_play(sheet: Sheet, rewritten: Sheet) {
  spec one = sheet.bars
  spec other = rewritten.bars

  require are_same_song(sheet, rewritten)
  require every i, bar in one {
    bar.is_simile == other[i].is_simile and bar.heading() == other[i].heading()
  }

  spec order = song_order(sheet)
  claim song_order(rewritten) == order
  claim every index in 0..one.size { section_of(one, index) == section_of(other, index) }
  claim every nth in 0..order.size { source_of(one, order, nth) == source_of(other, order, nth) }

  signs_and_headings_decide_song(sheet, rewritten)
}

proof fn same_sections(one: [Bar], other: [Bar]) {
  require one.size == other.size and every i, bar in one { bar.heading() == other[i].heading() }
  claim every index in 0..one.size { section_of(one, index) == section_of(other, index) }
}
