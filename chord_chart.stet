// Reads a typed chord chart, unfolds it into played bars, and rewrites it in another key, as
// numbers or with similes.

// A panic would end the archive program.
must not panic

part rewriting

import ./chart/arrangement { Arrangement }
import ./chart/band { band_starts_at_top, plays_just, source_of }
import ./chart/calls { arrange }
import ./chart/playable { has_mistake }
import ./chart/layout { is_written }
import ./chart/mistakes { Mistake, Position, Problem }
import ./chart/reader {
  copy_has_heading, is_copy_of, is_writable, read_sheet, rewritten_is_writable,
  similes_are_writable,
}
import ./chart/sheet { Bar, Sheet, Symbol, only_chords_differ, outline_of, section_of }
import ./chart/similes { add_similes, has_added_similes, similes_change_no_sound, symbols_at }
import ./chart/song {
  are_same_song, has_enclosed_call, has_heading_mistake, is_playable_song, no_call_is_enclosed,
  only_calls_are_refused, signs_and_headings_decide_song, song_order, song_plays_every_bar,
}
import ./chart/spaces { with_plain_spaces }
import ./chart/writer { write_sheet }
import ./music/chords { Chord }
import ./music/keys { Key, read_key }
import ./music/rules { is_moved, is_numbered, is_spelled }
import ./music/spelling { in_numbers, transpose }

// A chart that has been read and found playable.
pub type Chart { sheet: Sheet, arrangement: Arrangement }
  claim plays_just(@arrangement.order(), 0, @sheet.bars.size)
  claim is_playable_song(@sheet) and @arrangement.order() == song_order(@sheet)
  claim is_writable(@sheet) and @arrangement.order().first() == 0

// `section` is empty before the first heading, and `at` is where the bar is written in the text
// that was read. The section and the symbols are borrowed from the chart, so don't free that first.
pub data PlayedBar { section: Str, at: Position, symbols: [Symbol] }

// It has the position and the section of that written bar.
spec fn PlayedBar.is_placed_as(self, bars: [Bar], index: Int) -> Bool {
  bars.get(index)?.at == @at and @section == section_of(bars, index)
}

// It's the written bar at that place in the order, with its own symbols or those that its % copies.
spec fn PlayedBar.is_nth_of(self, bars: [Bar], order: [Int], nth: Int) -> Bool {
  order.get(nth) is some(index)
    and @is_placed_as(bars, index)
    and bars.get(source_of(bars, order, nth)) is some(source)
    and @symbols == source.symbols
}

// Why a chart can't be rewritten.
pub table Refusal | message: Str {
  no_key          | "the chart has no Key: line"
  unknown_key     | "the new key isn't a major or minor key, such as Bb or F#m"
  other_mode      | "a major chart needs a major key, such as G, and a minor one a minor key, such as Gm"
}

// Reads a chart from the bytes of its file, or fails with a mistake that it has.
export fn Chart.read(source: [u8]) -> Chart fails Mistake {
  claim terminates

  // If its typing can be read, a chart is refused just when a sign or a heading is at fault, or it
  // has too many bars to count. The mistake is one that it has, at the position that was read for
  // that sign or heading.
  claim if read_sheet(source) returns page {
    succeeds == (is_playable_song(page) and not has_enclosed_call(page))
      and (if succeeds { result.sheet == page })
      and if fails mistake {
        has_mistake(page.bars, mistake) or has_heading_mistake(page.bars, outline_of(page), mistake)
      }
  }

  // A text that was written for a chart's sheet is accepted, and has that sheet's lines, bars and
  // signs.
  claim every page: Sheet {
    if is_written(source, page) and is_writable(page) and is_playable_song(page) {
      succeeds and is_copy_of(result.sheet, page)
    }
  }

  sheet = read_sheet(source)
  prove every page: Sheet {
    if is_copy_of(sheet, page) { is_playable_song(sheet) == is_playable_song(page) }
  } by {
    signs_and_headings_decide_song(sheet, page)
  }

  proof no_call_is_enclosed(sheet)
  arrangement = arrange(sheet)
  proof only_calls_are_refused(sheet)
  proof band_starts_at_top(sheet.bars)
  proof song_plays_every_bar(sheet.bars, outline_of(sheet), outline_of(sheet).size)
  Chart { sheet, arrangement }
}

// Says what's wrong, in words for whoever typed the chart.
export fn describe_problem(problem: Problem) -> Str { problem.message }

export fn describe_refusal(refusal: Refusal) -> Str { refusal.message }

// Returns the chart's key, such as Bb or F#m, or none if it has no Key line.
export fn Chart.key_name(self) -> Text? {
  claim (result is none) == (@sheet.key is none)
  claim if result is some(name) and @sheet.key is some(key) { name == key.text() }

  @sheet.key.map(key => key.name())
}

// Returns how many bars are played, without unfolding them.
export fn Chart.played_count(self) -> Int { @arrangement.played_count }

// Returns the bars in playing order, or none if there are more than `max_bars`. A slip such as
// x4000000000 would otherwise take all of the caller's memory.
export fn Chart.unfold(self, max_bars: Int) -> List<PlayedBar>? {
  claim (result is none) == (@played_count() > max_bars)
  claim if result is some(bars) {
    bars.size == @played_count() and every bar in @sheet.bars {
      any played in bars { played.at == bar.at }
    }
  }

  // They're the bars that a band plays, in its order, and none of them is blank.
  claim if result is some(bars) { bars.size == song_order(@sheet).size }
  claim if result is some(bars) {
    every nth, played in bars {
      played.is_nth_of(@sheet.bars, song_order(@sheet), nth) and not played.symbols.is_empty()
    }
  }

  if @arrangement.played_count > max_bars { return none }

  var written = List<PlayedBar>(), section: Str = ""
  for done, bar in @sheet.bars {
    invariant written.size == done and section == section_of(@sheet.bars, done - 1)

    // No % has been given its symbols yet.
    invariant every i, each_bar in written {
      each_bar.is_placed_as(@sheet.bars, i) and each_bar.symbols == @sheet.bars[i].symbols
    }

    if bar.heading() is some(name) { section = name }
    written.push(PlayedBar { section, at: bar.at, symbols: bar.symbols })
  }

  order = @arrangement.playing_order()
  var played = List<PlayedBar>()
  for done, index in order {
    invariant played.size == done and every i, each_bar in played {
      each_bar.is_nth_of(@sheet.bars, order, i)
        and not each_bar.symbols.is_empty()
        and each_bar.symbols == written[order[i]].symbols
    }

    invariant every i, each_bar in written {
      each_bar.is_placed_as(@sheet.bars, i)
        and (each_bar.symbols == @sheet.bars[i].symbols
          or (@sheet.bars[i].is_simile and order[..done].has(i)))
    }

    // A % takes its symbols the first time that it's reached, and keeps them. So after a |: it
    // copies the bar on its left, and at the start of any ending, the last bar before the endings.
    if written[index].symbols.is_empty() and played.last() is some(before) {
      written[index].symbols = before.symbols
    }

    played.push(written[index])
  }

  played
}

// Returns the chart in letters, in a key such as Bb or F#m. Its bars keep their positions.
export fn Chart.in_key(self, key_name: [u8]) -> Chart fails Refusal {
  spec asked = read_asked_key(key_name)
  claim succeeds == (@sheet.key is some(a) and asked is some(b) and a.mode == b.mode)
  claim if succeeds and @sheet.key?.sounding() is some(a) and asked is some(b) {
    result.sheet.key == b.written()
      and identical(result.arrangement, @arrangement)
      and only_chords_differ(
        @sheet,
        result.sheet,
        (before, after) => is_moved(before, a, after, b) and is_spelled(after, b),
      )
  }

  from = @sheet.key?.sounding() else fail :no_key
  to = read_asked_key(key_name) else fail :unknown_key

  // For a chart in Am, C could mean C minor or the relative major.
  if to.mode != from.mode { fail :other_mode }

  var sheet = @sheet.map_chords(chord => transpose(chord, from, to))
  sheet.key = to.written()
  proof rewritten_is_writable(@sheet, sheet, false)
  proof signs_and_headings_decide_song(@sheet, sheet)
  Chart { sheet, arrangement: @arrangement }
}

fn read_asked_key(name: [u8]) -> Key? { read_key(try with_plain_spaces(name).utf8())?.sounding() }

// Returns the chart with its notes numbered by their place in the scale. It keeps its key, so it
// can be put back in letters.
export fn Chart.in_numbers(self) -> Chart fails Refusal {
  claim succeeds == (@sheet.key is not none)
  claim if succeeds and @sheet.key?.sounding() is some(own) {
    result.sheet.key == own.written()
      and identical(result.arrangement, @arrangement)
      and only_chords_differ(
        @sheet,
        result.sheet,
        (before, after) => is_moved(before, own, after, own) and is_numbered(after, own),
      )
  }

  key = @sheet.key?.sounding() else fail :no_key
  var sheet = @sheet.map_chords(chord => in_numbers(chord, key))
  sheet.key = key.written()
  proof rewritten_is_writable(@sheet, sheet, true)
  proof signs_and_headings_decide_song(@sheet, sheet)
  Chart { sheet, arrangement: @arrangement }
}

// Returns the chart with a % for each bar that's the same as the one written before it, unless it
// begins a section or a repeat, it begins with a beat, or a % there would be played as other
// chords. Its bars keep their positions.
export fn Chart.with_similes(self) -> Chart {
  claim has_added_similes(@sheet, result.sheet, song_order(@sheet))
  claim identical(result.arrangement, @arrangement)

  sheet = add_similes(@sheet, @arrangement)
  proof similes_are_writable(@sheet, sheet)
  proof signs_and_headings_decide_song(@sheet, sheet)
  Chart { sheet, arrangement: @arrangement }
}

// Writes the chart afresh, with its bar lines aligned. `read` accepts what this writes.
export fn Chart.write(self) -> Text {
  claim is_written(result, @sheet)

  write_sheet(@sheet)
}
