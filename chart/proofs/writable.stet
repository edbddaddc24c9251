// What's true of every sheet that was read, and has to be for it to read back once it's written.

part of reader

pub spec fn is_writable(sheet: Sheet) -> Bool {
  not sheet.bars.is_empty()
    and are_filled(sheet.bars)
    and have_writable_lines(sheet.bars)
    and are_writable(sheet.below, false)
    and stage_after(sheet.bars) is not :refused
    and (sheet.key is not none) == sheet.bars[0].above.has(:key)
    and (have_chords_in(sheet.bars, true) or have_chords_in(sheet.bars, false))
}

// The chords are all in numbers, or all in letters. If it's none, there are no chords.
spec fn have_chords_in(bars: [Bar], has_numbers: Bool?) -> Bool {
  every bar in bars { has_chords_in(bar, has_numbers) }
}

spec fn has_chords_in(bar: Bar, has_numbers: Bool?) -> Bool {
  every symbol in bar.symbols {
    if symbol is :chord(chord) {
      chord.is_writable() and has_numbers == chord.root.is_number()
    }
  }
}

spec fn have_writable_lines(bars: [Bar]) -> Bool {
  every index, bar in bars { has_writable_lines(bar, index == 0) }
}

spec fn has_writable_lines(bar: Bar, is_first: Bool) -> Bool {
  are_writable(bar.above, is_first) and (bar.starts_row or bar.above.is_empty())
}

// Fields only come before the first bar.
pub spec fn are_writable(lines: [Line], is_first: Bool) -> Bool {
  every index, line in lines {
    match line {
      :blank => true
      :remark(text) => is_line(text) and (is_comment(text) or (is_first and is_field(text)))
      :heading(heading) => is_writable_heading(heading)
      :key => is_first and not lines[..index].has(:key)
    }
  }
}

// It has nothing that's taken out of a file, or replaced, before its lines are read.
pub spec fn is_clean(text: [u8]) -> Bool {
  has_plain_spaces(text) and every i, c in text {
    c is not '\r' | '\n' and not (c == 0xef and text.get(i + 1) == 0xbb and text.get(i + 2) == 0xbf)
  }
}

pub spec fn is_trimmed(text: [u8]) -> Bool {
  text.is_empty() or not (text[0].is_space() or text[text.size - 1].is_space())
}

pub spec fn is_line(text: [u8]) -> Bool {
  not text.is_empty() and is_clean(text) and is_trimmed(text)
}

// It could be written between a heading's brackets.
pub spec fn could_be_name(text: [u8]) -> Bool {
  is_clean(text) and is_trimmed(text) and not (text.has(']') or text.has('|'))
}

// Rewriting a sheet's chords, all in letters or all in numbers, leaves it writable.
pub proof fn rewritten_is_writable(before: Sheet, after: Sheet, has_numbers: Bool) {
  require is_writable(before) and (after.key is none) == (before.key is none)
  require only_chords_differ(
    before,
    after,
    (a, b) => b.quality == a.quality
      and b.root.is_number() == has_numbers
      and if b.bass is some(bass) { bass.is_number() == has_numbers },
  )
  claim is_writable(after)

  same_stage(before.bars, after.bars)
}

pub proof fn similes_are_writable(before: Sheet, after: Sheet) {
  require is_writable(before) and only_similes_differ(before, after)
  claim is_writable(after)

  same_stage(before.bars, after.bars)
}
