// Generated charts. Some have stray signs, and so may have mistakes.

import ../music/notes { Letter, Note, Sharps }

pub type Pass = Int where 1 <= it <= 4

pub data DraftBar { opens: Bool, passes: List<Pass>, closes: Bool, count: Pass? }

// A plain bar, a whole repeat or a stray sign. Signs that were drawn one at a time would seldom
// match.
pub type Part = plain | repeat(Pass, Pass?) | endings(Pass, List<Bool>, Bool) | stray(DraftBar)
pub type Parts = List<Part> where 1 <= it.size <= 8

pub const plain_bar = DraftBar { opens: false, passes: [], closes: false, count: none }

pub fn draft_of(parts: [Part]) -> List<DraftBar> { parts.flat_map(part => bars_of_part(part)) }

fn bars_of_part(part: Part) -> List<DraftBar> {
  match part {
    :plain => [plain_bar]
    :stray(bar) => [bar]
    :repeat(size, count) => List.filled_by(size, i => {
      DraftBar { opens: i == 0, passes: [], closes: i == size - 1, count }
    })
    :endings(size, takes_second, last_closes) => {
      var bars = List.filled_by(size, i => DraftBar { ..plain_bar, opens: i == 0 })
      var first: List<Pass> = [1], second = List<Pass>()
      for pass in 2..=4 {
        is_second = takes_second.get(pass - 2) else break
        if is_second { second.push(pass) } else { first.push(pass) }
      }

      bars.push(DraftBar { ..plain_bar, passes: first })
      bars.push(DraftBar { ..plain_bar, closes: true })
      if not second.is_empty() {
        bars.push(DraftBar { ..plain_bar, passes: second, closes: last_closes })
      }

      bars
    }
  }
}

// Types the draft with a bar on each line, so that a line number says which bar it is.
pub fn typed(draft: [DraftBar]) -> Text {
  var text = ""
  for bar in draft { text.add("{typed_bar(bar, "C")}\n") }
  text
}

pub fn typed_bar(bar: DraftBar, chords: Str) -> Text {
  var text: Text = if bar.opens { "|: " } else { "| " }
  if not bar.passes.is_empty() { text.add("{bar.passes.map(pass => "{pass}").join(",")}. ") }
  text.add("{chords} {if bar.closes { ":|" } else { "|" }}")
  if bar.closes and bar.count is some(count) { text.add(" x{count}") }
  text
}

pub data DraftNote { letter: Letter, sharps: Sharps }

pub table Quality | typed: Str {
  major           | ""
  minor           | "m7"
  seventh         | "7(b9)"
  power           | "5"
  six_nine        | "6/9"
  added           | "(9)"
  diminished      | "°7"
}

pub data DraftChord { root: DraftNote, quality: Quality, bass: DraftNote? }

// What's in a bar, and what comes before it.
pub type Filling = chords(DraftChord, DraftChord?) | simile | silence
pub type Gap = same_row | new_row | double_line | heading | comment
pub type Fillings = List<(Gap, Filling)> where 1 <= it.size <= 12

fn typed_note(note: DraftNote) -> Text {
  Note { step: :letter(note.letter), sharps: note.sharps }.name()
}

fn typed_chord(chord: DraftChord) -> Text {
  bass = chord.bass.map(note => "/{typed_note(note)}") else ""
  "{typed_note(chord.root)}{chord.quality.typed}{bass}"
}

// The second ending needs a :| just if it's taken before the last pass.
pub fn without_mistakes(part: Part) -> Part {
  match part {
    :stray(_) => :plain
    :endings(size, takes_second, _) => {
      before_last = takes_second.first_items(max(min(takes_second.size, 3) - 1, 0))
      :endings(size, takes_second, before_last.has(true))
    }
    else => part
  }
}

// Types a chart that has no mistakes, and uses the fillings in turn.
pub fn typed_in_full(parts: [Part], fillings: Fillings) -> Text {
  var text = "", is_after_close = false
  for index, bar in draft_of(parts.map(part => without_mistakes(part))) {
    (gap, filling) = fillings[index % fillings.size]
    content: Text = match filling {
      :chords(first, none) => typed_chord(first)
      :chords(first, some(second)) => "{typed_chord(first)} / {typed_chord(second)}"
      :simile if index > 0 => "%"
      :simile | :silence => "N.C."
    }

    // On one row, two bars share a stroke.
    if gap is :same_row | :double_line and not is_after_close { text = text.trim_suffix("|") }
    text.add(match gap {
      :same_row => " "
      :double_line => " |"
      :new_row => "\n"
      :heading => "\n\nPart {index}: "
      :comment => "\n# horns | in\n"
    })

    text.add(typed_bar(bar, content))
    is_after_close = bar.closes
  }

  text
}

// Returns a copy of the text for each place that's outside a comment, with the mark put in there.
pub fn with_mark_at_each_place(source: Str, mark: Str) -> List<Text> {
  var texts = List<Text>()
  for at in 0..=source.size {
    before = source.slice(0, at) else continue
    is_in_comment = before.split('\n').last()?.starts_with("#") else false
    if not is_in_comment { texts.push("{before}{mark}{source[at..]}") }
  }

  texts
}
