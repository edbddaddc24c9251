// A field is copied, and never played or transposed, so a line of chords mustn't pass for one.
// The same goes for a heading, so the generated lines are tried as headings too.

import ../chord_chart { Chart }
import ./helpers { bars_of, played, unfolded }

fn with_intro(text: Str) -> Text { "Key: Am\nIntro: {text}\n| Am | G |\n" }

test "an intro without bar lines is reported" {
  text = each(
    "Am G",
    "Am G x4",
    "Am - G - F",
    "Am-G-F",
    "Am, G",
    "Am / G /",
    "E7///",
    "N.C. E7",
    "Am %",
    "Am (x4)",
    "C-7 F7",
  )
  expect played(with_intro(text)) == "unknown_line at 2:8"
}

test "a comma or a hyphen at either end doesn't hide a line of chords" {
  expect played(with_intro(each("Am - G -", "- Am G", "Am, G,"))) == "unknown_line at 2:8"
  expect played(with_intro(each("Am,", "- Am", "-"))) == "Am|G"
}

test "an intro with only beats between its chords is reported" {
  expect played(with_intro(each("Am///G///", "Am/Dm/", "C/E//F//"))) == "unknown_line at 2:8"
}

test "an intro with bar lines is played and transposed" {
  chart = Chart.read(with_intro("|: Am G :| x4"))
  expect chart.played_count() == 6
  expect bars_of(chart.in_key("Cm")) == "Cm Bb|Cm Bb|Cm Bb|Cm Bb|Cm|Bb"
}

test "fields that only look like chords are copied" {
  fields = """
    Title: A Message To You
    Side: B2
    Original key: Bb
    Matrix: B-7
    Time: 4/4
    Takes: 1, 2
    """
  expect Chart.read("{fields}\nKey: Am\n| Am | G |").in_key("Cm").write()
    == "{fields}\nKey: Cm\n| Cm | Bb |\n"
}

test "a count with no chord is copied, and so are chords with other marks between them" {
  field = each("Chorus: x2", "Intro x2: Am", "Intro: Am – G", "Intro: Am; G")
  expect Chart.read("Key: Am\n{field}\n| Am | G |").in_key("Cm").write()
    == "Key: Cm\n{field}\n| Cm | Bb |\n"
}

type Kind = chord | count | other_item | stray

// Some chords have a hyphen or a comma of their own. No stray word could be a part of its neighbor.
table Word     | typed: Str  | kind: Kind {
  plain        | "G"         | :chord
  minor        | "Am"        | :chord
  hyphen       | "C-"        | :chord
  inner_hyphen | "Bb-7"      | :chord
  hyphen_bass  | "F#-/C#"    | :chord
  inner_comma  | "G7(b9,-5)" | :chord
  six_nine     | "E♭6/9"     | :chord
  slash        | "/"         | :other_item
  dot          | "."         | :other_item
  silence      | "N.C."      | :other_item
  bare_silence | "NC"        | :other_item
  simile       | "%"         | :other_item
  count        | "x4"        | :count
  count_after  | "4X"        | :count
  bracketed    | "(×12)"     | :count
  spaced       | "x 4"       | :count
  spaced_after | "(2 x)"     | :count
  direction    | "Coda"      | :stray
  initial      | "A."        | :stray
  number_chord | "1m"        | :stray
  lower_case   | "em"        | :stray
}

table Gap       | typed: Str {
  space         | " "
  tab           | "\t"
  no_break      | "\u{a0}"
  comma         | ","
  comma_space   | ", "
  hyphen        | "-"
  spaced_hyphen | " - "
  dash          | "--"
}

// The gap comes before the word, and the beats straight after it, if it's a chord.
type Beats = Int where 0 <= it <= 2
data Entry { gap: Gap, word: Word, beats: Beats }
type Entries = List<Entry> where 1 <= it.size <= 5

fn beats_of(entry: Entry) -> Int {
  if entry.word.kind == :chord { entry.beats } else { 0 }
}

fn are_chords(entries: [Entry]) -> Bool {
  kinds = entries.map(entry => entry.word.kind)
  entries.sum(entry => 1 + beats_of(entry)) >= 2 and kinds.has(:chord) and not kinds.has(:stray)
}

// Returns the name that's left if the entries are a heading's, and how many times it's played.
fn name_and_count(entries: [Entry]) -> ([Entry], Int) {
  [_, .., last] = entries else return (entries, 1)
  if last.gap is :comma | :hyphen | :dash { return (entries, 1) }
  match last.word {
    :count | :count_after | :spaced => (entries[..entries.size - 1], 4)
    :bracketed => (entries[..entries.size - 1], 12)
    else => (entries, 1)
  }
}

fn expect_reported_or_copied(entries: [Entry]) {
  var text = ""
  for index, entry in entries {
    if index > 0 { text.add(entry.gap.typed) }
    text.add("{entry.word.typed}{"/".repeat(beats_of(entry))}")
  }

  if are_chords(entries) {
    expect played(with_intro(text)) == "unknown_line at 2:8"
  } else {
    expect Chart.read(with_intro(text)).in_key("Cm").write()
      == "Key: Cm\nIntro: {text.replace("\u{a0}", " ")}\n| Cm | Bb |\n"
  }

  (name, count) = name_and_count(entries)
  for heading in ["[{text}]\n", "{text} :"] {
    answer = played("| Am |\n {heading} | G |")
    if heading.ends_with(":") and entries.all(entry => entry.word is :slash | :dot | :simile) {
      // With no letter or digit before its colon, the line is a row.
      expect answer == played("| Am |\n|{heading} | G |")
    } else if name.any(entry => entry.word.kind == :count) {
      expect answer == "bad_heading_count at 2:2"
    } else {
      expect answer
        == if are_chords(name) { "chords_in_heading at 2:2" } else { "Am" + "|G".repeat(count) }
    }
  }
}

test "a line of chords is reported, and any other field is copied" (entries: Entries) {
  for size in 1..=entries.size { expect_reported_or_copied(entries[..size]) }
}

test "every pair of words is reported or copied, whatever is between them" {
  for gap in Gap.all {
    entries = Word.all.map(word => Entry { gap, word, beats: 0 })
    for first in entries {
      for second in entries { expect_reported_or_copied([first, second]) }
    }
  }
}

test "a space after a beat makes no difference, unless it parts a chord from its bass" {
  beats = each("/", "//", "///")
  end = each("", "/", "/Dm")
  for first in Word.all.filter(word => word.kind == :chord) {
    for second in Word.all {
      // A hyphen at the end counts as a space.
      is_bass = beats == "/" and second is :plain | :hyphen and end == ""
      is_one_chord = is_bass and first != :hyphen_bass
      spaced = played(with_intro("{first.typed}{beats} {second.typed}{end}"))
      expect played(with_intro("{first.typed}{beats}{second.typed}{end}"))
        == if is_one_chord { "Am|G" } else { spaced }
    }
  }
}

test "a field with a slash that isn't a beat is copied" {
  expect played(with_intro(each("A/B", "- A/B,", "AC/DC", "N/A", "A/7", "12/3/68"))) == "Am|G"
}

const scraps: List<Text> = [
  " Am", " C-", " G7(b9,#11)", " ", " ", "7", "-", "/", "/", "/E", " .", " N.C.", " N.C", " NC",
]

// The reader of rows is the judge here, so that the two can't come to differ on what a bar holds.
test "what would be a bar of several symbols isn't copied as a field" (picks: List<u8>) {
  for size in 1..=min(picks.size, 8) {
    text = picks[..size].map(pick => scraps[Int(pick) % scraps.size]).join("").trim()
    row = Chart.read("| {text} |") catch _ { continue }
    symbols = unfolded(row)[0].symbols
    has_letters = symbols.any(symbol => symbol is :chord(chord) and not chord.root.is_number())
    if symbols.size >= 2 and has_letters {
      expect played(with_intro(text)) == "unknown_line at 2:8"
    }
  }
}
