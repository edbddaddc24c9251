import ../chord_chart { Chart }
import ./drafts { Fillings, Parts, typed_in_full }
import ./helpers { expect_read_back, played }

fn rewritten(source: Str) -> Text { Chart.read(source).write() }

test "a chart is written with its bar lines aligned" {
  source = """

    Title:  Slow Train
    key: B♭ major


    Intro: N.C.|F7||
    # horns in
    [Verse]
    ||:B♭Δ7|%|Cm7 . F7/A|
    1,2. Eb:|3. F///|Bb
    # fade

    """
  expected = """
    Title:  Slow Train
    Key: Bb

    [Intro]
    |  N.C.     | F7         ||
    # horns in
    [Verse]
    |: BbΔ7     | %           | Cm7 / F7/A |
    |  1,2. Eb :| 3. F / / /  | Bb         |
    # fade

    """
  expect rewritten(source) == expected
}

test "a count ends its row" {
  expect rewritten("|: C :| 3x F | G") == "|: C :| x3\n|  F  | G |\n"
}

test "a count is written with no leading zero" { expect rewritten("|: C :| x03") == "|: C :| x3\n" }

test "a repeat sign takes the place of a double line" {
  expect rewritten("| C || |: F :|") == "| C |: F :|\n"
}

test "an ending's mark is written in one way" {
  expect rewritten("|: C |1.-3., 5. D :|4. E :|") == "|: C | 1-3,5. D :| 4. E :|\n"
}

test "a bar that's wider than a page doesn't widen the others" {
  wide = "C ".repeat(50)
  expect rewritten("| {wide}| F |\n| Am | G |") == "| {wide}| F |\n| Am | G |\n"
}

test "what's written reads back as the same bars" (parts: Parts, fillings: Fillings) {
  expect_read_back(Chart.read(typed_in_full(parts, fillings)))
}

test "the nth bar of every row ends in the same column" (parts: Parts, fillings: Fillings) {
  var columns = List<Int>()
  for row in rewritten(typed_in_full(parts, fillings)).lines() {
    if not row.starts_with("|") { continue }
    chars = row.char_list()
    var nth = 0
    for column, c in chars {
      if c != '|' or chars.get(column + 1) == '|' { continue }
      if nth == columns.size { columns.push(column) }
      expect column == columns[nth]
      nth += 1
    }
  }
}

// Pieces of the notation, to be strung together in any order.
const scraps: List<Text> = [
  " | C ", " | F#m7/A ", "|: G ", " Bb :|", "|", "||", "|:", ":|", " ", "\n", "\n", " 1. ", " 2. ",
  "1,2.", " x3", " % ", "/", " . ", "N.C.", "[A]", "B: ", "Key: D\n", "#", "5", "b7", ":", "\r",
]

test "any text that can be read can be rewritten" (picks: List<u8>) {
  source = picks.map(pick => scraps[Int(pick) % scraps.size]).join("")

  // Its starts are tried too, since most long texts have a mistake somewhere.
  for size in 0..=min(source.size, 80) { expect_refused_or_read_back("| N.C. " + source[..size]) }
}

fn expect_refused_or_read_back(source: [u8]) {
  chart = Chart.read(source) catch _ { return }
  expect_read_back(chart)
}

// What can't be seen, and what the reader of lines goes by.
const odd_texts: List<Text> = [
  "",
  " ",
  "\u{a0}",
  "\u{b}",
  "\u{c}",
  "\u{200b}",
  "\u{feff}",
  "\r",
  "[",
  "]",
  ":",
  "|",
  "#",
  "4",
  "x",
  "A",
  "Key",
]

// A byte order mark with another inside it.
const spliced_mark: List<u8> = [0xef, 0xef, 0xbb, 0xbf, 0xbb, 0xbf]

test "an odd heading, field or comment reads back, or else is refused" {
  (before, after) =
    each(("", ": | C |"), ("[", "] | C |"), ("", ": D\n| C |"), ("A:", "\n| C |"), ("| C |\n#", ""))
  odd_scraps = odd_texts.map(text => copy text.bytes) + [spliced_mark]
  for a in odd_scraps {
    for b in odd_scraps {
      for c in odd_scraps {
        expect_refused_or_read_back(concat([before, a, b, c, after]))
      }
    }
  }
}

test "a name that wouldn't read back is refused" {
  expect played("\u{a0}: | C |") == "unknown_symbol at 1:2"
  expect played("\u{200b}: | C |") == "unknown_symbol at 1:1"
  expect played(concat(["Ke", spliced_mark, "y: D\n| C |"])) == "not_utf8 at 1:3"
}
