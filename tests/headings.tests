// A heading only names a section, so an ending, chords or a key that's typed as one is reported.

import ../chord_chart { Chart }
import ./drafts { Parts, draft_of, typed }
import ./helpers { bars_of, played, sections_of }

fn in_repeat(heading: Str) -> Text { "Key: Am\n|: Am | G |\n{heading} F :|\n[2.] E7 |" }

test "a first ending that's typed as a heading is reported" {
  heading = each("[1.]", "[1]", "1:", "[1,3.]", "[1st ending]", "[First Ending]", "1st time:")
  expect played(in_repeat(heading)) == "bad_ending at 3:1"
}

test "another heading in a repeat is a name" {
  heading = each("[Verse 2]", "[2nd verse]", "[Descending]", "[Half time]")
  expect played(in_repeat(heading)) == "Am|G|F|Am|G|F|E7"
}

test "verses can be numbered like endings" {
  chart = Chart.read("Key: Am\n[1.] |: Am | G :|\n[2.] | F |\n[Ending] | Am |")
  expect bars_of(chart) == "Am|G|Am|G|F|Am"
  expect sections_of(chart) == ["1.", "1.", "1.", "1.", "2.", "Ending"]
}

test "a numbered verse can be called, but in a repeat the call is taken for an ending" {
  expect played("[1.] | C |\n[B] |: F | G :|\n[1.]") == "C|F|G|F|G|C"
  expect played("[1.] | C |\n[B] |: F |\n[1.]\n[Tag] | G :|") == "bad_ending at 3:1"
}

fn expect_ending(name: Str, is_ending: Bool) {
  for heading in ["[{name}]", "{name}:", "[ {name.upper_ascii()} ]\n"] {
    expect played(in_repeat(heading))
      == if is_ending { "bad_ending at 3:1" } else { "Am|G|F|Am|G|F|E7" }
  }
}

test "a name with a digit and no letter looks like an ending" {
  for name in ["2", "(1)", "1-3.", "1 & 2", "№ 10"] { expect_ending(name, true) }
  for name in ["1a", "1 é", "1st", "I."] { expect_ending(name, false) }
}

test "a name with no letter or digit needs its brackets, and doesn't look like an ending" {
  expect played(in_repeat(each("[***]", "[ *** ]\n"))) == "Am|G|F|Am|G|F|E7"
  expect played(in_repeat("***:")) == "unknown_symbol at 3:1"
}

test "so does one with an ending's words, if they're whole" {
  words = each("ending", "Ending", "1st time", "First  Time", "first\ttime", "1st\u{a0}time")
  for before in ["", "Horns, ", "(", "Verse-", "2 ", "s", "é"] {
    for after in ["", " only", ")", ".", " 1", "1", "s", "é"] {
      expect_ending("{before}{words}{after}", before is not "s" | "é" and after is not "s" | "é")
    }
  }
}

test "no other time is taken for the first" {
  expect_ending(each("21st time", "2nd time", "Last time", "First verse"), false)
}

test "the first such heading is the one that's reported" {
  expect played("|: C |\n[Dub] D |\n  [1.] E |\n[Out] F |\n[2.] G :|") == "bad_ending at 3:3"
}

test "such a heading doesn't hide an unmatched repeat" {
  expect played("|: C |\n[1.] F |{each("", ": G :|")}") == "unclosed_repeat at 1:1"
  expect played("| C |\n[1.] F :|") == "unopened_repeat at 2:8"
}

// Goes by the text alone, in which every bar is a C.
fn is_between_first_bar_and_close(before: Str, after: Str) -> Bool {
  [_, .., since_open] = before.split_text("|:").list() else return false
  (until_close, rest) = after.cut_text(":|")
  since_open.has('C')
    and not since_open.contains(":|")
    and rest is not none
    and not until_close.contains("|:")
}

test "wherever [1.] is put, it's reported before a repeat's first :|, or else is a name" (
  parts: Parts,
) {
  source = typed(draft_of(parts.first_items(4)))
  for at, c in source.bytes {
    if at > 0 and not c.is_space() { continue }
    (before, after) = (source[..at], source[at..])
    with_heading = "{before}\n[1.]\n{after}"
    if is_between_first_bar_and_close(before, after) {
      expect played(with_heading) == "bad_ending at {before.count("\n") + 2}:1"
    } else {
      expect played(with_heading) == played("{before}\n[Verse]\n{after}")
      chart = Chart.read(with_heading) catch _ { continue }
      expect played(chart.write()) == bars_of(chart)
    }
  }
}

fn between_bars(heading: Str) -> Text { "Key: Am\n| Am | G |\n{heading} | F |" }

test "chords that are typed as a heading are reported" {
  expect played(between_bars(each("Am G :", "[Am G]", "[A-B]"))) == "chords_in_heading at 3:1"
}

test "a key that's typed as a heading is reported" {
  expect played(between_bars(each("[Key: Bm]", "[key : Bm]"))) == "key_in_heading at 3:1"
}

fn expect_section(heading: Str, name: Str) {
  chart = Chart.read(between_bars(heading))
  expect bars_of(chart) == "Am|G|F" and sections_of(chart) == ["", "", name]
  expect played(chart.in_key("Cm").write()) == "Cm|Bb|Ab"
}

test "a single chord is a name, and so are chords or a key among other words" {
  for name in ["A", "B2", "A/B", "1 4", "Key change", "Keys solo", "Key of D"] {
    expect_section("[{name}]", name)
    expect_section("{name}:", name)
  }

  expect_section("[Intro: Am G]", "Intro: Am G")
}

test "a heading's name is judged without its count" {
  expect played("[Am G x2] | F |") == "chords_in_heading at 1:1"
  expect played(between_bars("[Am G x2]")) == "chords_in_heading at 3:1"
  expect played(between_bars("[Key: Bm x2]")) == "key_in_heading at 3:1"
  expect played(between_bars("[D.C. x2]")) == "unknown_symbol at 3:1"
  expect played(in_repeat("[1. x2]")) == "bad_ending at 3:1"
  expect played(between_bars("[Am x2]")) == "Am|G|F|F"
}

test "a heading's name is judged before its count's number, and for a count before a jump" {
  expect played("[Am G x0] | C |") == "chords_in_heading at 1:1"
  expect played("[D.S. x0] | C |") == "unknown_symbol at 1:1"
  expect played("[D.S.-2x] | C |") == "bad_heading_count at 1:1"
}

// The reader of Key: lines is the judge here. In a chart that has a key, it refuses any other.
test "a heading is reported just if it would be a Key: line without its brackets" {
  word = each("Key", "KEY", "key", "Keys", "New key", "Monkey")
  for colon in [":", ": ", " : ", "\t:", "\u{a0}:", "::", " ", " - "] {
    for value in ["Bm", "A minor", "H", "up a tone", ""] {
      name = "{word}{colon}{value}"
      if played("Key: Am\n{name}\n| F |") == "second_key at 2:1" {
        expect played(between_bars("[ {name}]")) == "key_in_heading at 3:1"
        expect played("  [{name}]\n| F |") == "key_in_heading at 1:3"
      } else {
        expect_section("[{name}]", name.replace("\u{a0}", " ").trim())
      }
    }
  }
}
