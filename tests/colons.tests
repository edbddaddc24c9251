// A colon in a timing or a repeat sign mustn't turn a line of chords into a field or a heading.

import ../chord_chart { Chart }
import ./helpers { played }

test "a line of chords with a stray colon is reported" {
  line = each("Am G F E7 (0:15)", "0:15 Am G F E7", "/: Am / G :/", "‖: Am G :‖")
  expect played("Key: Am\n{line}\n| F | E7 |") == "unknown_line at 2:1"
}

test "a timing before a row adds no bar" {
  expect played("Key: C\nChorus 0:45 | 4 | 5 |") == "unknown_symbol at 2:1"
}

test "a field, a bracketed heading or a comment can have a timing" {
  source = "Time: 3:15\nTake 2: 1968\nKey: Am\n[Chorus 0:45]\n| Am | G |"
  expect Chart.read(source).in_key("Cm").write()
    == "Time: 3:15\nTake 2: 1968\nKey: Cm\n[Chorus 0:45]\n| Cm | Bb |\n"
  expect played("#: horns\n# 0:15\n[:] | Am |") == "Am"
}

table Item | typed: Str {
  minor    | "Am"
  seventh  | "E7"
  bass     | "B♭/D"
  beat     | "/"
  silence  | "N.C."
  two_bars | "F | G"
}

type Items = List<Item> where 1 <= it.size <= 5

// The line is reported as a row is, before the first bar or after it: at the mark, or at its start
// if it has no bar line.
fn expect_reported(before: Str, mark: Str, after: Str) {
  line = "{before}{mark} {after}"
  for above in ["Key: Am", "[Intro]", "| Am |"] {
    expect played("{above}\n{line}\n| F |")
      == if line.has('|') {
        "unknown_symbol at 2:{before.char_count() + 1}"
      } else {
        "unknown_line at 2:1"
      }
  }
}

fn typed(items: [Item]) -> Text { items.map(item => "{item.typed} ").join("") }

test "a line of chords is reported, wherever a timing is put in it" (
  items: Items,
  minutes: u8,
  seconds: u8,
) {
  time = "{minutes}:{seconds}"
  for timing in ["{time}", "({time})", "@{time}", "1:{time}", "０:１５"] {
    for at in 0..=items.size {
      expect_reported(typed(items[..at]), timing, typed(items[at..]))
    }
  }
}

test "a line of chords is reported, whatever mark stands for its repeat's stroke" (items: Items) {
  for stroke in ["", "/", "//", "\\", "!", "(", "* *", "¦", "‖", "│", "𝄆"] {
    for end in ["", ":{stroke}"] { expect_reported("", "{stroke}:", "{typed(items)}{end}") }
  }
}

test "any other colon makes a field or a heading, in any script" {
  name = each("Take 2", "2", "(B)", "É", "副歌", "２", "‖ a ‖")
  for field in ["{name}: 1968", "{name} :1968", "{name}:mono", "{name} mix:2"] {
    expect Chart.read("{field}\n| C |").write() == "{field}\n| C |\n"
  }

  expect Chart.read("{name}: 4 | 5 |").write() == "[{name}]\n| 4 | 5 |\n"
}
