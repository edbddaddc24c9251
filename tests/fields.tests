// A field is copied, and never played or transposed, so a line of chords mustn't pass for one.

import ../chord_chart { Chart }
import ./helpers { bars_of, played }

fn with_intro(text: Str) -> Text { "Key: Am\nIntro: {text}\n| Am | G |\n" }

test "an intro without bar lines is reported" {
  text = each(
    "Am G",
    "Am G x4",
    "Am - G - F",
    "Am-G-F",
    "Am, G",
    "Am / G /",
    "E7///",
    "N.C. E7",
    "Am %",
    "Am (x4)",
    "C-7 F7",
  )
  expect played(with_intro(text)) == "unknown_line at 2:8"
}

test "an intro with bar lines is played and transposed" {
  chart = Chart.read(with_intro("|: Am G :| x4"))
  expect chart.played_count() == 6
  expect bars_of(chart.in_key("Cm")) == "Cm Bb|Cm Bb|Cm Bb|Cm Bb|Cm|Bb"
}

test "fields that only look like chords are copied" {
  fields = """
    Title: A Message To You
    Side: B2
    Original key: Bb
    Matrix: B-7
    Time: 4/4
    Takes: 1, 2
    """
  expect Chart.read("{fields}\nKey: Am\n| Am | G |").in_key("Cm").write()
    == "{fields}\nKey: Cm\n| Cm | Bb |\n"
}
