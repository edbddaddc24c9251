import ./notes { Letter, Sharps }

fn parts_of(word: Str) -> Text {
  chord = read_chord(word) else return "no chord"
  bass = chord.bass.map(note => note.name()) else ""
  "{chord.root.name()};{chord.quality};{bass}"
}

test parts_of {
  "C"            => "C;;"
  "Bbm7/F"       => "Bb;m7;F"
  "F#m7b5"       => "F#;m7b5;"
  "Bb5"          => "Bb;5;"
  "C6/9"         => "C;6/9;"
  "C6/9/E"       => "C;6/9;E"
  "G7(b9,#11)/B" => "G;7(b9,#11);B"
  "E♭Δ7/B♭"      => "Eb;Δ7;Bb"
  "Dmi7"         => "D;mi7;"
  "F#(b5)"       => "F#;(b5);"
  "6m7/3"        => "6;m7;3"
  "Amadd9"       => "A;madd9;"
  "Ama7"         => "A;ma7;"
  "5^7"          => "5;7;"
  "57"           => "5;7;"
  "b7^6/9/b3"    => "b7;6/9;b3"
}

test "a word that isn't wholly a chord is refused" {
  word = each("Coda", "Fine", "Bass", "End", "D.C.", "C/", "C/H", "C/E7", "C/5", "1/E", "C^7", "13")
  expect read_chord(word) is none
}

test "brackets have to match" {
  expect read_chord(each("C7(b9", "C7b9)", "C7((9))", "C7,9")) is none
}

test "a quality that could join its root is refused" {
  expect read_chord(each("F#b5", "Bb#11", "5b9", "5^#9")) is none
}

expect read_chord("57").map(chord => chord.name()) == "5^7"

test "whatever root a quality is put on, the chord reads back" (root: Note, has_bass: Bool) {
  for first in quality_pieces {
    for second in ["", "7", "b5", "9)"] {
      quality = "{first}{second}"
      if not is_quality(quality) { continue }
      chord = Chord { root, quality, bass: if has_bass { root } else { none } }
      expect read_chord(chord.name()) == chord
    }
  }
}

// The claims on spelling take a chord's flavor from this function, so it needs examples of its own.
test "a chord's flavor is told from its quality" {
  major = [
    "", "7", "M7", "Maj7", "maj7", "major", "ma7", "ma9", "ma11", "ma13", "Δ7", "7b5", "+", "aug",
    "sus4", "add9", "omit3", "omit5",
  ]
  minor = ["m", "m7", "mi", "min7", "minor", "-", "-7", "madd9", "mM7", "m(maj7)", "m7b9"]
  diminished = [
    "dim", "dim7", "o", "o7", "°", "º7", "ø", "Ø7", "m7b5", "m7♭5", "m7-5", "-7b5", "m7(b5)",
  ]
  expect major.filter(quality => flavor_of(quality) != :major).is_empty()
  expect minor.filter(quality => flavor_of(quality) != :minor).is_empty()
  expect diminished.filter(quality => flavor_of(quality) != :diminished).is_empty()
}

test "a minor chord is diminished just when its fifth is flat, however that's typed" {
  third = each("m", "mi", "min", "-", "M", "maj", "")
  for top in ["7", "9", "11", "13"] {
    for sign in ["b", "♭", "-", "#", "♯", "+"] {
      for degree in [5, 9] {
        is_flat_fifth = degree == 5 and sign is "b" | "♭" | "-"
        right: Flavor = if third is "M" | "maj" | "" {
          :major
        } else if is_flat_fifth {
          :diminished
        } else {
          :minor
        }

        for (left, end) in [("", ""), ("(", ")"), ("(11,", ")")] {
          expect flavor_of("{third}{top}{left}{sign}{degree}{end}") == right
        }
      }
    }
  }
}

test "brackets don't change a chord's flavor, except that a hyphen in them is a flat" {
  for first in quality_pieces {
    for second in quality_pieces {
      bracketed = "({first}{second})"
      if not is_quality(bracketed) { continue }
      expect flavor_of(bracketed)
        == if first == "-" { :major } else { flavor_of("{first}{second}") }
    }
  }
}
