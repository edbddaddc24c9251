import ./chords { read_chord }
import ./keys { read_key }

fn moved(chords: Str, from: Str, to: Str) -> Text {
  names = chords.words().filter_map(word => {
    transpose(try read_chord(word), try read_key(from)?.sounding(), try read_key(to)?.sounding())
      .name()
  })

  names.join(" ")
}

test "a note of the scale is spelled as the key signature has it" {
  scale = "C Dm Em F G Am Bdim"
  expect moved(scale, "C", "Eb") == "Eb Fm Gm Ab Bb Cm Ddim"
  expect moved(scale, "C", "E") == "E F#m G#m A B C#m D#dim"
  expect moved(scale, "C", "F#") == "F# G#m A#m B C# D#m E#dim"
  expect moved(scale, "C", "Gb") == "Gb Abm Bbm Cb Db Ebm Fdim"
  expect moved("Am G F E7/G#", "Am", "Gm") == "Gm F Eb D7/F#"
}

test "how a note was typed doesn't matter" {
  expect moved("F A# C/A#", "F", "Eb") == "Eb Ab Bb/Ab"
  expect moved("Cb Fbb B#", "C", "C") == "B Eb C"
}

test "a root outside the scale is spelled by its kind of chord" {
  expect moved("C# D#maj7 F#7 G# A#", "C", "C") == "Db Ebmaj7 Gb7 Ab Bb"
  expect moved("Dbm D#- Gbm7 G#madd9 A#mi", "C", "C") == "C#m Eb- F#m7 Abmadd9 Bbmi"
  expect moved("Dbdim Eb°7 Gbø Abm7b5 Bbo", "C", "C") == "C#dim D#°7 F#ø G#m7b5 A#o"
  expect moved("Bb G#dim7 F#m7b5", "Am", "Dm") == "Eb C#dim7 Bm7b5"
}

test "a chord's kind decides its root, however its quality is typed" {
  expect moved("C#m7(-5) C#m9-5 C#(dim) F#(m7)", "C", "D") == "D#m7(-5) D#m9-5 D#(dim) G#(m7)"
  expect moved("D#m7(-5) D#m9-5", "C", "G") == "A#m7(-5) A#m9-5"
}

test "a minor key's roots are spelled by their distance above its own note too" {
  expect moved("A# Db D# Gb Ab", "Am", "Am") == "Bb C# Eb F# G#"
  expect moved("Bbm Dbm Ebm Gbm Abm", "Am", "Am") == "Bbm C#m D#m F#m G#m"
}

test "a bass note outside the scale is spelled from its root" {
  expect moved("E/Ab Fm/G# C/A# D/Gb Ab/F#", "C", "C") == "E/G# Fm/Ab C/Bb D/F# Ab/Gb"
  expect moved("Cdim/F#", "C", "C") == "Cdim/Gb"
}

test "outside the scale, a note gets its plain name" {
  expect moved("Ab Bb Eb", "C", "Db") == "A B E"
  expect moved("E/G# D#dim", "C", "B") == "D#/G Ddim"
  expect moved("C#dim", "C", "E") == "Fdim"
}

test "a number is read in the old key" {
  expect moved("1 b7 4/6 5^7", "G", "D") == "D C G/B A7"
  expect moved("1m 7 6 5/#7", "Am", "Em") == "Em D C B/D#"
}

fn numbered(chords: Str, key: Str) -> Text {
  chords.words()
    .filter_map(word => in_numbers(try read_chord(word), try read_key(key)?.sounding()).name())
    .join(" ")
}

test numbered {
  "Eb Fm Gm Ab Bb7 Cm Ddim", "Eb" => "1 2m 3m 4 5^7 6m 7dim"
  "Bm C#dim D Em F#m G A", "Bm"   => "1m 2dim 3 4m 5m 6 7"
  "B A Gdim F/A", "Db"            => "b7 b6 #4dim 3/#5"
  "E7/G# Bb D/F#", "Am"           => "5^7/#7 b2 4/#6"
  "1 #6 57", "G"                  => "1 b7 5^7"
}

test "in any minor key, a lowered second is spelled alike for a minor chord and a major one" {
  to = Key { signature: each(-7..=7), mode: :minor }.written().name()
  for bass in ["", "/A", "/Bb", "/B", "/C", "/C#", "/D", "/Eb", "/E", "/F", "/F#", "/G", "/G#"] {
    expect moved("A#m{bass}", "Am", to).replace("m", "") == moved("A#{bass}", "Am", to)
    expect numbered(moved("A#m{bass}", "Am", to), to).replace("m", "") == numbered("A#{bass}", "Am")
  }
}
