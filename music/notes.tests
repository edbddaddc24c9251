fn split_note(text: Str) -> Text {
  (note, rest) = read_note(text) else return "no note"
  "{note.name()} then {rest}"
}

test split_note {
  "C"     => "C then "
  "Bbm7"  => "Bb then m7"
  "F♯/A♯" => "F# then /A♯"
  "Bbb"   => "Bbb then "
  "b7"    => "b7 then "
  "#4dim" => "#4 then dim"
  "57"    => "5 then 7"
  "H"     => "no note"
  "c"     => "no note"
  "8"     => "no note"
  "0"     => "no note"
  "#"     => "no note"
  ""      => "no note"
}

test "every note reads back from its name" (note: Note) {
  name = note.name()
  expect read_note(name) == (note, "")
}

test "the signs ♯ and ♭ are read as # and b are" (note: Note) {
  name = note.name().replace("#", "♯").replace("b", "♭")
  expect read_note(name) == (note, "")
}

test "the line of fifths runs from Fb to B#" {
  var names = List<Text>()
  for fifths in -8..=12 { names.push(note_at(fifths).name()) }
  expect names.join(" ") == "Fb Cb Gb Db Ab Eb Bb F C G D A E B F# C# G# D# A# E# B#"
}
