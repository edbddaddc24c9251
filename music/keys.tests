fn key_named(text: Str) -> Text {
  read_key(text).map(key => key.sounding().written().name()) else "no key"
}

test key_named {
  "C"        => "C"
  " Bb "     => "Bb"
  "F#m"      => "F#m"
  "A minor"  => "Am"
  "E♭ Major" => "Eb"
  "AM"       => "A"
  "G-"       => "Gm"
  "Cb"       => "Cb"
  "C#"       => "C#"
  "A#"       => "Bb"
  "Dbm"      => "C#m"
  ""         => "no key"
  "H"        => "no key"
  "5"        => "no key"
  "G7"       => "no key"
  "D dorian" => "no key"
}

test "every way to type a mode is read as that mode" {
  space = each("", " ")
  for word in ["", "M", "maj", "Maj", "major", "MAJOR"] {
    expect key_named("E{space}{word}") == "E"
  }

  for word in ["m", "-", "min", "Min", "minor", "MINOR"] {
    expect key_named("E{space}{word}") == "Em"
  }
}

test "every key reads back from its name" (key: WrittenKey) { expect read_key(key.name()) == key }

fn pitch_in(key: Str, note: Str) -> Int? {
  (try read_key(key)).sounding().pitch_of((try read_note(note)).0)
}

test pitch_in {
  "G", "C"   => some(0)
  "G", "Cb"  => some(11)
  "G", "B#"  => some(0)
  "G", "1"   => some(7)
  "G", "7"   => some(6)
  "G", "b7"  => some(5)
  "Am", "3"  => some(0)
  "Am", "#7" => some(8)
}
