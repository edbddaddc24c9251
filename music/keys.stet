// Major and minor keys, and the pitch that a note has in one.

import ./notes { AnyFifths, Degree, Note, note_at, note_reads_back, read_note }

// `tonic_fifths` is how far the key's own note is along the line of fifths from its signature.
pub table Mode | tonic_fifths: Int | suffix: Str {
  major        | 0                 | ""
  minor        | 3                 | "m"
}

// The number of sharps in a key signature. Flats are negative.
pub type Signature = Int where -7 <= it <= 7

pub data Key { signature: Signature, mode: Mode }

// Semitones above C, in any octave.
pub type Pitch = Int where 0 <= it <= 11

// A key as a chart names it. It may have no signature, as A# and Dbm don't.
pub data WrittenKey { tonic_fifths: AnyFifths, mode: Mode }

// Reads a key such as Bb, F#m or "A minor".
pub fn read_key(text: Str) -> WrittenKey? {
  // It's written with the letter and the sharps or flats that were typed.
  claim if result is some(key) {
    read_note(text.trim()) is some((typed, _))
      and key.text() == typed.text() + key.mode.suffix.bytes
  }

  // However it's respelled, the key's own note sounds as the one that was typed.
  claim if result?.sounding() is some(key) {
    read_note(text.trim()) is some((typed, _)) and key.tonic() == key.pitch_of(typed)
  }

  (Note { step, sharps }, rest) = try read_note(text.trim())
  :letter(letter) = step else return none
  WrittenKey { tonic_fifths: letter.fifths + 7 * sharps, mode: try read_mode(rest.trim()) }
}

fn read_mode(text: Str) -> Mode? {
  if text == "M" { return :major }
  match text.lower_ascii()[..] {
    "" | "maj" | "major" => :major
    "m" | "min" | "minor" | "-" => :minor
    else => none
  }
}

pub fn WrittenKey.name(self) -> Text {
  claim result == @text()

  "{note_at(@tonic_fifths).name()}{@mode.suffix}"
}

pub proof fn key_reads_back(key: WrittenKey, text: Str) {
  require text == key.text()

  claim read_key(text) == key

  note_reads_back(note_at(key.tonic_fifths), key.mode.suffix, text)
}

pub spec fn WrittenKey.text(self) -> [u8] { note_at(@tonic_fifths).text() + @mode.suffix.bytes }

// A key that has no signature, such as A#, is taken for the one that sounds the same, Bb.
pub fn WrittenKey.sounding(self) -> Key {
  claim result.mode == @mode and every key: Key {
    if key.written() == self { result == key }
  }

  fifths = @tonic_fifths - @mode.tonic_fifths
  signature = if fifths > 7 { fifths - 12 } else if fifths < -7 { fifths + 12 } else { fifths }
  Key { signature, mode: @mode }
}

pub fn Key.written(self) -> WrittenKey { WrittenKey { tonic_fifths: @tonic_fifths(), mode: @mode } }

pub fn Key.tonic_fifths(self) -> Int { @signature + @mode.tonic_fifths }

// The pitch of the key's own note. A fifth is seven semitones.
pub fn Key.tonic(self) -> Pitch {
  // It's the pitch of the note in the key's name.
  spec named = note_at(@tonic_fifths())
  claim named.step is :letter(letter) and result == (letter.semitones + named.sharps).floor_mod(12)

  (7 * @tonic_fifths()).floor_mod(12)
}

// Semitones above the tonic, in the major and natural minor scales.
pub table scale_semitones(mode: Mode, degree: Degree) -> Pitch {
  _      | 1 => 0
  _      | 2 => 2
  :minor | 3 => 3
  :major | 3 => 4
  _      | 4 => 5
  _      | 5 => 7
  :minor | 6 => 8
  :major | 6 => 9
  :minor | 7 => 10
  :major | 7 => 11
}

// The pitch that a note has in this key. The key only matters if the note is a number.
pub fn Key.pitch_of(self, note: Note) -> Pitch {
  natural = match note.step {
    :letter(letter) => letter.semitones
    :number(degree) => @tonic() + scale_semitones(@mode, degree)
  }

  (natural + note.sharps).floor_mod(12)
}
