// Moves chords from one key to another, and spells them for the new one, or as numbers.
//
// Any twelve neighbors on the line of fifths name each pitch once, so a way of spelling is given by
// the flattest of them. How a note was typed plays no part, since A# is often typed for Bb.

import ./chords { Chord }
import ./keys { Key, Mode, Pitch }
import ./notes { Fifths, Note, note_at }
import ./rules { is_moved, is_note_moved, is_note_spelled, is_numbered, is_spelled }

// How a root that's outside the scale is spelled, from the tonic. The examples are in C.
table Flavor | flattest: Int {
  major      | -6  // Db Eb Gb Ab Bb
  minor      | -4  // C#m Ebm F#m Abm Bbm
  diminished | -1  // C#dim D#dim F#dim G#dim A#dim
}

// A bass note that's outside the scale is spelled from its root, as in E/G# and Fm/Ab.
const flattest_bass = -6

fn flavor_of(quality: Str) -> Flavor {
  if quality.starts_with("omit") { return :major }
  if ["dim", "o", "°", "º", "ø", "Ø"].any(sign => quality.starts_with(sign)) { return :diminished }

  says_major = ["maj", "ma7", "ma9", "ma1"].any(sign => quality.starts_with(sign))
  if says_major or quality.get(0) is not some('m' | '-') { return :major }
  if ["b5", "♭5", "7-5"].any(sign => quality.contains(sign)) { :diminished } else { :minor }
}

// From six fifths below Fb to one below B#.
type Flattest = Int where -14 <= it <= 11

// Returns the pitch's place among the twelve fifths that begin at `flattest`.
fn fifths_of(pitch: Pitch, flattest: Flattest) -> Int {
  flattest + (7 * pitch - flattest).floor_mod(12)
}

const g_flat = -6
const a_sharp = 10

fn spell(pitch: Pitch, key: Key, flattest: Flattest) -> Fifths {
  claim key.pitch_of(note_at(result)) == pitch
  claim is_note_spelled(note_at(result), key)

  // The scale is the seven fifths that begin one below the signature.
  in_scale = fifths_of(pitch, key.signature - 1)
  if in_scale <= key.signature + 5 { return in_scale }

  // Outside the scale, players read A more easily than Bbb, and F than E#.
  fifths = fifths_of(pitch, flattest)
  if fifths < g_flat { fifths + 12 } else if fifths > a_sharp { fifths - 12 } else { fifths }
}

fn move_note(note: Note, from: Key, to: Key, flattest: Flattest) -> Fifths {
  claim is_note_moved(note, from, note_at(result), to)
  claim is_note_spelled(note_at(result), to)

  spell((from.pitch_of(note) + to.tonic() - from.tonic()).floor_mod(12), to, flattest)
}

// Returns the chord that stands to one key as this one does to another. It's in letters.
pub fn transpose(chord: Chord, from: Key, to: Key) -> Chord {
  claim is_moved(chord, from, result, to)
  claim is_spelled(result, to)

  root = move_note(chord.root, from, to, to.tonic_fifths() + flavor_of(chord.quality).flattest)
  bass = chord.bass.map(note => note_at(move_note(note, from, to, root + flattest_bass)))
  Chord { root: note_at(root), quality: chord.quality, bass }
}

// Returns the chord with each note numbered by its place in the key's scale. It's spelled as it
// would be in C or Am, whose scales have no sharps or flats.
pub fn in_numbers(chord: Chord, key: Key) -> Chord {
  claim is_moved(chord, key, result, key) and is_numbered(result)

  plain = transpose(chord, key, Key { signature: 0, mode: key.mode })
  Chord {
    root: number_of(plain.root, key.mode),
    quality: plain.quality,
    bass: plain.bass.map(note => number_of(note, key.mode)),
  }
}

fn number_of(note: Note, mode: Mode) -> Note {
  :letter(letter) = note.step else return note
  letters_above_tonic = match mode {
    :major => Int(letter)
    :minor => (Int(letter) + 2) % 7
  }

  Note { step: :number(letters_above_tonic + 1), sharps: note.sharps }
}
