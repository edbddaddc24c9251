// Moves chords from one key to another, and spells them for the new one, or as numbers.
//
// Any twelve neighbors on the line of fifths name each pitch once, so a way of spelling is given by
// the flattest of them. How a note was typed plays no part, since A# is often typed for Bb.

import ./chords { Chord, Flavor, flavor_of }
import ./keys { Key, Mode, Pitch }
import ./notes { Fifths, Note, note_at }
import ./rules {
  is_moved, is_note_moved, is_note_spelled, is_numbered, is_numbered_from, is_spelled,
  is_spelled_from,
}

// How a root that's outside the scale is spelled, from the tonic. The examples are in C or Cm.
table flattest_root(flavor: Flavor, mode: Mode) -> Int {
  :major      | _      => -6  // Db Eb Gb Ab Bb
  :minor      | :major => -4  // C#m Ebm F#m Abm Bbm
  :minor      | :minor => -5  // Dbm Em F#m Am Bm
  :diminished | _      => -1  // C#dim D#dim F#dim G#dim A#dim
}

// A bass note that's outside the scale is spelled from its root, as in E/G# and Fm/Ab.
const flattest_bass = -6

// From six fifths below Fb to one below B#.
type Flattest = Int where -14 <= it <= 11

// Returns the pitch's place among the twelve fifths that begin at `flattest`.
fn fifths_of(pitch: Pitch, flattest: Flattest) -> Int {
  flattest + (7 * pitch - flattest).floor_mod(12)
}

const g_flat = -6
const a_sharp = 10

fn spell(pitch: Pitch, key: Key, flattest: Flattest) -> Fifths {
  claim key.pitch_of(note_at(result)) == pitch
  claim is_note_spelled(note_at(result), key)
  claim is_placed(result, key, flattest)

  // The scale is the seven fifths that begin one below the signature.
  in_scale = fifths_of(pitch, key.signature - 1)
  if in_scale <= key.signature + 5 { return in_scale }

  // Outside the scale, players read A more easily than Bbb, and F than E#.
  fifths = fifths_of(pitch, flattest)
  if fifths < g_flat { fifths + 12 } else if fifths > a_sharp { fifths - 12 } else { fifths }
}

fn move_note(note: Note, from: Key, to: Key, flattest: Flattest) -> Fifths {
  claim is_note_moved(note, from, note_at(result), to)
  claim is_note_spelled(note_at(result), to)
  claim is_placed(result, to, flattest)

  spell((from.pitch_of(note) + to.tonic() - from.tonic()).floor_mod(12), to, flattest)
}

// Returns the chord that stands to one key as this one does to another. It's in letters.
pub fn transpose(chord: Chord, from: Key, to: Key) -> Chord {
  claim is_moved(chord, from, result, to)
  claim is_spelled(result, to)

  flavor = flavor_of(chord.quality)
  root = move_note(chord.root, from, to, to.tonic_fifths() + flattest_root(flavor, to.mode))
  proof placed_is_spelled(root, to.tonic_fifths(), flavor, to)
  bass = chord.bass.map(note => {
    fifths = move_note(note, from, to, root + flattest_bass)
    proof placed_is_spelled(fifths, root, :major, to)
    note_at(fifths)
  })

  Chord { root: note_at(root), quality: chord.quality, bass }
}

// Returns the chord with each note numbered by its place in the key's scale. It's spelled as it
// would be in C or Am, whose scales have no sharps or flats.
pub fn in_numbers(chord: Chord, key: Key) -> Chord {
  claim is_moved(chord, key, result, key)
  claim is_numbered(result, key)

  plain = transpose(chord, key, Key { signature: 0, mode: key.mode })
  proof spelled_is_numbered(
    plain.root,
    note_at(key.mode.tonic_fifths),
    flavor_of(chord.quality),
    key,
  )
  bass = plain.bass.map(note => {
    proof spelled_is_numbered(note, plain.root, :major, key)
    number_of(note, key.mode)
  })

  Chord { root: number_of(plain.root, key.mode), quality: plain.quality, bass }
}

fn number_of(note: Note, mode: Mode) -> Note {
  :letter(letter) = note.step else return note
  letters_above_tonic = match mode {
    :major => Int(letter)
    :minor => (Int(letter) + 2) % 7
  }

  Note { step: :number(letters_above_tonic + 1), sharps: note.sharps }
}

// Two chords that sound the same are rewritten alike, however their notes were typed.
pub proof fn typing_is_ignored(one: Chord, other: Chord, from: Key, to: Key) {
  require is_moved(one, from, other, from)

  claim transpose(one, from, to) == transpose(other, from, to)
  claim in_numbers(one, from) == in_numbers(other, from)

  moved_has_same_pitch(one.root, other.root, from)
  if one.bass is some(a) and other.bass is some(b) { moved_has_same_pitch(a, b, from) }
}

proof fn moved_has_same_pitch(one: Note, other: Note, key: Key) {
  require is_note_moved(one, key, other, key)
  claim key.pitch_of(one) == key.pitch_of(other)
}

// Where `spell` puts a note on the line of fifths. A black key is among the twelve fifths that
// begin at `flattest`, unless that's far from both C and the key, which it never is for a chord's
// note.
spec fn is_placed(fifths: Int, key: Key, flattest: Int) -> Bool {
  is_white = -1 <= fifths <= 5
  if (fifths - key.signature + 1).floor_mod(12) < 7 {
    -1 <= fifths - key.signature <= 5
  } else {
    g_flat <= fifths <= a_sharp
      and (is_white or not is_near(flattest, key) or 0 <= fifths - flattest < 12)
  }
}

spec fn is_near(flattest: Int, key: Key) -> Bool {
  -7 <= flattest - key.signature <= 4 or -12 <= flattest <= 6
}

// The line of fifths gives the letter that counting up from `lower` does.
proof fn placed_is_spelled(fifths: Fifths, lower: Fifths, flavor: Flavor, key: Key) {
  require is_near(lower + flattest_root(flavor, key.mode), key)
  require is_note_spelled(note_at(fifths), key)
  require is_placed(fifths, key, lower + flattest_root(flavor, key.mode))
  claim is_spelled_from(note_at(fifths), note_at(lower), flavor, key) by { cases fifths }
}

proof fn spelled_is_numbered(note: Note, lower: Note, flavor: Flavor, key: Key) {
  require is_spelled_from(note, lower, flavor, Key { signature: 0, mode: key.mode })
  require lower.step is :letter(_)
  claim is_numbered_from(number_of(note, key.mode), number_of(lower, key.mode), flavor, key)

  number_has_pitch(note, key)
  number_has_pitch(lower, key)
}

proof fn number_has_pitch(note: Note, key: Key) {
  require note.step is :letter(_)
  claim is_note_moved(note, Key { signature: 0, mode: key.mode }, number_of(note, key.mode), key)
}
