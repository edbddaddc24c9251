// What it means to move and to spell a chord rightly, in a musician's terms. Only claims use these,
// and they don't use the line of fifths, which the code does.

import ./chords { Chord, Flavor, flavor_of }
import ./keys { Key, Mode, scale_semitones }
import ./notes { Degree, Letter, Note, note_at }

// A key signature adds sharps in the order F C G D A E B, and flats in the opposite order.
spec fn signature_sharps(key: Key, letter: Letter) -> Int {
  nth = match letter {
    :f => 1
    :c => 2
    :g => 3
    :d => 4
    :a => 5
    :e => 6
    :b => 7
  }

  if key.signature >= nth { 1 } else if -key.signature >= 8 - nth { -1 } else { 0 }
}

// Semitones above C, in some octave. The key only matters if the note is a number.
spec fn sound(note: Note, key: Key) -> Int {
  match note.step {
    :letter(letter) => letter.semitones + note.sharps
    :number(degree) => key.tonic() + scale_semitones(key.mode, degree) + note.sharps
  }
}

// The table of scales agrees with the key signatures: a key's degrees are its signature's notes,
// counted up from the note in its name. The code shares that table, so a slip in it would show
// here.
pub proof fn scale_follows_signature(key: Key, degree: Degree, letter: Letter) {
  require (Int(letter) - place_of(note_at(key.tonic_fifths()))).floor_mod(7) == degree - 1

  claim is_same_pitch(
    key.tonic() + scale_semitones(key.mode, degree),
    letter.semitones + signature_sharps(key, letter),
  )
}

spec fn is_same_pitch(a: Int, b: Int) -> Bool { (a - b).floor_mod(12) == 0 }

pub spec fn is_note_moved(before: Note, from: Key, after: Note, to: Key) -> Bool {
  opaque
  is_same_pitch(sound(after, to), sound(before, from) + to.tonic() - from.tonic())
}

// The root and the bass have both moved as far as the key has, and nothing else has changed.
pub spec fn is_moved(before: Chord, from: Key, after: Chord, to: Key) -> Bool {
  is_bass_moved = match (before.bass, after.bass) {
    (some(a), some(b)) => is_note_moved(a, from, b, to)
    (none, none) => true
    else => false
  }

  is_note_moved(before.root, from, after.root, to)
    and is_bass_moved
    and after.quality == before.quality
}

// The note is a letter with no double sharp or flat, and if the key signature has a note of that
// pitch, it's that note.
pub spec fn is_note_spelled(note: Note, key: Key) -> Bool {
  note.step is :letter(own) and -1 <= note.sharps <= 1 and every letter: Letter {
    if is_same_pitch(letter.semitones + signature_sharps(key, letter), sound(note, key)) {
      own == letter and note.sharps == signature_sharps(key, letter)
    }
  }
}

// How many letters, or degrees, a note is written above one that's so many semitones below it. So
// above C, a major chord's root is Db. A minor one's is C# in C major, and Db in C minor.
table steps_above(semitones: Int, flavor: Flavor, mode: Mode) -> Int {
  0      | _           | _      => 0
  1      | :major      | _      => 1
  1      | :minor      | :minor => 1
  1      | _           | _      => 0
  2      | _           | _      => 1
  3      | :diminished | _      => 1
  3 or 4 | _           | _      => 2
  5      | _           | _      => 3
  6      | :major      | _      => 4
  6      | _           | _      => 3
  7      | _           | _      => 4
  8      | :diminished | _      => 4
  8 or 9 | _           | _      => 5
  10     | :diminished | _      => 5
  _      | _           | _      => 6
}

spec fn place_of(note: Note) -> Int {
  match note.step {
    :letter(letter) => Int(letter)
    :number(degree) => degree
  }
}

spec fn is_written_above(note: Note, lower: Note, flavor: Flavor, key: Key) -> Bool {
  semitones = (sound(note, key) - sound(lower, key)).floor_mod(12)
  (place_of(note) - place_of(lower)).floor_mod(7) == steps_above(semitones, flavor, key.mode)
}

spec fn is_in_scale(note: Note, key: Key) -> Bool {
  any degree: Degree {
    is_same_pitch(sound(note, key), key.tonic() + scale_semitones(key.mode, degree))
  }
}

spec fn is_white_key(note: Note, key: Key) -> Bool {
  sound(note, key).floor_mod(12) is 0 | 2 | 4 | 5 | 7 | 9 | 11
}

// Outside the scale, a white key has its plain name, so it's never Cb, Fb, E# or B#. A black key
// takes its letter from its distance above `lower`.
pub spec fn is_spelled_from(note: Note, lower: Note, flavor: Flavor, key: Key) -> Bool {
  opaque
  is_note_spelled(note, key)
    and if not is_in_scale(note, key) {
      if is_white_key(note, key) {
        note.sharps == 0
      } else {
        is_written_above(note, lower, flavor, key)
      }
    }
}

// The root is spelled from the note in the key's name, and the bass from the root.
pub spec fn is_spelled(chord: Chord, key: Key) -> Bool {
  is_spelled_from(chord.root, note_at(key.tonic_fifths()), flavor_of(chord.quality), key)
    and if chord.bass is some(bass) { is_spelled_from(bass, chord.root, :major, key) }
}

// A note of the scale is a bare number. Any other has one sharp or flat, and takes its number from
// its distance above `lower`.
pub spec fn is_numbered_from(note: Note, lower: Note, flavor: Flavor, key: Key) -> Bool {
  opaque
  note.step is :number(_)
    and if is_in_scale(note, key) {
      note.sharps == 0
    } else {
      note.sharps is -1 | 1 and is_written_above(note, lower, flavor, key)
    }
}

// The root is numbered from the key's own note, and the bass from the root.
pub spec fn is_numbered(chord: Chord, key: Key) -> Bool {
  is_numbered_from(chord.root, Note { step: :number(1), sharps: 0 }, flavor_of(chord.quality), key)
    and if chord.bass is some(bass) { is_numbered_from(bass, chord.root, :major, key) }
}
