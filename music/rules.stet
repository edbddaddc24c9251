// What it means to move and to spell a chord rightly, in a musician's terms. Only claims use these,
// and they don't use the line of fifths, which the code does.

import ./chords { Chord }
import ./keys { Key, scale_semitones }
import ./notes { Letter, Note }

// A key signature adds sharps in the order F C G D A E B, and flats in the opposite order.
spec fn signature_sharps(key: Key, letter: Letter) -> Int {
  nth = match letter {
    :f => 1
    :c => 2
    :g => 3
    :d => 4
    :a => 5
    :e => 6
    :b => 7
  }

  if key.signature >= nth { 1 } else if -key.signature >= 8 - nth { -1 } else { 0 }
}

// Semitones above C, in some octave. The key only matters if the note is a number.
spec fn sound(note: Note, key: Key) -> Int {
  match note.step {
    :letter(letter) => letter.semitones + note.sharps
    :number(degree) => key.tonic() + scale_semitones(key.mode, degree) + note.sharps
  }
}

spec fn is_same_pitch(a: Int, b: Int) -> Bool { (a - b).floor_mod(12) == 0 }

pub spec fn is_note_moved(before: Note, from: Key, after: Note, to: Key) -> Bool {
  opaque
  is_same_pitch(sound(after, to), sound(before, from) + to.tonic() - from.tonic())
}

// The root and the bass have both moved as far as the key has, and nothing else has changed.
pub spec fn is_moved(before: Chord, from: Key, after: Chord, to: Key) -> Bool {
  is_bass_moved = match (before.bass, after.bass) {
    (some(a), some(b)) => is_note_moved(a, from, b, to)
    (none, none) => true
    else => false
  }

  is_note_moved(before.root, from, after.root, to)
    and is_bass_moved
    and after.quality == before.quality
}

// The note is a letter with no double sharp or flat, and if the key signature has a note of that
// pitch, it's that note.
pub spec fn is_note_spelled(note: Note, key: Key) -> Bool {
  note.step is :letter(own) and -1 <= note.sharps <= 1 and every letter: Letter {
    if is_same_pitch(letter.semitones + signature_sharps(key, letter), sound(note, key)) {
      own == letter and note.sharps == signature_sharps(key, letter)
    }
  }
}

pub spec fn is_spelled(chord: Chord, key: Key) -> Bool {
  is_note_spelled(chord.root, key) and if chord.bass is some(bass) { is_note_spelled(bass, key) }
}

pub spec fn is_numbered(chord: Chord) -> Bool {
  chord.root.step is :number(_) and if chord.bass is some(bass) { bass.step is :number(_) }
}
