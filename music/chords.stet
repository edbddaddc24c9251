// Chord names, such as Bbm7/F, or 6m7/3 in numbers.

import ./notes { Note, read_note, starts_with_accidental }

// `quality` is what's typed between the root and the bass note, such as "m7b5". It's empty for a
// major chord.
pub data Chord { root: Note, quality: Text, bass: Note? }

// Reads a whole word as a chord. Its root and bass are both letters or both numbers.
pub fn read_chord(word: Str) -> Chord? {
  (root, after_root) = try read_note(word)
  rest = if root.is_number() { after_root.trim_prefix("^") } else { after_root }
  (quality, bass) = split_bass(rest)
  if not is_quality(quality) { return none }
  if bass is some(note) and note.is_number() != root.is_number() { return none }
  Chord { root, quality, bass }
}

// A slash that no note follows stays in the quality, as in C6/9.
fn split_bass(text: Str) -> (Str, Note?) {
  (quality, after_slash) = text.cut_last('/')
  if after_slash is some(name) and read_note(name) is some((bass, "")) { return (quality, bass) }
  (text, none)
}

type Piece = Text where it.size > 0

// Where one piece begins with another, the longer comes first. There's no bare "ma", which would
// split madd9 in the wrong place.
const quality_pieces: List<Piece> = [
  "major", "minor", "omit3", "omit5", "maj", "Maj", "MAJ", "ma7", "ma9", "ma11", "ma13", "min",
  "mi", "dim", "aug", "sus", "add", "alt", "no3", "no5", "6/9", "11", "13", "m", "M", "o", "°", "º",
  "ø", "Ø", "Δ", "△", "+", "-", "#", "♯", "b", "♭", "2", "4", "5", "6", "7", "9", "(", ",", ")",
]

// Only known pieces are accepted, or a direction such as Coda or Fine would be transposed as a
// chord.
fn is_quality(text: Str) -> Bool {
  // F#b5 would be Gb5 a semitone higher, which is another chord. F#(b5) is safe.
  if starts_with_accidental(text) { return false }

  var rest = text, is_in_brackets = false
  while not rest.is_empty() {
    decreases rest.size

    piece = quality_pieces.first_where(piece => rest.starts_with(piece)) else return false
    match piece[..] {
      "(" if not is_in_brackets => is_in_brackets = true
      ")" if is_in_brackets => is_in_brackets = false
      "," if is_in_brackets => {}
      "(" | ")" | "," => return false
      else => {}
    }

    rest = rest.trim_prefix(piece)
  }

  not is_in_brackets
}

// The kind of chord, as far as it matters to how its root is spelled.
pub type Flavor = major | minor | diminished

pub fn flavor_of(quality: Str) -> Flavor {
  if quality.starts_with("omit") { return :major }
  if ["dim", "o", "°", "º", "ø", "Ø"].any(sign => quality.starts_with(sign)) { return :diminished }

  says_major = ["maj", "ma7", "ma9", "ma1"].any(sign => quality.starts_with(sign))
  if says_major or quality.get(0) is not some('m' | '-') { return :major }
  if ["b5", "♭5", "7-5"].any(sign => quality.contains(sign)) { :diminished } else { :minor }
}

// Returns the chord as a chart writes it. A caret keeps a number apart from a quality that begins
// with a digit, as in 5^7.
pub fn Chord.name(self) -> Text {
  var name = @root.name()
  if @root.is_number() and @quality.get(0) is some(first) and first.is_digit() { name.push('^') }
  name.add(@quality)
  if @bass is some(bass) { name.add("/{bass.name()}") }
  name
}
