// Chord names, such as Bbm7/F, or 6m7/3 in numbers.

part proofs/chords

import ./notes { Note, has_accidental_first, note_reads_back, read_note, starts_with_accidental }

// `quality` is what's typed between the root and the bass note, such as "m7b5". It's empty for a
// major chord.
pub data Chord { root: Note, quality: Text, bass: Note? }

// Reads a whole word as a chord. Its root and bass are both letters or both numbers.
pub fn read_chord(word: Str) -> Chord? {
  claim if result is some(chord) { chord.is_writable() }

  (root, after_root) = try read_note(word)
  rest = if root.is_number() { after_root.trim_prefix("^") } else { after_root }
  (quality, bass) = split_bass(rest)
  if not is_quality(quality) { return none }
  if bass is some(note) and note.is_number() != root.is_number() { return none }
  Chord { root, quality, bass }
}

// A slash that no note follows stays in the quality, as in C6/9.
fn split_bass(text: Str) -> (Str, Note?) {
  (quality, after_slash) = text.cut_last('/')
  if after_slash is some(name) and read_note(name) is some((bass, "")) { return (quality, bass) }
  (text, none)
}

type Piece = Text where it.size > 0

// Where one piece begins with another, the longer comes first. There's no bare "ma", which would
// split madd9 in the wrong place.
const quality_pieces: List<Piece> = [
  "major", "minor", "omit3", "omit5", "maj", "Maj", "MAJ", "ma7", "ma9", "ma11", "ma13", "min",
  "mi", "dim", "aug", "sus", "add", "alt", "no3", "no5", "6/9", "11", "13", "m", "M", "o", "°", "º",
  "ø", "Ø", "Δ", "△", "+", "-", "#", "♯", "b", "♭", "2", "4", "5", "6", "7", "9", "(", ",", ")",
]

// Only known pieces are accepted, or a direction such as Coda or Fine would be transposed as a
// chord.
fn is_quality(text: Str) -> Bool {
  claim never panics
  claim terminates
  claim if result {
    is_plain(text) and not has_accidental_first(text) and text.bytes.last() != ','
  }

  // F#b5 would be Gb5 a semitone higher, which is another chord. F#(b5) is safe.
  if starts_with_accidental(text) { return false }

  var rest = text, is_in_brackets = false, has_diminished_o = false
  while not rest.is_empty() {
    decreases rest.size

    spec done = text.bytes[..text.size - rest.size]

    invariant rest.size <= text.size and text == done + rest.bytes and is_plain(done)
    invariant is_in_brackets or done.last() != ','

    piece = quality_pieces.first_where(piece => rest.starts_with(piece)) else return false
    match piece[..] {
      "(" if not is_in_brackets => is_in_brackets = true
      ")" if is_in_brackets => is_in_brackets = false
      "," if is_in_brackets => {}
      "(" | ")" | "," => return false
      "o" => has_diminished_o = true
      else => {}
    }

    rest = rest.trim_prefix(piece)
  }

  not (is_in_brackets or spells_word(text, has_diminished_o))
}

// Known pieces also make words such as Bob and Boom, which have no digit, as BoM7 and E7b9 do.
fn spells_word(quality: Str, has_diminished_o: Bool) -> Bool {
  if quality.bytes.any(c => c.is_digit()) { return false }
  quality.has('b')
    or quality.contains("♭")
    or (has_diminished_o and quality.bytes.count(c => c.is_letter()) > 1)
}

// The kind of chord, as far as it matters to how its root is spelled.
pub type Flavor = major | minor | diminished

// A hyphen means minor if it comes first, and a flat anywhere else, as in C(-5) and Cm9-5.
pub fn flavor_of(quality: Str) -> Flavor {
  bare = quality.trim_prefix("(")
  if bare.starts_with("omit") { return :major }
  if ["dim", "o", "°", "º", "ø", "Ø"].any(sign => bare.starts_with(sign)) { return :diminished }
  if ["maj", "ma7", "ma9", "ma1"].any(sign => bare.starts_with(sign)) { return :major }

  after_minor = bare.strip_prefix("m") else quality.strip_prefix("-") else return :major
  if ["b5", "♭5", "-5"].any(sign => after_minor.contains(sign)) { :diminished } else { :minor }
}

// Returns the chord as a chart writes it. A caret keeps a number apart from a quality that begins
// with a digit, as in 5^7.
pub fn Chord.name(self) -> Text {
  claim result == @text()

  var name = @root.name()
  if @root.is_number() and @quality.get(0) is some(first) and first.is_digit() { name.push('^') }
  name.add(@quality)
  if @bass is some(bass) { name.add("/{bass.name()}") }
  name
}

pub spec fn Chord.text(self) -> [u8] {
  needs_caret = @root.is_number() and @quality.get(0) is some('0'..='9')
  caret: [u8] = if needs_caret { "^" } else { "" }
  slash_bass: [u8] = if @bass is some(bass) { "/" + bass.text() } else { "" }
  @root.text() + caret + @quality.bytes + slash_bass
}

// It's a chord that could have been read.
pub spec fn Chord.is_writable(self) -> Bool {
  is_quality(@quality) and if @bass is some(bass) { bass.is_number() == @root.is_number() }
}

// A chord reads back from its name, so no root and quality can run together as another chord.
pub proof fn chord_reads_back(chord: Chord, word: Str) {
  require chord.is_writable() and word == chord.text()

  claim read_chord(word) == chord

  after_root = word.bytes[chord.root.text().size..]
  note_reads_back(chord.root, after_root, word)
  if chord.bass is some(bass) {
    name = word[word.size - bass.text().size..]
    note_reads_back(bass, [], name)
  }
}
