// Notes as a chart writes them: a letter or a place in the scale, with its sharps or flats.

// `semitones` counts up from C. `fifths` is the letter's place on the line of fifths, where each
// sharp adds seven and each flat takes seven away.
pub table Letter | semitones: Int | fifths: Int {
  c              | 0              | 0
  d              | 2              | 2
  e              | 4              | 4
  f              | 5              | -1
  g              | 7              | 1
  a              | 9              | 3
  b              | 11             | 5
}

// A place in a key's scale, where 1 is the key's own note.
pub type Degree = Int where 1 <= it <= 7

// Flats are negative.
pub type Sharps = Int where -2 <= it <= 2

pub type Step = letter(Letter) | number(Degree)
pub data Note { step: Step, sharps: Sharps }

// Reads the note that the text begins with, such as F# or b7, and returns it with what follows.
pub fn read_note(text: Str) -> (Note, Str)? {
  if read_letter(text) is some((letter, after_letter)) {
    (sharps, rest) = read_accidental(after_letter)
    return (Note { step: :letter(letter), sharps }, rest)
  }

  (sharps, after_accidental) = read_accidental(text)
  var rest = after_accidental
  digit = try (try rest.next_char()).to_digit(10)
  (Note { step: :number(try Degree.of(digit)), sharps }, rest)
}

fn read_letter(text: Str) -> (Letter, Str)? {
  var rest = text
  letter: Letter = match try rest.next_char() {
    'A' => :a
    'B' => :b
    'C' => :c
    'D' => :d
    'E' => :e
    'F' => :f
    'G' => :g
    else => return none
  }

  (letter, rest)
}

// The doubles come first, so that they aren't taken for singles.
const accidentals: List<(Text, Sharps)> = [
  ("##", 2),
  ("♯♯", 2),
  ("bb", -2),
  ("♭♭", -2),
  ("#", 1),
  ("♯", 1),
  ("b", -1),
  ("♭", -1),
]

fn read_accidental(text: Str) -> (Sharps, Str) {
  for (sign, sharps) in accidentals {
    if text.strip_prefix(sign) is some(rest) { return (sharps, rest) }
  }

  (0, text)
}

pub fn starts_with_accidental(text: Str) -> Bool {
  claim result == has_accidental_first(text)

  read_accidental(text).0 != 0
}

table accidental_name(sharps: Sharps) -> Str {
  -2 => "bb"
  -1 => "b"
  0  => ""
  1  => "#"
  2  => "##"
}

// Returns the note as a chart writes it, such as F# or b7.
pub fn Note.name(self) -> Text {
  claim result == @text()

  match @step {
    :letter(letter) => "{letter.name.upper_ascii()}{accidental_name(@sharps)}"
    :number(degree) => "{accidental_name(@sharps)}{degree}"
  }
}

pub spec fn Note.text(self) -> [u8] {
  signs = accidental_name(@sharps).bytes
  match @step {
    :letter(letter) => ["CDEFGAB".bytes[Int(letter)]] + signs
    :number(degree) => signs + [u8('0' + degree)]
  }
}

pub spec fn has_accidental_first(text: [u8]) -> Bool {
  text.starts_with("#") or text.starts_with("b") or text.starts_with("♯") or text.starts_with("♭")
}

// A note reads back from its name, whatever follows it, unless that's another sharp or flat.
pub proof fn note_reads_back(note: Note, rest: [u8], text: Str) {
  require text == note.text() + rest and not has_accidental_first(rest)

  claim read_note(text) is some((found, after)) and found == note and after == rest
}

pub fn Note.is_number(self) -> Bool { @step is :number(_) }

// A place on the line of fifths, from Fb to B#. These are the notes with at most one sharp or flat.
pub type Fifths = Int where -8 <= it <= 12

// The whole line, from Fbb to B##.
pub type AnyFifths = Int where -15 <= it <= 19

table letter_at(place: Int) -> Letter {
  0    => :c
  1    => :g
  2    => :d
  3    => :a
  4    => :e
  5    => :b
  else => :f
}

pub fn note_at(fifths: AnyFifths) -> Note {
  Note { step: :letter(letter_at(fifths.floor_mod(7))), sharps: (fifths + 1).floor_div(7) }
}
