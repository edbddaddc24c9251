// A chart as it's written on the page.

import ../music/chords { Chord }
import ./mistakes { Position }

// A beat carries on with whatever came before it.
pub type Symbol = chord(Chord) | beat | no_chord

// Returns the symbol as a chart writes it, such as Bbm7/F, / or N.C.
export fn Symbol.name(self) -> Text {
  match self {
    :chord(chord) => chord.name()
    :beat => "/"
    :no_chord => "N.C."
  }
}

pub data Bar {
  at: Position = Position { line: 1, column: 1 },
  symbols: List<Symbol> = [],
  starts_row: Bool = false,
  has_double_line: Bool = false,
}

pub data Sheet { bars: List<Bar> = [] }
