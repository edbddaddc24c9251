// A jump such as D.S. can't be followed, so it's reported. Ignoring it would leave out bars.

import ../chord_chart { Chart }
import ./drafts { Fillings, Parts, typed_in_full, with_mark_at_each_place }
import ./helpers { played, sections_of }

test "a jump in a heading is reported" {
  heading = each("[D.C.]", "[D.S. al Coda]", "D.S. al Coda:", "[To Coda]", "[𝄋 Verse]")
  expect played("| C |\n{heading}\n| F |") == "unknown_symbol at 2:1"
}

test "a name that only looks like a jump is a section's" {
  name = each("Coda", "Fine", "D", "Bobby D's solo", "Ltd.Co", "D.Scott", "Real fine", "Into coda")
  expect sections_of(Chart.read("[{name}]\n| C |")) == [name]
}

table Jump      | typed: Str {
  capo          | " D.C. "
  segno         | " d.s "
  bracketed     | "(D.S.)"
  capo_in_full  | " Da Capo "
  segno_in_full | "-DAL  SEGNO-"
  al_coda       | " DS al\u{a0}Coda "
  al_fine       | " DC al Fine "
  to_coda       | " To Coda "
  segno_sign    | "𝄋"
  coda_sign     | "𝄌"
}

test "a jump is reported, wherever it's put" (parts: Parts, fillings: Fillings, jump: Jump) {
  source = typed_in_full(parts.first_items(2), fillings)
  for marked in with_mark_at_each_place(source, jump.typed) { expect Chart.read(marked) fails _ }
}
