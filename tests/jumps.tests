// A jump such as D.S. can't be followed, so it's reported. Ignoring it would leave out bars.

import ./helpers { played }

test "a jump in a heading is reported" {
  heading = each("[D.C.]", "[D.S. al Coda]", "D.S. al Coda:", "[To Coda]", "[𝄋 Verse]")
  expect played("| C |\n{heading}\n| F |") == "unknown_symbol at 2:1"
}
