// A heading only names a section, so an ending that's typed as one is reported.

import ./helpers { played }

fn in_repeat(heading: Str) -> Text { "Key: Am\n|: Am | G |\n{heading} F :|\n[2.] E7 |" }

test "a first ending that's typed as a heading is reported" {
  heading = each("[1.]", "[1]", "1:", "[1,3.]", "[1st ending]", "[First Ending]", "1st time:")
  expect played(in_repeat(heading)) == "bad_ending at 3:1"
}
