import ./reader { read_sheet }

fn seams_of(source: Str) -> Text {
  (_, seams) = find_form(read_sheet(source).bars)
  seams.map(seam => seam.map(count => "{count}") else "-").join(" ")
}

test seams_of {
  "| C | F |"                        => "0 1 2"
  "| C |: F | G :| A |"              => "0 1 - 5 6"
  "|: C :|: F | G :| x1"             => "0 2 - 4"
  "|: C |1. F | G :| A |"            => "0 - - 4 5"
  "|: C |1. F :|2. G | A | B |"      => "0 - - 4 5 6"
  "|: C |2. F | G |1. A :| B |"      => "0 - - - 5 6"
  "|: C |1,3. F :|2,4. G | A :| B |" => "0 - - - 10 11"
}
