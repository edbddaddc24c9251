import ./reader { read_sheet }

fn outline_of(source: Str) -> Text {
  read_sheet(source)
    .outline()
    .map(entry => {
      Heading { at, name, .. } = entry.heading
      "{name}@{at.line}:{at.column} before {entry.start}"
    })
    .join(", ")
}

test outline_of {
  "| C |"                               => ""
  "[A] | C | F |\n# horns\n  Dub:\n| G" => "A@1:1 before 0, Dub@3:3 before 2"
}
