fn tokens_of(row: Str) -> Text {
  var rest = Excerpt.of_line(row, 1).trim(), tokens = List<Excerpt>()
  while next_token(edit rest) is some(token) { tokens.push(token) }
  tokens.map(token => "{token.text}@{token.at.column}").join(" ")
}

test tokens_of {
  ""            => ""
  " | C  F/A |" => "|@2 C@4 F/A@7 |@11"
  "|:C|F:|"     => "|:@1 C@3 |@4 F@5 :|@6"
  "C:||:F||"    => "C@1 :||:@2 F@6 ||@7"
  "B♭Δ7\t| E♭"  => "B♭Δ7@1 |@6 E♭@8"
  "C : |"       => "C@1 :@3 |@5"
}
