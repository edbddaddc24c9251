// A word such as Bob is spelled from the pieces of a chord's name, but it isn't a chord.

import ../chord_chart { Chart }
import ./helpers { bars_of, played }

test "a word in a row is reported" {
  expect played("Key: Am\n| Am | G | Bob") == "unknown_symbol at 2:12"
  expect played("Key: Am\n| Am | N.C. Boom |") == "unknown_symbol at 2:13"
}

test "chords that are spelled from the same pieces are transposed" {
  chart = Chart.read("Key: Am\n| Bo | Bo7 | BoM7 | Amsus | Aminor | E7b9 |")
  expect chart.in_key("Cm").write() == "Key: Cm\n| Do | Do7 | DoM7 | Cmsus | Cminor | G7b9 |\n"
  expect bars_of(Chart.read("Key: Am\n| Go | Ebb | Bbo/Db |").in_key("Cm")) == "Bbo|F|C#o/E"
}

test "a title or a heading of such words is copied" {
  name = each("Boom Boom", "A Bomb", "Boo-Boo")
  expect Chart.read("Title: {name}\nKey: Am\n[{name}]\n| Am | G |").in_key("Cm").write()
    == "Title: {name}\nKey: Cm\n[{name}]\n| Cm | Bb |\n"
}

test "of all short words, just those that name a kind of chord are played" {
  letters = "abcdefghijklmnopqrstuvwxyz".char_list()
  var endings: List<Text> = [""], qualities = List<Text>()
  for _ in 1..=3 {
    endings = endings.flat_map(start => letters.map(letter => "{start}{letter}"))
    qualities += endings.filter(ending => played("| C#{ending} |") != "unknown_symbol at 1:3")
  }

  expect qualities.join(" ") == "m o mi mm add alt aug dim maj mim min mmi mmm sus"
}

type Kind = digit | flat | circle | letters | sign

table Piece   | typed: Str | kind: Kind {
  seventh     | "7"        | :digit
  no_third    | "no3"      | :digit
  flat        | "b"        | :flat
  flat_sign   | "(♭)"      | :flat
  circle      | "o"        | :circle
  in_brackets | "(o)"      | :circle
  minor       | "m"        | :letters
  major       | "M"        | :letters
  in_full     | "minor"    | :letters
  suspended   | "sus"      | :letters
  degree      | "°"        | :sign
  triangle    | "Δ"        | :sign
  hyphen      | "-"        | :sign
  plus        | "+"        | :sign
}

type Pieces = List<Piece> where 1 <= it.size <= 4

test "a row, a field and a heading agree on which words are chords" (pieces: Pieces) {
  kinds = pieces.map(piece => piece.kind)
  is_word =
    kinds.has(:flat) or (kinds.has(:circle) and kinds.count(kind => kind is :circle | :letters) > 1)

  // The root has all the flats that it can take, and a quality can't begin with one.
  is_chord = pieces[0] != :flat and (kinds.has(:digit) or not is_word)
  quality = pieces.map(piece => piece.typed).join("")
  for word in ["Bbb{quality}", "Bbb{quality}/Db"] {
    expect played("| {word} |") == if is_chord { word } else { "unknown_symbol at 1:3" }
    expect played("Title: A {word}\n| C |") == if is_chord { "unknown_line at 1:8" } else { "C" }
    expect played("[A {word}] | C |") == if is_chord { "chords_in_heading at 1:1" } else { "C" }
  }

  // The digit of a root or a bass note isn't the quality's.
  expect (played("| b7{quality}/b3 |") != "unknown_symbol at 1:3") == is_chord
}
