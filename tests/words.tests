// A word such as Bob is spelled from the pieces of a chord's name, but it isn't a chord.

import ../chord_chart { Chart }
import ./helpers { bars_of, played }

test "a word in a row is reported" {
  expect played("Key: Am\n| Am | G | Bob") == "unknown_symbol at 2:12"
  expect played("Key: Am\n| Am | N.C. Boom |") == "unknown_symbol at 2:13"
}

test "chords that are spelled from the same pieces are transposed" {
  chart = Chart.read("Key: Am\n| Bo | Bo7 | BoM7 | Amsus | Aminor | E7b9 |")
  expect chart.in_key("Cm").write() == "Key: Cm\n| Do | Do7 | DoM7 | Cmsus | Cminor | G7b9 |\n"
  expect bars_of(Chart.read("Key: Am\n| Go | Ebb | Bbo/Db |").in_key("Cm")) == "Bbo|F|C#o/E"
}

test "a title or a heading of such words is copied" {
  name = each("Boom Boom", "A Bomb", "Boo-Boo")
  expect Chart.read("Title: {name}\nKey: Am\n[{name}]\n| Am | G |").in_key("Cm").write()
    == "Title: {name}\nKey: Cm\n[{name}]\n| Cm | Bb |\n"
}
