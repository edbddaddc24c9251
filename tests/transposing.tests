import ../chord_chart { Chart }
import ../music/keys { Key, WrittenKey }
import ./drafts { Fillings, Parts, typed_in_full }
import ./helpers { bars_of }

const sample: [u8] = embed "../samples/harbour-street.txt"

test "a transposed chart can be unfolded, and says its new key" {
  chart = Chart.read(sample).in_key("G")
  expect chart.key_name() == "G" and chart.played_count() == 30
  expect bars_of(chart).starts_with("N.C.|D7 / / /|G|Am7|G/B B7/D#|Em|C C#dim|D7|G|")
  expect chart.write().contains("\nKey: G\n")
}

test "a key with no signature is written as the one that sounds the same" {
  expect Chart.read("Key: C\n| C | F |").in_key("G#").write() == "Key: Ab\n| Ab | Db |\n"
}

const signed_keys: List<Text> = [
  "Cb", "Gb", "Db", "Ab", "Eb", "Bb", "F", "C", "G", "D", "A", "E", "B", "F#", "C#", "Abm", "Ebm",
  "Bbm", "Fm", "Cm", "Gm", "Dm", "Am", "Em", "Bm", "F#m", "C#m", "G#m", "D#m", "A#m",
]

test "every key keeps its name, unless it has no signature and the chords are respelled too" {
  letter = each("A", "B", "C", "D", "E", "F", "G")
  name = "{letter}{each("bb", "b", "", "#", "##")}{each("", "m")}"
  chart = Chart.read("Key: {name}\n| {name} |")
  for kept in [chart, chart.with_similes()] {
    expect kept.key_name() == name and kept.write() == "Key: {name}\n| {name} |\n"
  }

  twin = bars_of(chart.in_key(name))
  expect signed_keys.has(twin) and (twin == name) == signed_keys.has(name)
  expect heights(twin, name) == heights(name, name)
  for respelled in [chart.in_key(name), chart.in_numbers()] {
    expect respelled.key_name() == twin and respelled.write().starts_with("Key: {twin}\n")
  }
}

test "a minor key's lowered second has one root, whether the chord is major or minor" {
  chart = Chart.read("Key: Am\n| Am | Bbm7 | Bb | A#dim | Ab |")
  expect bars_of(chart.in_key("Dm")) == "Dm|Ebm7|Eb|D#dim|C#"
  expect bars_of(chart.in_key("Ebm")) == "Ebm|Em7|E|Edim|D"
  expect bars_of(chart.in_numbers()) == "1m|b2m7|b2|#1dim|#7"
}

test "the bass of a lowered second is spelled from that root" {
  chart = Chart.read("Key: Am\n| A#m/C# |")
  expect bars_of(chart.in_key("Am")) == "Bbm/Db" and bars_of(chart.in_numbers()) == "b2m/b4"
}

test "in a major key, a minor chord a semitone up is a raised first" {
  expect bars_of(Chart.read("Key: C\n| Dbm |").in_key("D")) == "D#m"
}

test "a chart isn't transposed by guesswork" {
  expect Chart.read("| C |").in_key("D") fails :no_key
  expect Chart.read("Key: C\n| C |").in_key(each("", "H", "5", "D7")) fails :unknown_key
  expect Chart.read("Key: C\n| C |").in_key([0xff]) fails :unknown_key
  expect Chart.read("Key: C\n| C |").in_key("Am") fails :other_mode
  expect Chart.read("Key: Am\n| Am |").in_key("C") fails :other_mode
}

// Works on the text alone. It puts a number in place of each note that begins a word or follows a
// slash: how many semitones that is above the key's name.
fn heights(bars: Str, key_name: Str) -> Text {
  (tonic, _) = leading_pitch(key_name) else panic("a key's name begins with a note")
  parts = bars.split_in(ascii_set(" |/")).map(part => {
    (pitch, rest) = leading_pitch(part) else return "{part}"
    "{(pitch - tonic).floor_mod(12)}:{rest}"
  })

  parts.join(" ")
}

fn leading_pitch(text: Str) -> (Int, Str)? {
  white_key = try "C D EF G A B".bytes.find(try text.get(0))
  rest = text[1..].trim_start_chars(ascii_set("#b"))
  signs = text[1..text.size - rest.size]
  (white_key + signs.count("#") - signs.count("b"), rest)
}

test "every note of the rewritten text has moved as far as the key" (
  parts: Parts,
  fillings: Fillings,
  from: WrittenKey,
  target: Key,
) {
  to = Key { ..target, mode: from.mode }.written()
  chart = Chart.read("Key: {from.name()}\n{typed_in_full(parts, fillings)}")
  again = Chart.read(chart.in_key(to.name()).write())
  expect again.key_name() == to.name() and again.played_count() == chart.played_count()
  expect heights(bars_of(again), to.name()) == heights(bars_of(chart), from.name())
}

test "going through another key changes nothing" (fillings: Fillings, between: Key) {
  chart = Chart.read("Key: Em\n{typed_in_full([:repeat(4, none)], fillings)}")
  detour = chart.in_key(Key { ..between, mode: :minor }.written().name())
  expect detour.in_key("Gm").write() == chart.in_key("Gm").write()
}

test "a chart in numbers reads back, and gives the same letters in any key" (
  parts: Parts,
  fillings: Fillings,
  from: WrittenKey,
  target: Key,
) {
  to = Key { ..target, mode: from.mode }.written().name()
  chart = Chart.read("Key: {from.name()}\n{typed_in_full(parts, fillings)}")
  numbers = Chart.read(chart.in_numbers().write())
  expect numbers.played_count() == chart.played_count()
  expect bars_of(numbers.in_key(to)) == bars_of(chart.in_key(to))
  expect bars_of(numbers) == bars_of(chart.in_key(to).in_numbers())
}

test "a chart with no key can't be numbered" {
  expect Chart.read("| C |").in_numbers() fails :no_key
}
