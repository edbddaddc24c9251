// Why a line that was accepted is taken for the same kind once it's written out.

part of lines

spec fn LineKind.is_writable(self, text: Str) -> Bool {
  match self {
    :comment => is_comment(text)
    :field => not text.is_empty() and is_field(text)
    :heading(heading, _) => is_writable_heading(heading)
    :blank | :key(_) | :row => true
  }
}

pub spec fn is_writable_heading(heading: Heading) -> Bool {
  is_heading_name(heading.name) and (heading.times is not none or split_count(heading.name) is none)
}

spec fn is_heading_name(name: Str) -> Bool {
  opaque
  is_line(name)
    and not (name.is_blank() or name.has(']') or name.has('|'))
    and not (has_count(name) or has_jump(name) or is_chord_list(name) or has_key_label(name))
}

pub spec fn is_field(text: Str) -> Bool {
  opaque
  not is_comment(text)
    and split_label(Excerpt.of_line(text, 1)) is some(label)
    and not (label.is_bracketed or label.name.bytes.equals_no_case_ascii("key"))
    and not (label.rest.text.is_empty() or label.rest.text.has('|'))
    and not is_chord_list(label.rest.text)
}

spec fn is_key_line(line: Excerpt, key: WrittenKey?) -> Bool {
  split_label(line) is some(label)
    and not label.is_bracketed
    and label.name.bytes.equals_no_case_ascii("key")
    and key is some(known)
    and read_key(label.rest.text) == known
}

// The text between a heading's brackets is taken for its name and its count.
spec fn is_text_of(text: Str, heading: Heading) -> Bool {
  is_heading_name(heading.name) and match (split_count(text), heading.times) {
    (none, none) => text == heading.name
    (some((name, digits)), some(times)) =>
      name == heading.name and digits.bytes.parse_digits(10) == times
    else => false
  }
}

spec fn is_heading_line(line: Excerpt, heading: Heading) -> Bool {
  split_label(line) is some(label)
    and label.is_bracketed
    and label.rest.text.is_empty()
    and is_text_of(label.name, heading)
}

proof fn key_line_is_read(line: Excerpt, key: WrittenKey) {
  require line.text == "Key: " + key.text()
  claim is_key_line(line, key)

  cut_join("Key", ':', " " + key.text())
  prove (" " + key.text()).trim() == key.text()
  if split_label(line) is some(label) {
    prove label.name == "Key" and label.rest.text == key.text()
    key_reads_back(key, label.rest.text)
  }
}

proof fn heading_line_is_read(line: Excerpt, heading: Heading) {
  require is_writable_heading(heading) and line.text == "[" + heading_words(heading) + "]"
  claim is_heading_line(line, heading)

  words = heading_words(heading)
  if heading.times is some(times) { number_reads_again(times) }
  prove heading.name.trim() == heading.name
  prove words.trim() == words and not words.has(']') and not words.has('|')
  cut_join(words, ']', [])
  if split_label(line) is some(label) {
    prove label.name == words
    if heading.times is some(times) { split_count_reads_back(heading.name, times, label.name) }
  }
}
