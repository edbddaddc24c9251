// Why a count that the library wrote is read as its number.

part of counts

proof fn written_count_is_read(count: Int, word: Str) {
  require count >= 0 and word == "x" + decimal(count)
  claim count_digits(word) is some(digits) and digits == decimal(count)
}

// Only visible ASCII comes after this space.
spec fn is_last_space(text: [u8], space: Int) -> Bool {
  text.get(space) == ' ' and every at in space + 1..text.size { text[at] is '!'..='~' }
}

pub proof fn split_count_reads_back(name: Str, count: Int, text: Str) {
  require count >= 0 and name.trim() == name and text == name.bytes + " x" + decimal(count)
  claim split_count(text) is some((own, digits)) and own == name and digits == decimal(count)

  prove is_last_space(text, name.size)

  written_count_is_read(count, cut_last_word(text).1)
}
