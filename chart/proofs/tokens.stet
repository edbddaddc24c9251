// Why a written row splits into the words that it was made of, and each is taken for what it is.

part of tokens

pub spec fn is_bar_line(word: [u8]) -> Bool {
  word == "|" or word == "||" or word == "|:" or word == ":|" or word == ":|:"
}

pub spec fn is_mark(word: [u8]) -> Bool {
  word.last() == '.' and are_numbers(word[..word.size - 1])
}

// It has no stroke, and nothing that could make it an ending's mark or the start of one.
pub spec fn is_plain_word(word: [u8]) -> Bool {
  is_word(word)
    and not word.has('|')
    and word.last() != ','
    and not (word[0] is '0'..='9' and word.has('.'))
}

pub spec fn is_token(word: [u8]) -> Bool {
  is_bar_line(word) or is_mark(word) or is_plain_word(word)
}

// Tokens with spaces between them, and none at either end.
pub spec fn are_tokens(text: [u8]) -> Bool {
  has_row_bytes(text)
    and text.first() != ' '
    and text.last() != ' '
    and every word in words_of(text) { is_token(word) }
}

spec fn first_word(text: [u8]) -> [u8] { text[..text.find(' ') else text.size] }

spec fn comes_off(text: [u8]) -> Bool {
  word = first_word(text)
  rest = text[word.size..].trim()
  is_token(word) and are_tokens(rest) and words_of(text) == [word] + words_of(rest)
}

proof fn first_word_comes_off(text: [u8]) {
  require are_tokens(text) and not text.is_empty()

  spec word = first_word(text)
  spec rest = text[word.size..].trim_start_chars(" ")
  claim comes_off(text)

  prove rest == text[word.size..].trim()
  word_is_one(word)
  if word.size < text.size {
    spaces = text[word.size + 1..text.size - rest.size]
    prove text == word + " " + (spaces + rest)
    space_parts_words(word, spaces + rest)
    spaces_add_no_word(rest, spaces)
  }
}

// It has no stroke and no sign for a count.
pub spec fn is_in_bar(word: [u8]) -> Bool {
  every c in word { c is not '|' | 'x' | 'X' | 0x97 }
}

pub proof fn word_is_in_bar(word: Str) {
  require is_in_bar(word)
  claim bar_line_of(word) is none and count_digits(word) is none
}

pub proof fn count_reads_back(count: Int, word: Str) {
  require count >= 0 and word == "x" + decimal(count)
  claim bar_line_of(word) is none
    and count_digits(word) is some(digits)
    and digits == decimal(count)
}
