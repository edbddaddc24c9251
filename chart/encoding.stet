// Turns a file's bytes into text.

import ./excerpt { Excerpt }
import ./mistakes { Mistake, Position }

pub const byte_order_mark = "\u{feff}"

// Takes out each byte order mark, and makes each line end in LF.
pub fn normalize(source: [u8]) -> List<u8> {
  source.replace(byte_order_mark, "").replace("\r\n", "\n").replace("\r", "\n")
}

// Returns a line of a file that's been normalized.
pub fn decode(bytes: [u8], line: Int) -> Excerpt fails Mistake {
  claim succeeds == (is_utf8(bytes) and not bytes.contains(byte_order_mark))
  claim if succeeds { result.text == bytes }

  // A mark that's left was made by taking another out of the middle of it, so the file is damaged.
  // If it were kept, it would be written out, and then dropped when that's read.
  unspliced = bytes.first_items(bytes.find_bytes(byte_order_mark) else bytes.size)
  if unspliced.size == bytes.size and bytes.utf8() is some(text) {
    return Excerpt.of_line(text, line)
  }

  valid_part = bytes.first_items(unspliced.find_invalid_utf8() else unspliced.size).utf8_lossy()
  fail Mistake { problem: :not_utf8, at: Position { line, column: valid_part.char_count() + 1 } }
}
