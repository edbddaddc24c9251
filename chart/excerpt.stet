// A part of a line that knows where it is, so that a mistake in it can be pointed at.

import ./mistakes { Position }

pub type Excerpt { pub readonly text: Str, pub readonly at: Position }
  claim 1 <= @at.column and @at.column + @text.size <= (1 << 56) + 1

pub fn Excerpt.of_line(text: Str, line: Int) -> Excerpt {
  Excerpt { text, at: Position { line, column: 1 } }
}

// Returns the first `size` bytes and the rest. A character isn't cut in two.
pub fn Excerpt.split_at(self, size: Size) -> (Excerpt, Excerpt) {
  head = @text.first_bytes(size)
  rest_at = Position { line: @at.line, column: @at.column + head.char_count() }
  (Excerpt { text: head, at: @at }, Excerpt { text: @text[head.size..], at: rest_at })
}

pub fn Excerpt.skip(self, size: Size) -> Excerpt { @split_at(size).1 }

pub fn Excerpt.trim(self) -> Excerpt {
  claim result.text == @text.trim()

  visible = @skip(@text.size - @text.trim_start().size)
  Excerpt { text: visible.text.trim_end(), at: visible.at }
}
