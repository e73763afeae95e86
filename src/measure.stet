// Measures lines in columns.

import ./notation { Syntax, white_space }
import ./scanner { Scanner }

// A tab can be any width, so an Int could overflow.
pub type Columns = i128

// Each character is one column, apart from a tab.
pub fn columns_of(bytes: [u8], tab_width: Size) -> Columns {
  tabs = bytes.count(byte => byte == '\t')
  others = bytes.count(byte => byte is not '\t' | 0x80..=0xbf)
  i128(tabs) * tab_width + others
}

// A line as far as it has been measured. Its `width` leaves out any white space at its end.
pub data Ruler { tab_width: Size, column: Columns = 0, width: Columns = 0 }

// The bytes have no line break.
pub fn Ruler.add(edit self, bytes: [u8]) {
  visible = bytes.trim_end_chars(white_space)
  if not visible.is_empty() { @advance(columns_of(visible, @tab_width)) }
  @column += columns_of(bytes[visible.size..], @tab_width)
}

// Passes over something that doesn't end in white space.
pub fn Ruler.advance(edit self, columns: Columns) {
  @column += columns
  @width = @column
}

// Returns the part of a position's line that comes before it.
pub fn line_before(text: [u8], at: Size) -> [u8] { text[..at].cut_last('\n').1 else text[..at] }

// Returns the rest of a position's line, up to any line comment.
pub fn line_after(syntax: Syntax, text: [u8], at: Size) -> [u8] {
  line_end = at + text[at..].find_or_end('\n')
  var scanner = Scanner(syntax, text, 0)
  while scanner.next() is some(token) and token.start < line_end {
    decreases scanner.text.size - scanner.at

    if token.kind is :line_comment and token.start >= at { return text[at..token.start] }
  }

  text[at..line_end]
}
