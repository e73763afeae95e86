// The indentation and the line ending that a list's new lines are written with.

import ./notation { is_blank }

const indentation = ascii_set(" \t")

// `margin` is the indentation of the line that the list opens on, and `step` is one more level.
pub data Style { margin: [u8], step: [u8], line_ending: [u8] }

// Takes the margin and the line ending from the line that begins at a position.
pub fn style_at(text: [u8], line_start: Size, step: [u8]) -> Style {
  require line_start <= text.size

  claim if is_blank(step) { is_blank_style(result) }
  claim result.line_ending.has('\n')

  // The last line may have no ending, and then the one above it decides.
  ending =
    text[line_start..].find('\n').map(offset => line_start + offset) else text.find_last('\n')
  is_crlf = ending is some(feed) and feed > 0 and text[feed - 1] == '\r'
  Style {
    margin: indentation_at(text, line_start),
    step,
    line_ending: if is_crlf { "\r\n" } else { "\n" },
  }
}

pub fn indentation_at(text: [u8], line_start: Size) -> [u8] {
  require line_start <= text.size

  claim is_blank(result)

  text[line_start..text.skip(line_start, indentation)]
}

// After an escaped line break, a gap is all indentation.
pub fn indentation_after(gap: [u8]) -> [u8] { indentation_at(last_line(gap) else gap, 0) }

// Returns what follows the last line break, if there is one.
pub fn last_line(space: [u8]) -> [u8]? { space.cut_last('\n').1 }

pub spec fn is_blank_style(style: Style) -> Bool {
  is_blank(style.margin) and is_blank(style.step) and is_blank(style.line_ending)
}
