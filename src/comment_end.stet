// Finds where a comment ends, in code or in the code inside a string.

import ./notation { BlockComment, ends_visibly, is_white, stands_at, wins_at }

// Where a block comment or a string ends. If it isn't closed, that's as far as it may run.
pub data End { at: Size, is_closed: Bool }

// The comment keeps any spaces at its end, but not its line ending.
pub fn line_comment_end(text: [u8], inside: Size) -> Size {
  claim inside <= result <= text.size and ends_line(text, result)

  var end = inside + text[inside..].find_or_end('\n')
  while end > inside and text[end - 1] == '\r' { end -= 1 }
  end
}

// A comment in a string may span lines only if that string may.
pub fn block_comment_end(
  text: [u8],
  inside: Size,
  comment: BlockComment,
  may_span_lines: Bool = true,
) -> End {
  proved require comment.open.size > 0 and ends_visibly(comment.close.bytes)

  claim if inside <= text.size { inside <= result.at <= text.size }
  claim if result.is_closed {
    0 < result.at <= text.size and not is_white(text[result.at - 1])
  }

  var at = inside, depth = 1
  while at < text.size {
    decreases text.size - at

    if text[at] == '\n' and not may_span_lines { break }
    if wins_at(text, at, comment.close, if comment.nests { comment.open[..] } else { "" }) {
      at += comment.close.size
      depth -= 1
      if depth == 0 { return End { at, is_closed: true } }
    } else if comment.nests and stands_at(text, at, comment.open) {
      at += comment.open.size
      depth += 1
    } else {
      at += 1
    }
  }

  End { at, is_closed: false }
}

// Whether no token begins between a position and the next line break.
pub spec fn ends_line(text: [u8], at: Int) -> Bool {
  every end in at..text.size {
    if 0 <= at and not is_white(text[end]) { text[at..end].has('\n') }
  }
}
