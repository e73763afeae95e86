// Carries the cursor from a list to its rewritten form.

import ./piece { Piece }
import ./writer { Written }

// Takes a position in the original text, and returns one in the written list.
pub fn moved_cursor(pieces: [Piece], written: Written, cursor: Size) -> Size {
  // A cursor on a token stays the same distance into it. Pieces are in the order of the text.
  claim every at, piece in pieces {
    if piece.start <= cursor < piece.end
        and pieces[..at].all(earlier => earlier.end <= piece.start) {
      result == written.starts[at] + (cursor - piece.start)
    }
  }

  at = pieces.find_where(piece => cursor < piece.end) else panic("the cursor is in the list")
  piece = pieces[at]
  start = written.starts[at]
  if piece.start <= cursor { return start + (cursor - piece.start) }

  // The cursor was in white space, or on a trailing separator that's gone.
  previous_end = written.starts[at - 1] + pieces[at - 1].text.size
  space = written.bytes[previous_end..start]
  distance = piece.start - cursor
  if space == piece.space and distance <= space.size { return start - distance }

  // On a nested list's bracket, the cursor would choose that list the next time.
  if space.is_empty() and piece.kind is :opener { 0 } else { previous_end }
}
