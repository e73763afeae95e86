// This file is only here for its proofs, of what the writer and the cursor's move do together.
import ./src/cursor_move { moved_cursor }
import ./src/layout { Gap }
import ./src/outline { Piece }
import ./src/writer { Style, write_list }

// A cursor on a token ends up on the same byte of it, whatever gaps are chosen.
pub fn byte_under_cursor(pieces: [Piece], gaps: [Gap], style: Style, at: Size, offset: Size) -> u8 {
  require gaps.size == pieces.size, at < pieces.size, offset < pieces[at].text.size
  require pieces[at].end == pieces[at].start + pieces[at].text.size
  require pieces[..at].all(earlier => earlier.end <= pieces[at].start)

  claim result == pieces[at].text[offset]

  written = write_list(pieces, gaps, style)
  written.bytes[moved_cursor(pieces, written, pieces[at].start + offset)]
}
