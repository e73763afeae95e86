// Writes a list's tokens with the gaps that were chosen for them.

import ./layout { Gap }
import ./mover { Mover, fills_gap }
import ./notation { is_blank }
import ./piece { Piece }
import ./style { Style, is_blank_style }

// `starts` says where each piece's token is in `bytes`.
pub data Written { bytes: List<u8>, starts: List<Size> }

pub fn write_list(text: [u8], pieces: [Piece], gaps: [Gap], style: Style) -> Written {
  require gaps.size == pieces.size

  // Every token is written as it was, and they're in their order.
  claim result.starts.size == pieces.size
  claim every at in 0..pieces.size { holds_at(result.bytes, result.starts[at], pieces[at].text) }
  claim every at in 1..pieces.size {
    result.starts[at - 1] + pieces[at - 1].text.size <= result.starts[at]
  }

  // Between them is just the white space that the gaps ask for, and nothing follows the last.
  claim result.bytes.size == end_of(pieces, result.starts, pieces.size)
  claim if is_blank_style(style)
      and style.line_ending.has('\n')
      and pieces.all(piece => is_blank(piece.space)) {
    every at in 0..pieces.size {
      fills_gap(
        result.bytes,
        end_of(pieces, result.starts, at),
        result.starts[at],
        pieces[at],
        gaps[at],
      )
    }
  }

  claim if pieces.size > 0 and gaps[0] is :kept and pieces[0].space.size == 0 {
    result.starts[0] == 0
  }

  var out = List<u8>(), starts = List<Size>()
  var mover = Mover(text, pieces, gaps, style)
  for at, piece in pieces {
    mover.write_gap(edit out, at)
    starts.push(out.size)
    out.extend(piece.text)
  }

  Written { bytes: out, starts }
}

pub spec fn holds_at(bytes: [u8], start: Int, part: [u8]) -> Bool {
  0 <= start and start + part.size <= bytes.size and bytes[start..start + part.size] == part
}

// Where the first `count` tokens end.
pub spec fn end_of(pieces: [Piece], starts: [Size], count: Int) -> Int {
  if 0 < count <= min(pieces.size, starts.size) {
    starts[count - 1] + pieces[count - 1].text.size
  } else {
    0
  }
}
