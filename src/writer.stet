// Writes a list's tokens with the gaps that were chosen for them.

import ./layout { Gap }
import ./mover {
  Shift, are_mixed, begins_run, blank_lines_before, fills_gap, is_first_item_on_line, left_edge,
  run_end, write_new_line, write_shifted,
}
import ./notation { is_blank }
import ./piece { Piece, began_code_line, will_begin_code_line }
import ./style { Style, indentation_after, indentation_at, is_blank_style }

// `starts` says where each piece's token is in `bytes`.
pub data Written { bytes: List<u8>, starts: List<Size> }

pub fn write_list(text: [u8], pieces: [Piece], gaps: [Gap], style: Style) -> Written {
  require gaps.size == pieces.size

  // Every token is written as it was, and they're in their order.
  claim result.starts.size == pieces.size
  claim every at in 0..pieces.size { holds_at(result.bytes, result.starts[at], pieces[at].text) }
  claim every at in 1..pieces.size {
    result.starts[at - 1] + pieces[at - 1].text.size <= result.starts[at]
  }

  // Between them is just the white space that the gaps ask for, and nothing follows the last.
  claim result.bytes.size == end_of(pieces, result.starts, pieces.size)
  claim if is_blank_style(style)
      and style.line_ending.has('\n')
      and pieces.all(piece => is_blank(piece.space)) {
    every at in 0..pieces.size {
      fills_gap(
        result.bytes,
        end_of(pieces, result.starts, at),
        result.starts[at],
        pieces[at],
        gaps[at],
      )
    }
  }

  claim if pieces.size > 0 and gaps[0] is :kept and pieces[0].space.size == 0 {
    result.starts[0] == 0
  }

  var out = List<u8>(), starts = List<Size>()
  var shift = Shift(style.margin, style.margin, style.margin)

  // The indentation of the line of code that a piece was on, and of the one that it's now on.
  var old_line = style.margin, new_line = copy style.margin

  // Blank lines between items are kept. Those before a separator that moves up are written after
  // it.
  var blank_lines: Size = 0
  for at, piece in pieces {
    if piece.role is not :continued { blank_lines += blank_lines_before(piece) }

    gap_start = out.size
    match gaps[at] {
      :kept => write_shifted(edit out, piece.space, shift)
      :nothing => {}
      :one_space => out.push(' ')
      :new_line => write_new_line(edit out, piece, replace(edit blank_lines, 0), style)
    }

    if began_code_line(pieces, at) { old_line = indentation_at(text, piece.line_start) }
    begins_line = will_begin_code_line(pieces, at, out[gap_start..])
    if begins_line { new_line = copy indentation_after(out[gap_start..]) }
    if begins_run(pieces, gaps, at) {
      stays = began_code_line(pieces, at) and begins_line and old_line == new_line
      later = pieces[at + 1..run_end(pieces, gaps, at)]
      edge = if stays { old_line } else { left_edge(text, later, old_line, style.margin) }
      shift = Shift(old_line, edge, new_line)
    } else if is_first_item_on_line(pieces, at) {
      // An item that begins on another's later line moves as far as that line did.
      if are_mixed(old_line, shift.first_line) { shift = Shift(old_line, old_line, new_line) }
      shift.first_line = old_line
    }

    starts.push(out.size)
    out.extend(piece.text)
  }

  Written { bytes: out, starts }
}

pub spec fn holds_at(bytes: [u8], start: Int, part: [u8]) -> Bool {
  0 <= start and start + part.size <= bytes.size and bytes[start..start + part.size] == part
}

// Where the first `count` tokens end.
pub spec fn end_of(pieces: [Piece], starts: [Size], count: Int) -> Int {
  if 0 < count <= min(pieces.size, starts.size) {
    starts[count - 1] + pieces[count - 1].text.size
  } else {
    0
  }
}
