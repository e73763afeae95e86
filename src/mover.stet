// Moves the later lines of a list's items as far as their first lines move.

import ./layout { Gap }
import ./notation { is_blank }
import ./piece { Piece, began_code_line }
import ./style { Style, indentation_at, is_blank_style, last_line }

// How the lines of an item move, whose first line had the indentation `first_line`. Its left edge
// was at `from`, and is now at `to`. Those two begin with the same `shared` bytes.
pub data Shift { first_line: [u8], from: [u8], to: List<u8>, shared: Size }

pub fn Shift.new(first_line: [u8], from: [u8], take to: List<u8>) -> Shift {
  shared = from.common_prefix(to).size
  Shift { first_line, from, to, shared }
}

// Whether a line moves at the end of its indentation. A fit may line up a mixed line, and then that
// is the left edge, and the comment lines that begin as it does go with it.
pub fn Shift.is_mixed(self, line: [u8]) -> Bool {
  are_mixed(line, @first_line) and not (line.starts_with(@from) and are_mixed(@from, @first_line))
}

// Whether two lines mix tabs and spaces so that the text can't say which is deeper.
pub fn are_mixed(line: [u8], first_line: [u8]) -> Bool {
  not line.starts_with(first_line) and not first_line.starts_with(indentation_at(line, 0))
}

// Blank lines don't move. Nor does a line that's further left than its item, such as an #ifdef.
pub fn write_shifted(edit out: List<u8>, space: [u8], shift: Shift) {
  claim (old out).is_prefix_of(out)
  claim if is_blank(shift.to) and is_blank(space) { is_shifted(out[old out.size..], space) }
  claim if space.has('\n') { out[old out.size..].has('\n') } else { out[old out.size..] == space }

  if last_line(space) is some(line) and shift.lost_range(line) is some((lost_start, lost_end)) {
    start = space.size - line.size
    out.extend(space[..start + lost_start])
    out.extend(shift.to[shift.shared..])
    out.extend(space[start + lost_end..])
  } else {
    out.extend(space)
  }
}

// Which bytes of a line's indentation give way to what its item gains, if it can move.
fn Shift.lost_range(self, line: [u8]) -> (Size, Size)? {
  edge = if @is_mixed(line) { indentation_at(line, 0) } else { @from }
  lost = @from[@shared..]
  if line.starts_with(edge) and edge.ends_with(lost) {
    (edge.size - lost.size, edge.size)
  } else {
    none
  }
}

pub fn blank_lines_before(piece: Piece) -> Size {
  max(piece.space.count(byte => byte == '\n') - 1, 0)
}

pub fn write_new_line(edit out: List<u8>, piece: Piece, blank_lines: Size, style: Style) {
  claim (old out).is_prefix_of(out)
  claim if is_blank_style(style) and style.line_ending.has('\n') {
    fills_gap(out, old out.size, out.size, piece, :new_line)
  }

  for line in 0..blank_lines + 1 {
    invariant if line > 0 and style.line_ending.has('\n') { out[old out.size..].has('\n') }

    out.extend(style.line_ending)
  }

  out.extend(style.margin)
  if piece.role is not :closer { out.extend(style.step) }
}

// A run is the pieces that move together. The next one begins where the list has a line break of
// its own, in either its old shape or its new one.
pub fn begins_run(pieces: [Piece], gaps: [Gap], at: Size) -> Bool {
  pieces[at].role is not :continued and (began_code_line(pieces, at) or gaps[at] is :new_line)
}

// Returns where the run that begins with a piece ends.
pub fn run_end(pieces: [Piece], gaps: [Gap], first: Size) -> Size {
  for at in first + 1..pieces.size {
    if begins_run(pieces, gaps, at) { return at }
  }

  pieces.size
}

pub fn is_first_item_on_line(pieces: [Piece], at: Size) -> Bool {
  pieces[at].role is :item
    and pieces[..at].last_where(piece => piece.role is :item)?.line_start != pieces[at].line_start
}

// Returns the indentation that a run's first line shares with those of its `later` pieces. A line
// that's no deeper than the list's margin, such as an #ifdef, has no say, unless it's a closing
// bracket at that margin. Nor has one that's mixed with its item's first, or any item from there on
// that begins on such a line.
pub fn left_edge(text: [u8], later: [Piece], first_line: [u8], margin: [u8]) -> [u8] {
  var edge = first_line, item_line = first_line
  for at, piece in later {
    if is_first_item_on_line(later, at) {
      previous = replace(edit item_line, indentation_at(text, piece.line_start))
      if are_mixed(item_line, previous) { break }
    }

    line = last_line(piece.space) else continue
    if line.starts_with(edge) or are_mixed(line, item_line) { continue }
    if line.starts_with(margin) and (line.size > margin.size or piece.kind is :closer) {
      edge = edge.common_prefix(line)
    }
  }

  edge
}

// Whether the bytes from `start` up to `end` are the gap that was chosen for a piece.
pub spec fn fills_gap(bytes: [u8], start: Int, end: Int, piece: Piece, gap: Gap) -> Bool {
  if not 0 <= start <= end <= bytes.size { return false }
  space = bytes[start..end]
  match gap {
    :kept => is_shifted(space, piece.space)
    :nothing => space.size == 0
    :one_space => space == [' ']
    :new_line => is_blank(space) and space.has('\n')
  }
}

// White space that's kept doesn't change within a line, and never loses its line break.
pub spec fn is_shifted(after: [u8], before: [u8]) -> Bool {
  is_blank(after) and if before.has('\n') { after.has('\n') } else { after == before }
}
