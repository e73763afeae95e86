// Writes a list's tokens with the gaps that were chosen for them.

import ./layout { Gap }
import ./notation { is_blank }
import ./piece { Piece, began_code_line, will_begin_code_line }

const indentation = ascii_set(" \t")

// `margin` is the indentation of the line that the list opens on, and `step` is one more level.
pub data Style { margin: [u8], step: [u8], line_ending: [u8] }

// Takes the margin and the line ending from the line that begins at a position.
pub fn style_at(text: [u8], line_start: Size, step: [u8]) -> Style {
  require line_start <= text.size

  claim if is_blank(step) { is_blank_style(result) }
  claim result.line_ending.has('\n')

  // The last line may have no ending, and then the one above it decides.
  ending =
    text[line_start..].find('\n').map(offset => line_start + offset) else text.find_last('\n')
  is_crlf = ending is some(feed) and feed > 0 and text[feed - 1] == '\r'
  Style {
    margin: indentation_at(text, line_start),
    step,
    line_ending: if is_crlf { "\r\n" } else { "\n" },
  }
}

pub fn indentation_at(text: [u8], line_start: Size) -> [u8] {
  require line_start <= text.size

  claim is_blank(result)

  text[line_start..text.skip(line_start, indentation)]
}

// How the lines of an item move, whose first line had the indentation `first_line`. Its left edge
// was at `from`, and is now at `to`. Those two begin with the same `shared` bytes.
pub data Shift { first_line: [u8], from: [u8], to: List<u8>, shared: Size }

pub fn Shift.new(first_line: [u8], from: [u8], take to: List<u8>) -> Shift {
  shared = from.common_prefix(to).size
  Shift { first_line, from, to, shared }
}

// Whether a line moves at the end of its indentation. A fit may line up a mixed line, and then that
// is the left edge, and the comment lines that begin as it does go with it.
pub fn Shift.is_mixed(self, line: [u8]) -> Bool {
  are_mixed(line, @first_line) and not (line.starts_with(@from) and are_mixed(@from, @first_line))
}

// Whether two lines mix tabs and spaces so that the text can't say which is deeper.
fn are_mixed(line: [u8], first_line: [u8]) -> Bool {
  not line.starts_with(first_line) and not first_line.starts_with(indentation_at(line, 0))
}

// `starts` says where each piece's token is in `bytes`.
pub data Written { bytes: List<u8>, starts: List<Size> }

pub fn write_list(text: [u8], pieces: [Piece], gaps: [Gap], style: Style) -> Written {
  require gaps.size == pieces.size

  // Every token is written as it was, and they're in their order.
  claim result.starts.size == pieces.size
  claim every at in 0..pieces.size { holds_at(result.bytes, result.starts[at], pieces[at].text) }
  claim every at in 1..pieces.size {
    result.starts[at - 1] + pieces[at - 1].text.size <= result.starts[at]
  }

  // Between them is just the white space that the gaps ask for, and nothing follows the last.
  claim result.bytes.size == end_of(pieces, result.starts, pieces.size)
  claim if is_blank_style(style)
      and style.line_ending.has('\n')
      and pieces.all(piece => is_blank(piece.space)) {
    every at in 0..pieces.size {
      fills_gap(
        result.bytes,
        end_of(pieces, result.starts, at),
        result.starts[at],
        pieces[at],
        gaps[at],
      )
    }
  }

  claim if pieces.size > 0 and gaps[0] is :kept and pieces[0].space.size == 0 {
    result.starts[0] == 0
  }

  var out = List<u8>(), starts = List<Size>()
  var shift = Shift(style.margin, style.margin, style.margin)

  // The indentation of the line of code that a piece was on, and of the one that it's now on.
  var old_line = style.margin, new_line = copy style.margin

  // Blank lines between items are kept. Those before a separator that moves up are written after
  // it.
  var blank_lines: Size = 0
  for at, piece in pieces {
    if piece.role is not :continued { blank_lines += blank_lines_before(piece) }

    gap_start = out.size
    match gaps[at] {
      :kept => write_shifted(edit out, piece.space, shift)
      :nothing => {}
      :one_space => out.push(' ')
      :new_line => write_new_line(edit out, piece, replace(edit blank_lines, 0), style)
    }

    if began_code_line(pieces, at) { old_line = indentation_at(text, piece.line_start) }
    begins_line = will_begin_code_line(pieces, at, out[gap_start..])
    if begins_line { new_line = copy indentation_after(out[gap_start..]) }
    if begins_run(pieces, gaps, at) {
      stays = began_code_line(pieces, at) and begins_line and old_line == new_line
      later = pieces[at + 1..run_end(pieces, gaps, at)]
      edge = if stays { old_line } else { left_edge(text, later, old_line, style.margin) }
      shift = Shift(old_line, edge, new_line)
    } else if is_first_item_on_line(pieces, at) {
      // An item that begins on another's later line moves as far as that line did.
      if are_mixed(old_line, shift.first_line) { shift = Shift(old_line, old_line, new_line) }
      shift.first_line = old_line
    }

    starts.push(out.size)
    out.extend(piece.text)
  }

  Written { bytes: out, starts }
}

pub fn blank_lines_before(piece: Piece) -> Size {
  max(piece.space.count(byte => byte == '\n') - 1, 0)
}

// After an escaped line break, a gap is all indentation.
pub fn indentation_after(gap: [u8]) -> [u8] { indentation_at(last_line(gap) else gap, 0) }

// A run is the pieces that move together. The next one begins where the list has a line break of
// its own, in either its old shape or its new one.
pub fn begins_run(pieces: [Piece], gaps: [Gap], at: Size) -> Bool {
  pieces[at].role is not :continued and (began_code_line(pieces, at) or gaps[at] is :new_line)
}

// Returns where the run that begins with a piece ends.
pub fn run_end(pieces: [Piece], gaps: [Gap], first: Size) -> Size {
  for at in first + 1..pieces.size {
    if begins_run(pieces, gaps, at) { return at }
  }

  pieces.size
}

fn is_first_item_on_line(pieces: [Piece], at: Size) -> Bool {
  pieces[at].role is :item
    and pieces[..at].last_where(piece => piece.role is :item)?.line_start != pieces[at].line_start
}

// Returns the indentation that a run's first line shares with those of its `later` pieces. A line
// that's no deeper than the list's margin, such as an #ifdef, has no say, unless it's a closing
// bracket at that margin. Nor has one that's mixed with its item's first, or any item from there on
// that begins on such a line.
pub fn left_edge(text: [u8], later: [Piece], first_line: [u8], margin: [u8]) -> [u8] {
  var edge = first_line, item_line = first_line
  for at, piece in later {
    if is_first_item_on_line(later, at) {
      previous = replace(edit item_line, indentation_at(text, piece.line_start))
      if are_mixed(item_line, previous) { break }
    }

    line = last_line(piece.space) else continue
    if line.starts_with(edge) or are_mixed(line, item_line) { continue }
    if line.starts_with(margin) and (line.size > margin.size or piece.kind is :closer) {
      edge = edge.common_prefix(line)
    }
  }

  edge
}

pub fn write_new_line(edit out: List<u8>, piece: Piece, blank_lines: Size, style: Style) {
  claim (old out).is_prefix_of(out)
  claim if is_blank_style(style) and style.line_ending.has('\n') {
    fills_gap(out, old out.size, out.size, piece, :new_line)
  }

  for line in 0..blank_lines + 1 {
    invariant if line > 0 and style.line_ending.has('\n') { out[old out.size..].has('\n') }

    out.extend(style.line_ending)
  }

  out.extend(style.margin)
  if piece.role is not :closer { out.extend(style.step) }
}

// Blank lines don't move. Nor does a line that's further left than its item, such as an #ifdef.
pub fn write_shifted(edit out: List<u8>, space: [u8], shift: Shift) {
  claim (old out).is_prefix_of(out)
  claim if is_blank(shift.to) and is_blank(space) { is_shifted(out[old out.size..], space) }
  claim if space.has('\n') { out[old out.size..].has('\n') } else { out[old out.size..] == space }

  if last_line(space) is some(line) and shift.lost_range(line) is some((lost_start, lost_end)) {
    start = space.size - line.size
    out.extend(space[..start + lost_start])
    out.extend(shift.to[shift.shared..])
    out.extend(space[start + lost_end..])
  } else {
    out.extend(space)
  }
}

// Which bytes of a line's indentation give way to what its item gains, if it can move.
fn Shift.lost_range(self, line: [u8]) -> (Size, Size)? {
  edge = if @is_mixed(line) { indentation_at(line, 0) } else { @from }
  lost = @from[@shared..]
  if line.starts_with(edge) and edge.ends_with(lost) {
    (edge.size - lost.size, edge.size)
  } else {
    none
  }
}

// Returns what follows the last line break, if there is one.
pub fn last_line(space: [u8]) -> [u8]? { space.cut_last('\n').1 }

pub spec fn holds_at(bytes: [u8], start: Int, part: [u8]) -> Bool {
  0 <= start and start + part.size <= bytes.size and bytes[start..start + part.size] == part
}

// Where the first `count` tokens end.
pub spec fn end_of(pieces: [Piece], starts: [Size], count: Int) -> Int {
  if 0 < count <= min(pieces.size, starts.size) {
    starts[count - 1] + pieces[count - 1].text.size
  } else {
    0
  }
}

// Whether the bytes from `start` up to `end` are the gap that was chosen for a piece.
spec fn fills_gap(bytes: [u8], start: Int, end: Int, piece: Piece, gap: Gap) -> Bool {
  if not 0 <= start <= end <= bytes.size { return false }
  space = bytes[start..end]
  match gap {
    :kept => is_shifted(space, piece.space)
    :nothing => space.size == 0
    :one_space => space == [' ']
    :new_line => is_blank(space) and space.has('\n')
  }
}

// White space that's kept doesn't change within a line, and never loses its line break.
pub spec fn is_shifted(after: [u8], before: [u8]) -> Bool {
  is_blank(after) and if before.has('\n') { after.has('\n') } else { after == before }
}

spec fn is_blank_style(style: Style) -> Bool {
  is_blank(style.margin) and is_blank(style.step) and is_blank(style.line_ending)
}
