// Writes the gaps of a list, and moves its items' later lines as far as their first lines move.
//
// The first part of this file is all that a split needs. What a join adds comes next, then what a
// fit adds, and then how one line is shifted.

import ./layout { Gap }
import ./notation { is_blank }
import ./piece { Piece, began_code_line, will_begin_code_line }
import ./style { Style, indentation_after, indentation_at, is_blank_style, last_line }

// It works a run at a time. A run is the pieces that move together, and the next one begins where
// the list has a line break of its own, in either its old shape or its new one.
pub type Mover {
  text: [u8],
  pub readonly pieces: [Piece],
  pub readonly gaps: [Gap],
  pub readonly style: Style,
  // The indentation of the line that the list opened on. Only a fit gives the style another.
  old_margin: [u8],
  fit: InFit?,
  // The indentation of the code line that the latest piece was on, and of the one that it's now on.
  old_line: [u8],
  new_line: List<u8>,
  shift: Shift,
  // Blank lines between items are kept. Those before a separator that moves up go after it.
  blank_lines: Size = 0,
}

// For a split or a join, which leaves the list its margin.
pub fn Mover.new(text: [u8], pieces: [Piece], gaps: [Gap], style: Style) -> Mover {
  starting_mover(text, pieces, gaps, style, style.margin, none)
}

fn starting_mover(
  text: [u8],
  pieces: [Piece],
  gaps: [Gap],
  style: Style,
  old_margin: [u8],
  take fit: InFit?,
) -> Mover {
  Mover {
    text,
    pieces,
    gaps,
    style,
    old_margin,
    fit,
    old_line: old_margin,
    new_line: style.margin,
    shift: Shift(old_margin, old_margin, style.margin),
  }
}

// Writes the white space before a piece. It has to be called for each piece in turn.
pub inline fn Mover.write_gap(edit self, edit out: List<u8>, at: Size) {
  require at < @pieces.size, at < @gaps.size

  claim (old out).is_prefix_of(out)
  claim if (old self).writes_only_space() { @writes_only_space() }
  claim if (old self).writes_only_space() and is_blank(@pieces[at].space) {
    fills_gap(out, old out.size, out.size, @pieces[at], @gaps[at])
  }

  // Whatever it's given, a line break stays one, and no other space that's kept changes.
  claim if @gaps[at] is :kept {
    if @pieces[at].follows_break() {
      out[old out.size..].has('\n')
    } else {
      out[old out.size..] == @pieces[at].space
    }
  }

  piece = @pieces[at]
  if piece.role is not :continued { @blank_lines += blank_lines_before(piece) }
  start = out.size
  match @gaps[at] {
    :kept if @fit is some(fit) and fit.moves_with_list(piece, @shift) =>
      write_shifted(edit out, piece.space, fit.list_shift)
    :kept => write_shifted(edit out, piece.space, @shift)
    :nothing => {}
    :one_space => out.push(' ')
    :new_line => write_new_line(edit out, piece, replace(edit @blank_lines, 0), @style)
  }

  if @has_break_at(at) { @enter_line(at, out[start..]) }
  if @begins_run(at) {
    @enter_run(at)
  } else if is_first_item_on_line(@pieces, at) {
    @enter_joined_item()
  }
}

// Whether a piece begins a code line in the list's old shape or its new one.
fn Mover.has_break_at(self, at: Size) -> Bool {
  began_code_line(@pieces, at) or @gaps[at] is :new_line
}

fn Mover.begins_run(self, at: Size) -> Bool {
  @pieces[at].role is not :continued and @has_break_at(at)
}

// Notes the indentation of any line that a piece began, or begins now that `space` is before it.
inline fn Mover.enter_line(edit self, at: Size, space: [u8]) {
  if began_code_line(@pieces, at) { @old_line = indentation_at(@text, @pieces[at].line_start) }
  if will_begin_code_line(@pieces, at, space) {
    @new_line.clear()
    @new_line.extend(indentation_after(space))
  }
}

// Works out how far the lines of the run that begins with a piece move.
inline fn Mover.enter_run(edit self, first: Size) {
  edge = if @is_in_place(first) {
    @old_line
  } else {
    left_edge(@text, @rest_of_run(first), @old_line, @old_margin)
  }

  @shift = Shift(@old_line, edge, @new_line)
}

// Whether a run already began its line at the right depth, for the list's old margin.
fn Mover.is_in_place(self, first: Size) -> Bool {
  if not began_code_line(@pieces, first) { return false }
  if @gaps[first] is :new_line {
    @old_line.strip_prefix(@old_margin) is some(step) and step == @style.step
  } else {
    @pieces[first - 1].is_escaped_break() and @old_line == @new_line
  }
}

// Returns the pieces after a run's first, or at least those that follow a break.
fn Mover.rest_of_run(self, first: Size) -> [Piece] {
  var end = first + 1
  while end < @pieces.size and not @begins_run(end) { end += 1 }
  fit = @fit else return @pieces[first + 1..end]
  fit.lines_between(@pieces[first].end, @pieces[end - 1].end)
}

// Returns the indentation that a run's first line shares with those of its `later` pieces. A line
// that's no deeper than the list's margin, such as an #ifdef, has no say, unless it's a closing
// bracket at that margin. Nor has one that's mixed with its item's first.
fn left_edge(text: [u8], later: [Piece], first_line: [u8], margin: [u8]) -> [u8] {
  from first_line

  var edge = first_line, item_line = first_line
  for at, piece in later {
    // Only a join's run has a second item. From one that begins on a mixed line, none has a say.
    if is_first_item_on_line(later, at) {
      previous = replace(edit item_line, indentation_at(text, piece.line_start))
      if are_mixed(item_line, previous) { break }
    }

    line = last_line(piece.space) else continue
    if line.starts_with(edge) or are_mixed(line, item_line) { continue }
    if line.starts_with(margin) and (line.size > margin.size or piece.kind is :closer) {
      edge = edge.common_prefix(line)
    }
  }

  edge
}

fn blank_lines_before(piece: Piece) -> Size { max(piece.space.count(byte => byte == '\n') - 1, 0) }

fn write_new_line(edit out: List<u8>, piece: Piece, blank_lines: Size, style: Style) {
  claim (old out).is_prefix_of(out)
  claim if is_blank_style(style) and style.line_ending.has('\n') {
    fills_gap(out, old out.size, out.size, piece, :new_line)
  }

  for line in 0..blank_lines + 1 {
    invariant if line > 0 and style.line_ending.has('\n') { out[old out.size..].has('\n') }

    out.extend(style.line_ending)
  }

  out.extend(style.margin)
  if piece.role is not :closer { out.extend(style.step) }
}

// What a join adds: an item may begin on a later line of the one before it, and so in its run.

fn is_first_item_on_line(pieces: [Piece], at: Size) -> Bool {
  pieces[at].role is :item
    and pieces[..at].last_where(piece => piece.role is :item)?.line_start != pieces[at].line_start
}

// Such an item moves as far as that line did. In a split, this changes nothing, as an item is
// always on its run's first line.
fn Mover.enter_joined_item(edit self) {
  if are_mixed(@old_line, @shift.first_line) { @shift = Shift(@old_line, @old_line, @new_line) }
  @shift.first_line = @old_line

  // This line is the open question in NOTES.md.
  @shift.is_edge_mixed = are_mixed(@shift.from, @old_line)
}

// What a fit adds: the list may have a new margin, its pieces leave out those of the lists inside
// it, and some of its items' lines are lined up.

// `list_shift` is from the list's old margin to its new one. The other two fields are the chosen
// list's: its margin, and its pieces that follow a break, at any depth.
data InFit { list_shift: Shift, chosen_margin: [u8], after_breaks: [Piece] }

// For one list of a fit, which now opens on a line with this `margin`. Its items' lines move as a
// split of the original text would move them, and then as far again as the margin has.
pub fn Mover.in_fit(
  text: [u8],
  pieces: [Piece],
  gaps: [Gap],
  margin: [u8],
  chosen: Style,
  after_breaks: [Piece],
) -> Mover {
  old_margin = indentation_at(text, pieces[0].line_start)
  list_shift = Shift(old_margin, old_margin, margin)
  fit = InFit { list_shift, chosen_margin: chosen.margin, after_breaks }
  starting_mover(text, pieces, gaps, Style { ..chosen, margin }, old_margin, fit)
}

// A line that's left of its item, such as a label, still moves with a nested list. One that's no
// deeper than the chosen list, such as an #ifdef, doesn't.
fn InFit.moves_with_list(self, piece: Piece, shift: Shift) -> Bool {
  last_line(piece.space) is some(line)
    and not line.starts_with(shift.from)
    and not shift.is_mixed(line)
    and not @chosen_margin.starts_with(line)
}

// The lines of the lists inside an item have a say in its left edge, as they do in a split.
fn InFit.lines_between(self, start: Size, end: Size) -> [Piece] {
  first = @after_breaks.partition_point(piece => piece.start < start)
  @after_breaks[first..@after_breaks.partition_point(piece => piece.start < end)]
}

// Has the line that a piece begins line up with its item's first, however the two are indented. It
// has to be called just before that piece's gap is written.
pub fn Mover.line_up(edit self, at: Size) {
  line = indentation_at(@text, @pieces[at].line_start)
  @shift = Shift(@shift.first_line, line, @style.margin + @style.step)
  @shift.is_edge_mixed = are_mixed(line, @shift.first_line)
}

// How one line is shifted.

// An item's first line had the indentation `first_line`. Its left edge was at `from`, and is now at
// `to`. Those two begin with the same `shared` bytes.
data Shift {
  first_line: [u8],
  from: [u8],
  to: List<u8>,
  shared: Size,
  // Only a join or a fit sets this. The lines that begin with such an edge go with it.
  is_edge_mixed: Bool = false,
}

fn Shift.new(first_line: [u8], from: [u8], take to: List<u8>) -> Shift {
  shared = from.common_prefix(to).size
  Shift { first_line, from, to, shared }
}

// Whether a line changes at the end of its indentation, and not at the left edge.
fn Shift.is_mixed(self, line: [u8]) -> Bool {
  if @is_edge_mixed and line.starts_with(@from) { return false }
  are_mixed(line, @first_line)
}

// Whether two lines mix tabs and spaces so that the text can't say which is deeper.
fn are_mixed(line: [u8], first_line: [u8]) -> Bool {
  not line.starts_with(first_line) and not first_line.starts_with(indentation_at(line, 0))
}

// Blank lines don't move. Nor does a line that's further left than its item, such as an #ifdef.
fn write_shifted(edit out: List<u8>, space: [u8], shift: Shift) {
  claim (old out).is_prefix_of(out)
  claim if is_blank(shift.to) and is_blank(space) { is_shifted(out[old out.size..], space) }
  claim if space.has('\n') { out[old out.size..].has('\n') } else { out[old out.size..] == space }

  if last_line(space) is some(line) and shift.lost_range(line) is some((lost_start, lost_end)) {
    start = space.size - line.size
    out.extend(space[..start + lost_start])
    out.extend(shift.to[shift.shared..])
    out.extend(space[start + lost_end..])
  } else {
    out.extend(space)
  }
}

// Which bytes of a line's indentation give way to what its item gains, if it can move.
fn Shift.lost_range(self, line: [u8]) -> (Size, Size)? {
  edge = if @is_mixed(line) { indentation_at(line, 0) } else { @from }
  lost = @from[@shared..]
  if line.starts_with(edge) and edge.ends_with(lost) {
    (edge.size - lost.size, edge.size)
  } else {
    none
  }
}

pub spec fn Mover.writes_only_space(self) -> Bool {
  is_blank_style(@style)
    and @style.line_ending.has('\n')
    and is_blank(@new_line)
    and is_blank(@shift.to)
    and if @fit is some(fit) { is_blank(fit.list_shift.to) }
}

// Whether the bytes from `start` up to `end` are the gap that was chosen for a piece.
pub spec fn fills_gap(bytes: [u8], start: Int, end: Int, piece: Piece, gap: Gap) -> Bool {
  if not 0 <= start <= end <= bytes.size { return false }
  space = bytes[start..end]
  match gap {
    :kept => is_shifted(space, piece.space)
    :nothing => space.size == 0
    :one_space => space == [' ']
    :new_line => is_blank(space) and space.has('\n')
  }
}

// White space that's kept doesn't change within a line, and never loses its line break.
pub spec fn is_shifted(after: [u8], before: [u8]) -> Bool {
  is_blank(after) and if before.has('\n') { after.has('\n') } else { after == before }
}
