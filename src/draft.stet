// Writes one level of a fit in either shape, apart from the lists inside it.

import ./layout { Gap, Shape, comment_in_the_way, has_comment_in_the_way, lay_out }
import ./mover {
  Shift, begins_run, blank_lines_before, left_edge, run_end, write_new_line, write_shifted,
}
import ./nesting { Level, is_whole }
import ./notation { Brackets, Syntax }
import ./outline { Outline, are_in_order }
import ./piece { Piece, began_code_line, follows_break_in_comment, will_begin_code_line }
import ./style { Style, indentation_after, indentation_at, last_line, style_at }
import ./trailing { is_settled_from, respects_markers, settle_trailing_separator }

// A level's pieces in its new shape, and the white space that now goes before each.
pub data Draft { shape: Shape, pieces: List<Piece>, spaces: List<List<u8>> }

// What all the levels of a fit share. `style` is the chosen list's, and `line_starters` are its
// pieces that follow a line break, at any depth.
pub data Source { syntax: read Syntax, text: [u8], style: Style, line_starters: List<Piece> }

pub fn Source.new(syntax: Syntax, text: [u8], list: Outline, indent: [u8]) -> Source {
  line_starters = list.pieces.filter(piece => piece.follows_break())
  Source { syntax, text, style: style_at(text, list.line_start, indent), line_starters }
}

// Whether a level has a comment or a line break of its own that keeps a fit from joining it.
pub fn needs_lines(level: Level) -> Bool {
  comment_in_the_way(level.pieces) is not none
    or level.pieces.any(piece => piece.kind is :line_comment or piece.text.has('\n'))
    or any at in 0..level.pieces.size {
      follows_break_in_item(level.pieces[at]) and not is_only_space(level, level.pieces, at)
    }
}

fn follows_break_in_item(piece: Piece) -> Bool {
  piece.role is :continued and piece.follows_break()
}

// Whether there's a line break before a piece that's inside an item, and declared to be only space.
fn is_only_space(level: Level, pieces: [Piece], at: Size) -> Bool {
  level.pair.is_break_only_space
    and follows_break_in_item(pieces[at])
    and not follows_break_in_comment(pieces, at)
}

pub fn joined_draft(source: Source, level: Level) -> Draft {
  require not needs_lines(level)

  claim is_draft_of(result, level, source.text)

  (pieces, gaps) = laid_out(source, level, :joined)
  prove every piece in pieces {
    level.pair.is_break_only_space or not follows_break_in_item(piece)
  }

  var spaces = List<List<u8>>()
  for at, piece in pieces {
    invariant are_well_spaced(pieces[..at], spaces, level.pair, :joined)

    spaces.push(match gaps[at] {
      :kept if not piece.follows_break() => piece.space
      :nothing => ""
      _ => " "
    })
  }

  Draft { shape: :joined, pieces, spaces }
}

// `margin` is the indentation of the line that the level now opens on. Its items' lines move as a
// split of the original text would move them, and then as far again as that margin has.
pub fn split_draft(source: Source, level: Level, margin: [u8]) -> Draft {
  from level, source

  claim is_draft_of(result, level, source.text)

  (pieces, gaps) = laid_out(source, level, :split)
  style = Style { ..source.style, margin }
  old_margin = indentation_at(source.text, pieces[0].line_start)
  list_shift = Shift(old_margin, old_margin, margin)
  var spaces = List<List<u8>>(), shift = list_shift, blank_lines: Size = 0

  // The indentation of the line of code that a piece was on, and of the one that it's now on.
  var old_line = old_margin, new_line = copy margin
  for at, piece in pieces {
    invariant are_well_spaced(pieces[..at], spaces, level.pair, :split)

    if piece.role is not :continued { blank_lines += blank_lines_before(piece) }
    if began_code_line(pieces, at) { old_line = indentation_at(source.text, piece.line_start) }
    if is_only_space(level, pieces, at) {
      shift = Shift(shift.first_line, old_line, margin + style.step)
    }

    var space = List<u8>()
    match gaps[at] {
      :kept if is_left_behind(piece, shift, source.style) =>
        write_shifted(edit space, piece.space, list_shift)
      :kept => write_shifted(edit space, piece.space, shift)
      :nothing => {}
      :one_space => space.push(' ')
      :new_line => write_new_line(edit space, piece, replace(edit blank_lines, 0), style)
    }

    begins_line = will_begin_code_line(pieces, at, space)
    if begins_line { new_line = copy indentation_after(space) }
    if begins_run(pieces, gaps, at) {
      was_in_place = if gaps[at] is :new_line {
        old_line == old_margin + style.step
      } else {
        old_line == new_line
      }

      stays = began_code_line(pieces, at) and begins_line and was_in_place
      later = source.lines_between(piece.end, pieces[run_end(pieces, gaps, at) - 1].end)
      edge = if stays { old_line } else { left_edge(source.text, later, old_line, old_margin) }
      shift = Shift(old_line, edge, new_line)
    }

    spaces.push(space)
  }

  Draft { shape: :split, pieces, spaces }
}

fn laid_out(source: Source, level: Level, shape: Shape) -> (List<Piece>, List<Gap>) {
  proved require shape is :split or not has_comment_in_the_way(level.pieces)

  var pieces = copy level.pieces
  settle_trailing_separator(source.text, edit pieces, level.pair, shape)
  gaps = lay_out(source.syntax, pieces, level.pair, shape)
  (pieces, gaps)
}

// A line that's left of its item, such as a label, still moves with a nested list. One that's no
// deeper than the chosen list, such as an #ifdef, doesn't.
fn is_left_behind(piece: Piece, shift: Shift, chosen: Style) -> Bool {
  last_line(piece.space) is some(line)
    and not line.starts_with(shift.from)
    and not shift.is_mixed(line)
    and not chosen.margin.starts_with(line)
}

fn Source.lines_between(self, start: Size, end: Size) -> [Piece] {
  first = @line_starters.partition_point(piece => piece.start < start)
  @line_starters[first..@line_starters.partition_point(piece => piece.start < end)]
}

// What a fit may do to one list, whichever shape it chooses.
pub spec fn is_draft_of(draft: Draft, level: Level, text: [u8]) -> Bool {
  Draft { shape, pieces, spaces } = draft
  is_settled_from(pieces, level.pieces, level.pair, shape)
    and are_well_spaced(pieces, spaces, level.pair, shape)
    and not (shape is :joined and has_comment_in_the_way(level.pieces))
    and if is_whole(level) {
      are_in_order(pieces) and respects_markers(pieces, level.pieces, level.pair, text)
    }
}

spec fn are_well_spaced(pieces: [Piece], spaces: [List<u8>], pair: Brackets, shape: Shape) -> Bool {
  spaces.size == pieces.size
    and every at, piece in pieces { may_become(piece, spaces[at], pair, shape) }
}

// Whether the white space before a piece may change to this.
spec fn may_become(piece: Piece, space: [u8], pair: Brackets, shape: Shape) -> Bool {
  if shape is :joined and space.has('\n') { return false }
  if piece.role is not :continued { return true }

  // Inside an item, only a line break can change, and it goes only if it's declared to be space.
  if not piece.space.has('\n') { return space == piece.space }
  if shape is :joined { pair.is_break_only_space and space == [' '] } else { space.has('\n') }
}
