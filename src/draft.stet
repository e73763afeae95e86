// Writes one level of a fit in either shape, apart from the lists inside it.

import ./layout { Gap, Shape, comment_in_the_way, has_comment_in_the_way, lay_out }
import ./mover { Mover }
import ./nesting { Level, is_whole }
import ./notation { Brackets, Syntax }
import ./outline { Outline, are_in_order }
import ./piece { Piece, follows_break_in_comment }
import ./style { Style, style_at }
import ./trailing { is_settled_from, respects_markers, settle_trailing_separator }

// A level's pieces in its new shape, and the white space that now goes before each.
pub data Draft { shape: Shape, pieces: List<Piece>, spaces: List<List<u8>> }

// What all the levels of a fit share. `style` is the chosen list's, and `after_breaks` are its
// pieces that follow a line break, at any depth.
pub data Source { syntax: read Syntax, text: [u8], style: Style, after_breaks: List<Piece> }

pub fn Source.new(syntax: Syntax, text: [u8], list: Outline, indent: [u8]) -> Source {
  after_breaks = list.pieces.filter(piece => piece.follows_break())
  Source { syntax, text, style: style_at(text, list.line_start, indent), after_breaks }
}

// Whether a level has a comment or a line break of its own that keeps a fit from joining it.
pub fn needs_lines(level: Level) -> Bool {
  comment_in_the_way(level.pieces) is not none
    or level.pieces.any(piece => piece.kind is :line_comment or piece.text.has('\n'))
    or any at in 0..level.pieces.size {
      level.pieces[at].continues_after_break() and not is_only_space(level, level.pieces, at)
    }
}

// Whether there's a line break before a piece that's inside an item, and declared to be only space.
fn is_only_space(level: Level, pieces: [Piece], at: Size) -> Bool {
  level.pair.is_break_only_space
    and pieces[at].continues_after_break()
    and not follows_break_in_comment(pieces, at)
}

pub fn joined_draft(source: Source, level: Level) -> Draft {
  require not needs_lines(level)

  claim is_draft_of(result, level, source.text)

  (pieces, gaps) = laid_out(source, level, :joined)
  prove every piece in pieces {
    level.pair.is_break_only_space or not piece.continues_after_break()
  }

  var spaces = List<List<u8>>()
  for at, piece in pieces {
    spaces.push(match gaps[at] {
      :kept if not piece.follows_break() => piece.space
      :nothing => ""
      _ => " "
    })
  }

  Draft { shape: :joined, pieces, spaces }
}

// `margin` is the indentation of the line that the level now opens on.
pub fn split_draft(source: Source, level: Level, margin: [u8]) -> Draft {
  from level, source

  claim is_draft_of(result, level, source.text)

  (pieces, gaps) = laid_out(source, level, :split)
  var mover = Mover.in_fit(source.text, pieces, gaps, margin, source.style, source.after_breaks)
  var spaces = List<List<u8>>()
  for at in 0..pieces.size {
    invariant are_well_spaced(pieces[..at], spaces, level.pair, :split)

    if is_only_space(level, pieces, at) { mover.line_up(at) }
    var space = List<u8>()
    mover.write_gap(edit space, at)
    spaces.push(space)
  }

  Draft { shape: :split, pieces, spaces }
}

fn laid_out(source: Source, level: Level, shape: Shape) -> (List<Piece>, List<Gap>) {
  proved require shape is :split or not has_comment_in_the_way(level.pieces)

  var pieces = copy level.pieces
  settle_trailing_separator(source.text, edit pieces, level.pair, shape)
  gaps = lay_out(source.syntax, pieces, level.pair, shape)
  (pieces, gaps)
}

// What a fit may do to one list, whichever shape it chooses.
pub spec fn is_draft_of(draft: Draft, level: Level, text: [u8]) -> Bool {
  Draft { shape, pieces, spaces } = draft
  is_settled_from(pieces, level.pieces, level.pair, shape)
    and are_well_spaced(pieces, spaces, level.pair, shape)
    and not (shape is :joined and has_comment_in_the_way(level.pieces))
    and if is_whole(level) {
      are_in_order(pieces) and respects_markers(pieces, level.pieces, level.pair, text)
    }
}

spec fn are_well_spaced(pieces: [Piece], spaces: [List<u8>], pair: Brackets, shape: Shape) -> Bool {
  spaces.size == pieces.size
    and every at, piece in pieces { may_become(piece, spaces[at], pair, shape) }
}

// Whether the white space before a piece may change to this.
spec fn may_become(piece: Piece, space: [u8], pair: Brackets, shape: Shape) -> Bool {
  if shape is :joined and space.has('\n') { return false }
  if piece.role is not :continued { return true }

  // Inside an item, only a line break can change, and it goes only if it's declared to be space.
  if not piece.space.has('\n') { return space == piece.space }
  if shape is :joined { pair.is_break_only_space and space == [' '] } else { space.has('\n') }
}
