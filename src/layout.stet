// Decides what goes before each token of a list, in either shape.

import ./notation { Brackets, Syntax }
import ./piece { Piece }

pub type Shape = split | joined

pub type Gap = kept | nothing | one_space | new_line

pub fn shape_of(pieces: [Piece]) -> Shape {
  claim (result is :split) == is_split(pieces)

  var shape = Shape.joined, line_has_item = false
  for at, piece in pieces {
    invariant line_has_item == last_line_has_item(pieces, at)

    if piece.follows_break() {
      line_has_item = false
      if piece.role is not :continued { shape = :split }
    }

    if piece.role is :item and line_has_item { return :joined }
    if piece.is_item_code() { line_has_item = true }
  }

  shape
}

// Returns where the first comment that stops a join begins.
pub fn comment_in_the_way(pieces: [Piece]) -> Size? {
  claim (result is not none) == has_comment_in_the_way(pieces)

  for at, piece in pieces {
    if piece.role is :line_comment or ends_item_line(pieces, at) { return piece.start }
  }

  none
}

// Whether a piece is a block comment that a join would take from the item before it, and put in
// front of the next one.
fn ends_item_line(pieces: [Piece], at: Size) -> Bool {
  require at < pieces.size

  claim result == ends_item_line_spec(pieces, at)

  if at == 0 or pieces[at].role is not :block_comment or pieces[at].follows_break() { return false }
  if pieces[at - 1].role is not :separator and not pieces[at - 1].is_item_code() { return false }
  var has_break = false
  for next in at + 1..pieces.size {
    invariant has_break == has_own_break(pieces, at + 1, next)

    role = pieces[next].role
    if role is not :continued and pieces[next].follows_break() { has_break = true }
    if role is :item | :separator | :opener | :closer { return role is :item and has_break }
  }

  false
}

// Returns the gap before each piece.
pub fn lay_out(syntax: Syntax, pieces: [Piece], pair: Brackets, shape: Shape) -> List<Gap> {
  // No list is joined over a line comment. Each caller has to prove that it has ruled that out.
  proved require shape is :split or every piece in pieces { piece.role is not :line_comment }

  // What follows a line comment is never put on the comment's line.
  claim result.size == pieces.size and every at in 1..pieces.size {
    if pieces[at - 1].role is :line_comment {
      result[at] is :new_line or pieces[at].role is :continued
    }
  }

  // The space inside an item is never the layout's to change.
  claim every at in 0..pieces.size {
    if pieces[at].role is :continued { result[at] is :kept }
  }

  // A join leaves the list no line break of its own.
  claim if shape is :joined {
    every at in 1..pieces.size {
      if pieces[at].role is not :continued {
        result[at] is :nothing | :one_space
          or (result[at] is :kept and not pieces[at].space.has('\n'))
      }
    }
  }

  claim if pieces.size > 0 { result[0] is :kept }

  var gaps = List<Gap>()
  for at, piece in pieces {
    if at == 0 or piece.role is :continued {
      gaps.push(:kept)
      continue
    }

    previous = pieces[at - 1]
    gap = if shape is :split {
      split_gap(pieces, at, pair)
    } else {
      joined_gap(previous, piece, pair)
    }

    is_tight = gap is :nothing or (gap is :kept and piece.space.is_empty())
    gaps.push(if is_tight and must_stay_apart(syntax, previous, piece) { :one_space } else { gap })
  }

  gaps
}

// Tokens that already touched were read correctly that way.
fn must_stay_apart(syntax: Syntax, previous: Piece, piece: Piece) -> Bool {
  touched = previous.end == piece.start and not previous.is_added() and not piece.is_added()
  not touched and previous.would_fuse_with(piece, syntax)
}

fn joined_gap(previous: Piece, piece: Piece, pair: Brackets) -> Gap {
  match (previous.role, piece.role) {
    (:opener, :closer) => :nothing
    (:opener, _) | (_, :closer) => if pair.is_padded { :one_space } else { :nothing }
    (:separator, _) => :one_space
    (_, :separator) => gap_before_separator(piece)
    _ => :one_space
  }
}

fn split_gap(pieces: [Piece], at: Size, pair: Brackets) -> Gap {
  require 0 < at < pieces.size

  previous = pieces[at - 1]
  piece = pieces[at]
  match (previous.role, piece.role) {
    (:line_comment, _) | (_, :closer) => :new_line
    // An empty item gets a line too.
    (:opener | :separator, :separator) => :new_line
    (_, :separator) => gap_before_separator(piece)
    _ if piece.follows_break() => :new_line
    _ if previous.kind is :block_comment or is_end_of_line_comment(pieces, at) => :kept
    // A separator that a line comment keeps from its own item leads the next one.
    (:separator, _) if ends_with_commented_item(pieces[..at - 1]) => :kept
    (:opener | :separator, _) => :new_line
    _ => if pair.separators.is_empty() { :new_line } else { :kept }
  }
}

fn ends_with_commented_item(pieces: [Piece]) -> Bool {
  pieces.last()?.role == :line_comment
    and pieces.last_where(piece => not piece.is_comment()) is some(code)
    and code.is_item_code()
}

// The space in `a | b` is its author's style, so it's kept.
fn gap_before_separator(separator: Piece) -> Gap {
  if separator.follows_break() { :nothing } else { :kept }
}

// A comment with only comments after it on its line is about what came before it, and stays there.
fn is_end_of_line_comment(pieces: [Piece], at: Size) -> Bool {
  require at < pieces.size

  if not pieces[at].is_comment() { return false }
  for offset, piece in pieces[at..] {
    // A separator moves up to the line before it, so its line break doesn't count.
    if offset > 0 and piece.role is not :continued | :separator and piece.follows_break() {
      return true
    }

    if piece.kind is not :block_comment { return piece.kind is :line_comment }
  }

  false
}

pub spec fn has_comment_in_the_way(pieces: [Piece]) -> Bool {
  any at, piece in pieces {
    piece.role is :line_comment or ends_item_line_spec(pieces, at)
  }
}

// A block comment ends its item's line if it begins on the line where an item or a separator ends,
// and has a line break between it and the next item, with nothing else there but comments.
spec fn ends_item_line_spec(pieces: [Piece], at: Int) -> Bool {
  0 < at < pieces.size
    and pieces[at].role is :block_comment
    and not pieces[at].space.has('\n')
    and (pieces[at - 1].role is :separator
      or (pieces[at - 1].role is :item | :continued
        and pieces[at - 1].kind is not :line_comment | :block_comment))
    and any item in at + 1..pieces.size {
      pieces[item].role is :item
        and has_own_break(pieces, at + 1, item + 1)
        and every between in at + 1..item {
          pieces[between].role is :line_comment | :block_comment | :continued
        }
    }
}

// Whether there's a line break before one of these pieces, outside any item or comment.
spec fn has_own_break(pieces: [Piece], from: Int, to: Int) -> Bool {
  any at, piece in pieces {
    from <= at < to and piece.role is not :continued and piece.space.has('\n')
  }
}

// A list is split if it has a line break outside its items and comments, and no item begins on a
// line that has an earlier item's code.
pub spec fn is_split(pieces: [Piece]) -> Bool {
  (any piece in pieces { piece.role is not :continued and piece.space.has('\n') })
    and every at, piece in pieces {
      piece.role is not :item or piece.space.has('\n') or not last_line_has_item(pieces, at)
    }
}

// Whether the last line of the first `count` pieces has an item's code on it.
spec fn last_line_has_item(pieces: [Piece], count: Int) -> Bool {
  if not 0 < count <= pieces.size { return false }
  last = pieces[count - 1]
  if last.role is :item | :continued and last.kind is not :line_comment | :block_comment {
    return true
  }

  not last.space.has('\n') and last_line_has_item(pieces, count - 1)
}
