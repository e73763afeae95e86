// Adds or removes the separator after a list's last item.

import ./layout { Shape }
import ./notation { Brackets, Trailing }
import ./outline { Piece }

table wants_separator(trailing: Trailing, shape: Shape) -> Bool? {
  :keep          | _       => none
  :when_split    | :split  => true
  :when_split    | :joined => false
  :never_written | _       => false
}

pub fn settle_trailing_separator(edit pieces: List<Piece>, pair: Brackets, shape: Shape) {
  from pair

  // A one-item list's meaningful separator is never added or removed.
  claim if pair.is_lone_trailing_meaningful
      and (old pieces).count(piece => piece.role is :item) == 1 {
    identical(pieces, old pieces)
  }

  // Nothing but a separator ever comes or goes, and only one.
  claim identical(without_separators(pieces), without_separators(old pieces))
  claim (old pieces).size - 1 <= pieces.size <= (old pieces).size + 1

  if pair.is_lone_trailing_meaningful and pieces.count(piece => piece.role is :item) == 1 { return }
  is_wanted = wants_separator(pair.trailing, shape) else return
  separator = pair.separators.first() else return

  // Another separator means another kind of list, such as [0; 16], whose rules aren't known.
  if pieces.any(piece => piece.role is :separator and piece.text != separator.bytes) { return }

  last = code_before(pieces, pieces.size - 1)
  if is_wanted and can_precede_trailing(pieces[last]) {
    at = end_of_attached_comments(pieces, last + 1)
    pieces.insert(at, added_separator(separator, pieces[at - 1].end))
  } else if not is_wanted and pieces[last].role is :separator {
    if can_precede_trailing(pieces[code_before(pieces, last)]) { _ = pieces.remove(last) }
  }
}

// In [a,,] the last separator is all that shows the empty item. An escaped line break is no item
// either, so a separator after one may do the same.
fn can_precede_trailing(piece: Piece) -> Bool {
  piece.is_item_code() and not piece.text.ends_with("\n")
}

// Returns the last piece before a position that isn't a comment.
fn code_before(pieces: [Piece], end: Size) -> Size {
  pieces[..end].find_last_where(piece => not piece.is_comment())
    else panic("a list begins with its opening bracket")
}

// A separator goes after the block comments on its item's line, and before any line comment.
fn end_of_attached_comments(pieces: [Piece], from: Size) -> Size {
  from
    + (pieces[from..].find_where(piece => {
      piece.kind is not :block_comment or (piece.role is not :continued and piece.starts_line())
    }) else panic("a list ends with its closing bracket"))
}

fn added_separator(text: [u8], at: Size) -> Piece {
  Piece { role: :separator, kind: :separator, space: "", text, start: at, end: at }
}

spec fn without_separators(pieces: [Piece]) -> [Piece] {
  pieces.filter(piece => piece.role is not :separator)
}
