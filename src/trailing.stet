// Adds or removes the separator after a list's last item, and says if it holds the list open.

import ./layout { Shape }
import ./notation { Brackets, Trailing, ends_with_any, stands_at }
import ./outline { are_in_order, are_in_sequence, is_ready_to_write }
import ./piece { Piece, code_before, depth }

table wants_separator(trailing: Trailing, shape: Shape) -> Bool? {
  :keep          | _       => none
  :when_split    | :split  => true
  :when_split    | :joined => false
  :never_written | _       => false
}

pub fn settle_trailing_separator(
  text: [u8],
  edit pieces: List<Piece>,
  pair: Brackets,
  shape: Shape,
) {
  from pair

  // Only the trailing separator comes or goes, and only as the notation asks.
  claim is_settled_from(pieces, old pieces, pair, shape)

  // A meaningful one stays as it is where a marker may have given an item separators of its own.
  claim if are_in_order(old pieces) and has_ending_kept_by_marker(text, old pieces, pair) {
    identical(pieces, old pieces)
  }

  // A list that's barred from one doesn't gain it.
  claim if are_in_order(old pieces)
      and depth(old pieces) == 0
      and is_barred(text, old pieces, pair) {
    pieces.size <= (old pieces).size
  }

  // The steps after this one can still rely on what they need.
  claim if are_in_order(old pieces) { are_in_order(pieces) }
  claim if is_ready_to_write(old pieces) and are_in_sequence(old pieces) {
    is_ready_to_write(pieces)
      and pieces[pieces.size - 1].end == (old pieces)[old pieces.size - 1].end
  }

  if pair.is_lone_trailing_meaningful and may_have_one_item(text, pieces, pair) { return }
  is_wanted = wants_separator(pair.trailing, shape) else return
  separator = pair.separators.first() else return

  // Another separator means another kind of list, such as [0; 16], whose rules aren't known.
  if pieces.any(piece => piece.role is :separator and piece.text != separator.bytes) { return }

  last = code_before(pieces, pieces.size - 1)
  if is_wanted
      and can_precede_trailing(pieces[last])
      and not has_marker_before(text, pieces, pieces.size - 1, pair.trailing_barred_by) {
    at = end_of_attached_comments(pieces, last + 1)
    pieces.insert(at, added_separator(separator, pieces[at - 1].end, pieces[at - 1].line_start))
  } else if not is_wanted and pieces[last].role is :separator {
    if can_precede_trailing(pieces[code_before(pieces, last)]) { _ = pieces.remove(last) }
  }
}

// Whether a list ends with a separator that can ask a fit to keep it split.
pub fn is_held_open(pieces: [Piece], pair: Brackets) -> Bool {
  claim if has_holding_separator(pieces, pair) { result }

  item_count = pieces.count(piece => piece.role is :item)
  if item_count == 0 or (item_count == 1 and pair.is_lone_trailing_meaningful) { return false }
  pieces[code_before(pieces, pieces.size - 1)].role is :separator
}

// The text can't say where an item with separators of its own ends, so it may run to the list's
// end.
fn may_have_one_item(text: [u8], pieces: [Piece], pair: Brackets) -> Bool {
  if pieces.count(piece => piece.role is :item) == 1 { return true }
  first = pieces.find_where(piece => piece.role is :separator) else return false
  has_marker_before(text, pieces, first, pair.item_separators_after)
}

// Whether a marker is in the list's own code, before the piece at `stop`. One may cover several
// tokens, so this searches the text between the pieces that don't count.
fn has_marker_before(text: [u8], pieces: [Piece], stop: Size, markers: [Text]) -> Bool {
  require stop < pieces.size

  claim if are_in_order(pieces) and is_marked(text, pieces, stop, markers) { result }

  if markers.is_empty() { return false }
  var open_count = 0, start: Size = 0

  // How many pieces come before the text that's still to be searched.
  spec var searched: Size = 0
  for at, piece in pieces[..=stop] {
    invariant open_count == depth(pieces[..at])
    invariant searched <= at
      and (searched == 0
        or (start == pieces[searched - 1].end
          and (searched > stop or not is_own_code(pieces, searched - 1))))
    invariant if searched == 0 { start == 0 }
    invariant if searched < at {
      at <= stop and open_count == 1 and pieces[at - 1].kind is :code
    }

    invariant if are_in_order(pieces) { not is_marked(text, pieces, min(searched, stop), markers) }

    if at < stop and piece.kind is :code and open_count == 1 { continue }
    if open_count == 1 {
      for end in start..=piece.start {
        if ends_with_any(text, start, end, markers) { return true }
      }

      prove not has_marker(text, start, piece.start, markers)
    }

    start = piece.end
    spec searched = at + 1
    if piece.kind is :opener { open_count += 1 }
    if piece.kind is :closer { open_count -= 1 }
  }

  false
}

// In [a,,] the last separator is all that shows the empty item. An escaped line break is no item
// either, so a separator after one may do the same.
fn can_precede_trailing(piece: Piece) -> Bool {
  piece.is_item_code() and not piece.is_escaped_break()
}

// A separator goes after the block comments on its item's line, and before any line comment.
fn end_of_attached_comments(pieces: [Piece], from: Size) -> Size {
  from
    + (pieces[from..].find_where(piece => {
      piece.kind is not :block_comment or (piece.role is not :continued and piece.follows_break())
    }) else panic("a list ends with its closing bracket"))
}

fn added_separator(text: [u8], at: Size, line_start: Size) -> Piece {
  Piece { role: :separator, kind: :separator, space: "", text, start: at, end: at, line_start }
}

// A list whose ending is kept by a marker has just the tokens that it had, and one that's barred
// from a trailing separator gains none.
pub spec fn respects_markers(after: [Piece], before: [Piece], pair: Brackets, text: [u8]) -> Bool {
  (not has_ending_kept_by_marker(text, before, pair) or identical(after, before))
    and (not is_barred(text, before, pair) or after.size <= before.size)
}

spec fn is_barred(text: [u8], pieces: [Piece], pair: Brackets) -> Bool {
  is_marked(text, pieces, pieces.size, pair.trailing_barred_by)
}

// Whether a lone trailing separator is meaningful, and a marker before the list's first separator
// may make that and the later ones a part of its first item.
spec fn has_ending_kept_by_marker(text: [u8], pieces: [Piece], pair: Brackets) -> Bool {
  pair.is_lone_trailing_meaningful
    and pieces.find_where(piece => piece.role is :separator) is some(first)
    and is_marked(text, pieces, first, pair.item_separators_after)
}

// Whether a marker stands in some tokens of the list's own code, among the first `count`.
spec fn is_marked(text: [u8], pieces: [Piece], count: Int, markers: [Text]) -> Bool {
  any last in 0..min(count, pieces.size) {
    any first in 0..=last {
      (every at in first..=last { is_own_code(pieces, at) })
        and has_marker(text, pieces[first].start, pieces[last].end, markers)
    }
  }
}

// Whether a piece is in an item, and outside nested lists, strings and comments.
spec fn is_own_code(pieces: [Piece], at: Int) -> Bool {
  0 <= at < pieces.size and pieces[at].kind is :code and depth(pieces[..at]) == 1
}

spec fn has_marker(text: [u8], start: Size, end: Size, markers: [Text]) -> Bool {
  any marker in markers {
    any at in start..=end { at + marker.size <= end and stands_at(text, at, marker) }
  }
}

// Whether two lists are the same, or differ by a trailing separator that's allowed to come or go.
pub spec fn is_settled_from(after: [Piece], before: [Piece], pair: Brackets, shape: Shape) -> Bool {
  if identical(after, before) { return true }
  if pair.trailing is :keep { return false }
  if pair.is_lone_trailing_meaningful and before.count(piece => piece.role is :item) == 1 {
    return false
  }

  if pair.trailing is :when_split and shape is :split {
    any at in 0..after.size {
      is_trailing(after, at, pair) and identical(after.without(at), before)
    }
  } else {
    any at in 0..before.size {
      is_trailing(before, at, pair) and identical(before.without(at), after)
    }
  }
}

// A list has an item, and ends with a separator that means nothing else.
pub spec fn has_holding_separator(pieces: [Piece], pair: Brackets) -> Bool {
  (any piece in pieces { piece.role is :item })
    and not (pair.is_lone_trailing_meaningful and pieces.count(piece => piece.role is :item) == 1)
    and any at in 0..pieces.size - 1 {
      pieces[at].role is :separator
        and pieces[at].kind is :separator
        and are_comments(pieces, at + 1, pieces.size - 1)
    }
}

// A trailing separator has only comments between it and an item on one side, and the list's last
// piece on the other.
spec fn is_trailing(pieces: [Piece], at: Int, pair: Brackets) -> Bool {
  0 < at < pieces.size - 1
    and pieces[at].role is :separator
    and pair.separators.size > 0
    and pieces[at].text == pair.separators[0].bytes
    and are_comments(pieces, at + 1, pieces.size - 1)
    and any item in 0..at {
      pieces[item].role is :item | :continued
        and not are_comments(pieces, item, item + 1)
        and are_comments(pieces, item + 1, at)
    }
}

spec fn are_comments(pieces: [Piece], from: Int, to: Int) -> Bool {
  every at, piece in pieces {
    if from <= at < to { piece.kind is :line_comment | :block_comment }
  }
}
