// The rules in NOTES.md, in the form in which the four commands claim them. None of this runs.

import ../splitjoin { Edit }
import ./assembly { is_as_drafted }
import ./draft { Draft, is_draft_of }
import ./fitting { are_held_open }
import ./layout { Shape, has_comment_in_the_way, is_split }
import ./mover { is_shifted }
import ./nesting { Level, levels_of }
import ./notation { Syntax, is_blank }
import ./outline { Outline, find_list, has_same_tokens, is_list_in }
import ./piece { Piece }
import ./refusal { Refusal }
import ./scanner { opens_at }
import ./trailing { is_settled_from, respects_markers }
import ./writer { end_of, holds_at }

// A list's tokens after a change, and where each begins in the replacement. A piece's own `start`,
// `end` and `space` are still those that it had in the original text.
pub spec data Rewrite { pieces: [Piece], starts: [Size] }

// `wanted` is none for a toggle.
pub spec fn keeps_rules(
  syntax: Syntax,
  text: Str,
  cursor: Int,
  wanted: Shape?,
  change: Edit,
) -> Bool {
  0 <= cursor <= text.size
    and text.is_boundary(cursor)
    and find_list(syntax, text, cursor) returns list
    and opens_at(syntax, text, list.start, list.pair)
    and change.shape == shape_for(list, wanted)
    and not (change.shape is :joined and has_comment_in_the_way(list.pieces))
    and covers_just(list, text, cursor, change)
    and any rewrite: Rewrite {
      is_faithful(rewrite, list, cursor, change)
        // Rules 4 and 9.
        and respects_markers(rewrite.pieces, list.pieces, list.pair, text)
        and reads_back(syntax, text, change, rewrite)
    }
}

// Rules 3 and 6. Each refusal has its reason. The last is the one that nothing here limits.
pub spec fn has_reason(
  syntax: Syntax,
  text: Str,
  cursor: Int,
  wanted: Shape?,
  refusal: Refusal,
) -> Bool {
  if not (0 <= cursor <= text.size and text.is_boundary(cursor)) { return refusal is :bad_cursor }
  list = find_list(syntax, text, cursor) catch reason { return refusal == reason }
  if shape_for(list, wanted) is :joined and has_comment_in_the_way(list.pieces) {
    refusal is :comment_in_the_way(_)
  } else {
    refusal is :would_change_tokens
  }
}

spec fn shape_for(list: Outline, wanted: Shape?) -> Shape {
  wanted else if is_split(list.pieces) { :joined } else { :split }
}

// Rules 1 and 5. At the new cursor, the changed text has the same list, with these tokens in their
// roles. This holds because every call checks it.
pub spec fn reads_back(syntax: Syntax, text: Str, change: Edit, rewrite: Rewrite) -> Bool {
  change.start <= change.end
    and text.is_boundary(change.start)
    and text.is_boundary(change.end)
    and change.apply(text) returns _
    and find_list(syntax, change.apply(text), change.cursor) returns again
    and again.start == change.start
    and has_same_tokens(again.pieces, rewrite.pieces)
}

// Rule 2. The edit runs from an opening bracket to the one that matches it, around the cursor.
spec fn covers_just(list: Outline, text: [u8], cursor: Int, change: Edit) -> Bool {
  is_list_in(text, list)
    and change.start == list.start
    and change.end == list.end
    and change.start <= cursor < change.end
}

pub spec fn is_faithful(rewrite: Rewrite, list: Outline, cursor: Int, change: Edit) -> Bool {
  // Rules 1 and 4. The tokens are the old ones, but for a trailing separator that may come or go.
  is_settled_from(rewrite.pieces, list.pieces, list.pair, change.shape)
    and spells(rewrite, change.replacement.bytes)
    and (every at in 1..rewrite.pieces.size { is_well_spaced(rewrite, at, change) })
    and keeps_cursor(rewrite, cursor, change)
}

// The replacement begins with the first token and ends with the last, and has each of them whole.
spec fn spells(rewrite: Rewrite, bytes: [u8]) -> Bool {
  Rewrite { pieces, starts } = rewrite
  starts.size == pieces.size > 0
    and starts[0] == 0
    and end_of(pieces, starts, pieces.size) == bytes.size
    and every at, piece in pieces { holds_at(bytes, starts[at], piece.text) }
}

// What the replacement has between a token and the one before it.
spec fn is_well_spaced(rewrite: Rewrite, at: Int, change: Edit) -> Bool {
  Rewrite { pieces, starts } = rewrite
  if not 0 < at < pieces.size == starts.size { return false }
  previous_end = end_of(pieces, starts, at)
  if not 0 <= previous_end <= starts[at] <= change.replacement.size { return false }
  space = change.replacement.bytes[previous_end..starts[at]]

  // Rule 3. Every line comment keeps a line break, even one that's inside an item.
  if pieces[at - 1].kind is :line_comment and not space.has('\n') { return false }

  // Rules 1 and 10. Inside an item, only space with a line break can change, and it keeps one.
  if pieces[at].role is :continued { return is_shifted(space, pieces[at].space) }
  is_blank(space) and not (change.shape is :joined and space.has('\n'))
}

// Rule 5. A cursor on a token stays the same distance into it.
spec fn keeps_cursor(rewrite: Rewrite, cursor: Int, change: Edit) -> Bool {
  rewrite.starts.size == rewrite.pieces.size and every at, piece in rewrite.pieces {
    if piece.start <= cursor < piece.end {
      change.cursor == change.start + rewrite.starts[at] + (cursor - piece.start)
    }
  }
}

// The same rules for a fit, which has to keep them in each list that it rewrites.
pub spec fn keeps_fit_rules(
  syntax: Syntax,
  text: Str,
  cursor: Int,
  trailing_holds_open: Bool,
  change: Edit,
) -> Bool {
  0 <= cursor <= text.size
    and text.is_boundary(cursor)
    and find_list(syntax, text, cursor) returns list
    and covers_just(list, text, cursor, change)
    and levels_of(syntax, text, list) returns _
    and any drafts: [Draft] {
      is_refitted(syntax, text, levels_of(syntax, text, list), drafts, cursor, change)
        and (not trailing_holds_open or are_held_open(drafts, levels_of(syntax, text, list)))
    }
}

// At the new cursor, the changed text has the replacement as its list. That holds because every
// call checks it, along with each of its levels being as it was drafted.
pub spec fn is_refitted(
  syntax: Syntax,
  text: Str,
  before: [Level],
  drafts: [Draft],
  cursor: Int,
  change: Edit,
) -> Bool {
  change.start <= change.end
    and text.is_boundary(change.start)
    and text.is_boundary(change.end)
    and change.apply(text) returns _
    and find_list(syntax, change.apply(text), change.cursor) returns again
    and again.start == change.start
    and again.end == change.start + change.replacement.size
    and levels_of(syntax, change.apply(text), again) returns _
    and are_refitted(
      before,
      drafts,
      levels_of(syntax, change.apply(text), again),
      text,
      cursor,
      change,
    )
}

spec fn are_refitted(
  before: [Level],
  drafts: [Draft],
  after: [Level],
  text: [u8],
  cursor: Int,
  change: Edit,
) -> Bool {
  if not 0 < before.size == drafts.size or after.size != drafts.size { return false }

  // Rules 1, 3, 4, 9 and 10.
  (every id, draft in drafts {
    is_draft_of(draft, before[id], text) and is_as_drafted(after[id], draft)
  })
    and change.shape == drafts[0].shape
    // Rule 5. The cursor is never in a nested list, or it would have chosen that.
    and every at, piece in drafts[0].pieces {
      if piece.start <= cursor < piece.end {
        change.cursor == after[0].pieces[at].start + (cursor - piece.start)
      }
    }
}
