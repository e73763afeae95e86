// Says what an item is, by giving each of a list's own tokens its role.

import ./notation { Brackets }
import ./piece { Piece, Role, code_before, depth }
import ./scanner { Kind }

// Returns the role of a token that follows the `earlier` pieces, and is in no nested list. If it
// continues an item, the comments since that item's last code turn out to be inside the item, and
// this changes their roles.
pub fn next_role(edit earlier: [Piece], kind: Kind, space: [u8], pair: Brackets) -> Role {
  match kind {
    :code | :string | :opener => {
      last = code_before(earlier, earlier.size)
      touches = last == earlier.size - 1 and space.is_empty()
      is_in_item = earlier[last].role is :item | :continued
      if not is_in_item or (pair.separators.is_empty() and not touches) { return :item }
      take_into_item(edit earlier, last + 1)
      :continued
    }
    :separator => :separator
    :line_comment => :line_comment
    :block_comment => :block_comment
    :closer => :closer
    :unclosed | :mismatched => panic("a list with a mistake in it is refused")
  }
}

fn take_into_item(edit pieces: [Piece], first: Size) {
  require first <= pieces.size

  claim pieces.size == (old pieces).size
  claim every at, piece in old pieces {
    identical(pieces[at], if at < first { piece } else { Piece { ..piece, role: :continued } })
  }

  claim every count in 0..=pieces.size { depth(pieces[..count]) == depth((old pieces)[..count]) }

  for edit comment in pieces[first..] { comment.role = :continued }
}
