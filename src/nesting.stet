// Takes a list apart into itself and the lists that are nested in it, so that each can be reshaped.

import ./notation { Brackets, Syntax }
import ./outline { Outline, are_in_order, is_list_in, is_ready_to_write }
import ./piece { Piece, Role, depth, follows_break_in_comment }
import ./roles { next_role }

// One list's own pieces, in the roles that they have in it. A list inside it is there only as its
// two brackets, with no space between them. `inner` says where those lists are among the levels.
pub data Level { pair: read Brackets, pieces: List<Piece>, inner: List<Size> = [] }

// Returns a list and all those in it, in the order in which they open. It has to have been found in
// this text.
pub fn levels_of(syntax: Syntax, text: [u8], list: Outline) -> List<Level> {
  claim if is_list_in(text, list) and is_ready_to_write(list.pieces) {
    every level in result { is_whole(level) }
  }

  spec is_sound = is_list_in(text, list) and is_ready_to_write(list.pieces)
  var levels = List<Level>(), open = List<Size>()
  for at, piece in list.pieces {
    invariant every index, id in open {
      id < levels.size and every earlier in 0..index { open[earlier] < id }
    }

    invariant if is_sound { open.size == depth(list.pieces[..at]) }
    invariant every id, level in levels { depth(level.pieces) == depth_so_far(open, id) }
    invariant if is_sound {
      every level in levels {
        are_in_order(level.pieces)
          and every own in level.pieces { at > 0 and own.end <= list.pieces[at - 1].end }
      }
    }

    if open.last() is some(innermost) { levels[innermost].pieces.push(piece) }
    if piece.kind is :opener {
      if open.last() is some(around) { levels[around].inner.push(levels.size) }
      open.push(levels.size)
      pair = pair_at(syntax, text, piece.start)
      levels.push(Level { pair, pieces: [Piece { ..piece, role: :opener, space: "" }] })
    } else if piece.kind is :closer {
      _ = open.pop()
      if open.last() is some(around) { levels[around].pieces.push(Piece { ..piece, space: "" }) }
    }
  }

  for edit level in levels { give_roles(edit level.pieces, level.pair) }
  levels
}

fn pair_at(syntax: Syntax, text: [u8], at: Size) -> read Brackets {
  marker = syntax.marker_at(text, at) else panic("the scanner found a marker here")
  :opener(pair) = marker.meaning else panic("the scanner found an opening bracket here")
  pair
}

// An outline has the roles for its outermost list alone.
fn give_roles(edit pieces: List<Piece>, pair: Brackets) {
  claim pieces.size == (old pieces).size
  claim every at, piece in old pieces {
    identical(pieces[at], Piece { ..piece, role: pieces[at].role })
  }

  claim depth(pieces) == depth(old pieces)

  for at in 1..pieces.size {
    Piece { kind, space, .. } = pieces[at]
    ends_nested_list = kind is :closer and at < pieces.size - 1
    role: Role = if ends_nested_list or follows_break_in_comment(pieces, at) {
      :continued
    } else {
      next_role(edit pieces[..at], kind, space, pair)
    }

    pieces[at].role = role
  }
}

// A level's pieces are in the order of the text, and close every bracket that they open.
pub spec fn is_whole(level: Level) -> Bool {
  are_in_order(level.pieces) and depth(level.pieces) == 0
}

// A level that's still open has its own opening bracket, and that of any list that's open in it.
spec fn depth_so_far(open: [Size], id: Int) -> Int {
  if open.size > 0 and open[open.size - 1] == id { return 1 }
  if any each in open { each == id } { 2 } else { 0 }
}
