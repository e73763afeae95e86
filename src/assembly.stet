// Puts the drafts of a fit together, and checks that the changed text has them.

import ./draft { Draft }
import ./nesting { Level, levels_of }
import ./notation { Syntax }
import ./outline { find_list }
import ./writer { Written }

// How far a draft has been written, and how many of the lists inside it have.
data Progress { id: Size, at: Size = 0, inner_count: Size = 0 }

// The starts in the result are those of the first draft's pieces.
pub fn assemble(levels: [Level], drafts: [Draft]) -> Written {
  var bytes = List<u8>(), starts = List<Size>(), open: List<Progress> = [Progress { id: 0 }]
  while open.pop() is some(progress) {
    Progress { id, at, inner_count } = progress
    draft = drafts[id]
    piece = draft.pieces[at]
    bytes.extend(draft.spaces[at])
    if id == 0 { starts.push(bytes.size) }

    // A nested list's brackets are in two drafts, and the outer one writes them.
    is_last = at == draft.pieces.size - 1
    if id == 0 or not is_last { bytes.extend(piece.text) }
    if is_last { continue }
    if at > 0 and piece.kind is :opener {
      open.push(Progress { id, at: at + 1, inner_count: inner_count + 1 })
      open.push(Progress { id: levels[id].inner[inner_count], at: 1 })
    } else {
      open.push(Progress { id, at: at + 1, inner_count })
    }
  }

  Written { bytes, starts }
}

// Whether the list at a cursor begins at `start`, and it and the lists in it are just these drafts.
pub fn reads_as_drafts(
  syntax: Syntax,
  text: [u8],
  cursor: Size,
  start: Size,
  drafts: [Draft],
) -> Bool {
  list = find_list(syntax, text, cursor) catch _ { return false }
  levels = levels_of(syntax, text, list)
  list.start == start
    and levels.size == drafts.size
    and every id in 0..drafts.size { is_as_drafted(levels[id], drafts[id]) }
}

fn is_as_drafted(level: Level, draft: Draft) -> Bool {
  level.pieces.size == draft.pieces.size and every at, piece in level.pieces {
    piece.role == draft.pieces[at].role
      and piece.text == draft.pieces[at].text
      and piece.space == draft.spaces[at]
  }
}
