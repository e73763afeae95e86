// Puts the drafts of a fit together, and checks that the changed text has them.

import ./draft { Draft }
import ./nesting { Level, levels_of }
import ./notation { Syntax }
import ./outline { find_list }
import ./writer { Written }

// How far a draft has been written, and how many of the lists inside it have.
data Progress { id: Size, at: Size = 0, inner_count: Size = 0 }

// The starts in the result are those of the first draft's pieces.
pub fn assemble(levels: [Level], drafts: [Draft]) -> Written {
  var bytes = List<u8>(), starts = List<Size>(), open: List<Progress> = [Progress { id: 0 }]

  // A nested list's brackets are in two drafts, and the outer one writes them. Each pass takes one
  // piece, but none takes a nested draft's first.
  for _ in 0..=drafts.sum(draft => draft.pieces.size - 1) {
    Progress { id, at, inner_count } = open.pop() else panic("the first draft ends last")
    draft = drafts[id]
    piece = draft.pieces[at]
    bytes.extend(draft.spaces[at])
    if id == 0 { starts.push(bytes.size) }
    is_last = at == draft.pieces.size - 1
    if id == 0 or not is_last { bytes.extend(piece.text) }
    if is_last { continue }
    if at > 0 and piece.kind is :opener {
      open.push(Progress { id, at: at + 1, inner_count: inner_count + 1 })
      open.push(Progress { id: levels[id].inner[inner_count], at: 1 })
    } else {
      open.push(Progress { id, at: at + 1, inner_count })
    }
  }

  Written { bytes, starts }
}

// Whether the list at a cursor is just what was written at `start`, and it and the lists in it are
// these drafts.
pub fn reads_as_drafts(
  syntax: Syntax,
  text: [u8],
  cursor: Size,
  start: Size,
  written: Written,
  drafts: [Draft],
) -> Bool {
  claim if result {
    find_list(syntax, text, cursor) returns list
      and list.start == start
      and list.end == start + written.bytes.size
      and levels_of(syntax, text, list) returns _
      and are_as_written(levels_of(syntax, text, list), drafts, start, written)
  }

  list = find_list(syntax, text, cursor) catch _ { return false }
  list.start == start
    and list.end == start + written.bytes.size
    and are_as_written(levels_of(syntax, text, list), drafts, start, written)
}

fn are_as_written(levels: [Level], drafts: [Draft], start: Size, written: Written) -> Bool {
  levels.size == drafts.size
    and (every id, level in levels { is_as_drafted(level, drafts[id]) })
    and levels[0].pieces.size == written.starts.size
    and every at, piece in levels[0].pieces { piece.start == start + written.starts[at] }
}

pub fn is_as_drafted(level: Level, draft: Draft) -> Bool {
  level.pieces.size == draft.pieces.size == draft.spaces.size and every at, piece in level.pieces {
    piece.role == draft.pieces[at].role
      and piece.text == draft.pieces[at].text
      and piece.space == draft.spaces[at]
  }
}
