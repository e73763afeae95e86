// A token of a list, and the ways in which it can stand at the start of a line.
//
// A piece *follows a break* if the white space before it has a line break. It *begins a code line*
// if its line has an indentation of its own. The two differ in two places. A later line of a block
// comment follows a break, but is part of the code line that the comment began on. The piece after
// an escaped line break begins a code line, though that break is a token and not white space.

import ./notation { Syntax }
import ./scanner { Kind }

pub type Role =
  | opener
  // The first token of an item.
  | item
  | separator
  // These two are comments between items. One that's inside an item is `continued`.
  | line_comment
  | block_comment
  // Any later token of an item, including all those of its nested lists, or a later line of a block
  // comment.
  | continued
  | closer

// A token, and the white space before it. That space belongs to the list, which may rewrite it,
// unless the role is `continued`. `line_start` is where the token's line of code begins.
pub data Piece {
  role: Role,
  kind: Kind,
  space: [u8],
  text: [u8],
  start: Size,
  end: Size,
  line_start: Size,
}

// A separator that's being added takes up none of the original text.
pub fn Piece.is_added(self) -> Bool { @start == @end }

pub fn Piece.is_comment(self) -> Bool { @kind is :line_comment | :block_comment }

fn Piece.is_bracket(self) -> Bool { @kind is :opener | :closer }

pub fn Piece.would_fuse_with(self, next: Piece, syntax: Syntax) -> Bool {
  syntax.would_fuse(@text, next.text, are_brackets: @is_bracket() and next.is_bracket())
}

pub fn Piece.is_item_code(self) -> Bool { @role is :item | :continued and not @is_comment() }

// Returns the last piece before a position that isn't a comment.
pub fn code_before(pieces: [Piece], end: Size) -> Size {
  pieces[..end].find_last_where(piece => not piece.is_comment())
    else panic("a list begins with its opening bracket")
}

// No other token ends with a line break.
pub fn Piece.is_escaped_break(self) -> Bool { @text.ends_with("\n") }

pub fn Piece.follows_break(self) -> Bool { @space.has('\n') }

// Whether the break before a piece is inside an item or a block comment, and so isn't the list's.
pub fn Piece.continues_after_break(self) -> Bool { @role is :continued and @follows_break() }

// Whether a piece is a later line of a block comment.
pub fn follows_break_in_comment(pieces: [Piece], at: Size) -> Bool {
  at > 0 and pieces[at].follows_break() and not began_code_line(pieces, at)
}

// Whether a piece began a code line in the original text. The opening bracket's doesn't count.
pub fn began_code_line(pieces: [Piece], at: Size) -> Bool {
  at > 0 and pieces[at].line_start != pieces[at - 1].line_start
}

// Whether a piece begins a code line in the new text, where `space` is written before it.
pub fn will_begin_code_line(pieces: [Piece], at: Size, space: [u8]) -> Bool {
  if space.has('\n') { return not follows_break_in_comment(pieces, at) }
  at > 0 and pieces[at - 1].is_escaped_break()
}

// How many brackets these pieces leave open.
pub spec fn depth(pieces: [Piece]) -> Int {
  pieces.sum(piece => match piece.kind {
    :opener => 1
    :closer => -1
    _ => 0
  })
}
