// Finds the list at a cursor, and says what part each of its tokens plays in it.

import ./notation { Brackets, Syntax, white_space }
import ./refusal { Refusal }
import ./scanner { Kind, OpenBracket, Scanner, Token }

pub type Role =
  | opener
  // The first token of an item.
  | item
  | separator
  // These two are comments between items. One that's inside an item is `continued`.
  | line_comment
  | block_comment
  // Any later token of an item, including all those of its nested lists, or a later line of a block
  // comment.
  | continued
  | closer

// A token, and the white space before it. That space belongs to the list, which may rewrite it,
// unless the role is `continued`.
pub data Piece { role: Role, kind: Kind, space: [u8], text: [u8], start: Size, end: Size }

pub fn Piece.starts_line(self) -> Bool { @space.has('\n') }

// A separator that's being added takes up none of the original text.
pub fn Piece.is_added(self) -> Bool { @start == @end }

pub fn Piece.is_comment(self) -> Bool { @kind is :line_comment | :block_comment }

pub fn Piece.is_item_code(self) -> Bool { @role is :item | :continued and not @is_comment() }

// A list's pieces, from its opening bracket to its closing one.
pub data Outline {
  pair: read Brackets,
  line_start: Size,
  start: Size,
  end: Size,
  pieces: List<Piece>,
}

// Returns the innermost list that holds the character at the cursor. A list holds its own brackets.
pub fn find_list(syntax: Syntax, text: [u8], cursor: Size) -> Outline fails Refusal {
  bracket = enclosing_bracket(syntax, text, cursor) else fail :no_list
  read_list(syntax, text, bracket)
}

// Whether the list at a cursor begins at `start`, and has just these tokens in these roles.
pub fn reads_as(syntax: Syntax, text: [u8], cursor: Size, start: Size, pieces: [Piece]) -> Bool {
  list = find_list(syntax, text, cursor) catch _ { return false }
  list.start == start and list.pieces.size == pieces.size and every at in 0..pieces.size {
    list.pieces[at].role == pieces[at].role and list.pieces[at].text == pieces[at].text
  }
}

// Only a scan from the top can tell whether a bracket is in a string or a comment. It passes over
// mistakes, since those outside the list do no harm, and read_list refuses those inside it.
fn enclosing_bracket(syntax: Syntax, text: [u8], cursor: Size) -> OpenBracket? {
  var scanner = Scanner(syntax, text, 0), innermost: OpenBracket? = none
  while scanner.next() is some(token) and token.start <= cursor {
    if cursor < token.end and token.kind is :closer | :mismatched { break }
    innermost = scanner.open.last()
  }

  innermost
}

fn read_list(syntax: Syntax, text: [u8], bracket: OpenBracket) -> Outline fails Refusal {
  OpenBracket { start, line_start, pair } = bracket
  var scanner = Scanner(syntax, text, start), pieces = List<Piece>()
  opener = scanner.next() else panic("a list begins with its opening bracket")
  pieces.push(piece_of(text, start, opener, :opener))

  // How many pieces there were after the latest code of the item that's being read.
  var item_end: Size? = none
  loop {
    space_start = scanner.at
    is_nested = scanner.open.size > 1
    token = scanner.next() else fail :unclosed(scanner.open[scanner.open.size - 1].start)
    touches_item = item_end == pieces.size and token.start == space_start
    continues_item = if pair.separators.is_empty() { touches_item } else { item_end is not none }
    role: Role = match token.kind {
      :unclosed => fail :unclosed(token.start)
      :mismatched => fail :mismatched(token.start)
      _ if is_nested => :continued
      :code | :opener => if continues_item { :continued } else { :item }
      :separator => :separator
      :line_comment => :line_comment
      :block_comment => :block_comment
      :closer => :closer
    }

    // The comments since the item's last code turn out to be inside it.
    if role is :continued and item_end is some(end) {
      for edit comment in pieces[end..] { comment.role = :continued }
    }

    if token.kind is :block_comment {
      push_comment_lines(edit pieces, text, space_start, token, role)
    } else {
      pieces.push(piece_of(text, space_start, token, role))
    }

    if role is :item | :continued { item_end = pieces.size }
    if role is :separator { item_end = none }
    if role is :closer {
      return Outline { pair, line_start, start, end: token.end, pieces }
    }
  }
}

// Each line of a block comment is a piece, so that its indentation is space and can be shifted. A
// string is always one piece, so nothing in it can change.
fn push_comment_lines(
  edit pieces: List<Piece>,
  text: [u8],
  space_start: Size,
  comment: Token,
  role: Role,
) {
  from text

  var previous_end = space_start, start = comment.start
  while start < comment.end {
    rest = text[start..comment.end]
    end = start + rest[..rest.find_or_end('\n')].trim_end_chars(white_space).size
    line = Token { kind: :block_comment, start, end }
    pieces.push(
      piece_of(text, previous_end, line, if start == comment.start { role } else { :continued })
    )
    previous_end = end
    start = text.skip(end, white_space)
  }
}

fn piece_of(text: [u8], space_start: Size, token: Token, role: Role) -> Piece {
  Piece {
    role,
    kind: token.kind,
    space: text[space_start..token.start],
    text: text[token.start..token.end],
    start: token.start,
    end: token.end,
  }
}
