// Finds the list at a cursor, and says what part each of its tokens plays in it.

import ./comment_end { ends_line }
import ./notation { Brackets, Syntax, is_blank, is_white, white_space }
import ./piece { Piece, Role, depth }
import ./refusal { Refusal }
import ./roles { next_role }
import ./scanner { OpenBracket, Scanner, Token, opens_at }

// A list's pieces, from its opening bracket to its closing one.
pub data Outline {
  pair: read Brackets,
  line_start: Size,
  start: Size,
  end: Size,
  pieces: List<Piece>,
}

// Returns the innermost list that holds the character at the cursor. A list holds its own brackets.
pub fn find_list(syntax: Syntax, text: [u8], cursor: Size) -> Outline fails Refusal {
  // Whatever it returns is a whole list, and misses none of that list's text.
  claim if succeeds { is_list_in(text, result) and result.start <= cursor }
  claim if succeeds { opens_at(syntax, text, result.start, result.pair) }
  claim if succeeds { is_ready_to_write(result.pieces) }
  claim if fails refusal { refusal is :no_list | :unclosed(_) | :mismatched(_) }

  bracket = enclosing_bracket(syntax, text, cursor) else fail :no_list
  read_list(syntax, text, bracket)
}

// Whether the list at a cursor begins at `start`, and has just these tokens in these roles.
pub fn reads_as(syntax: Syntax, text: [u8], cursor: Size, start: Size, pieces: [Piece]) -> Bool {
  claim if result {
    find_list(syntax, text, cursor) returns found
      and found.start == start
      and has_same_tokens(found.pieces, pieces)
  }

  list = find_list(syntax, text, cursor) catch _ { return false }
  list.start == start and list.pieces.size == pieces.size and every at in 0..pieces.size {
    list.pieces[at].role == pieces[at].role and list.pieces[at].text == pieces[at].text
  }
}

// Only a scan from the top can tell whether a bracket is in a string or a comment. It passes over
// mistakes, since those outside the list do no harm, and read_list refuses those inside it.
fn enclosing_bracket(syntax: Syntax, text: [u8], cursor: Size) -> OpenBracket? {
  claim if result is some(bracket) {
    bracket.start <= cursor and opens_at(syntax, text, bracket.start, bracket.pair)
  }

  var scanner = Scanner(syntax, text, 0), innermost: OpenBracket? = none
  while scanner.next() is some(token) and token.start <= cursor {
    decreases scanner.text.size - scanner.at

    if cursor < token.end and token.kind is :closer | :mismatched { break }
    innermost = scanner.open.last()
  }

  innermost
}

fn read_list(syntax: Syntax, text: [u8], bracket: OpenBracket) -> Outline fails Refusal {
  proved require opens_at(syntax, text, bracket.start, bracket.pair)
  claim if succeeds { is_list_in(text, result) and result.start == bracket.start }
  claim if succeeds { identical(result.pair, bracket.pair) }
  claim if fails refusal { refusal is :unclosed(_) | :mismatched(_) }

  OpenBracket { start, line_start, code_before, pair } = bracket
  var scanner = Scanner(syntax, text, start, line_start, code_before), pieces = List<Piece>()
  opener = scanner.next() else panic("a list begins with its opening bracket")
  pieces.push(piece_of(text, start, opener, :opener))
  loop {
    decreases text.size - scanner.at
    invariant scanner.text == text and scanner.open.size > 0
    invariant identical(scanner.open[0].pair, pair)
    invariant begins_list(text, pieces, pair) and pieces[0].start == start
    invariant can_go_on(pieces, scanner)

    space_start = scanner.at
    is_nested = scanner.open.size > 1
    token = scanner.next() else fail :unclosed(scanner.open[scanner.open.size - 1].start)
    role: Role = match token.kind {
      :unclosed => fail :unclosed(token.start)
      :mismatched => fail :mismatched(token.start)
      _ if is_nested => :continued
      _ => next_role(edit pieces, token.kind, text[space_start..token.start], pair)
    }

    if token.kind is :block_comment {
      push_comment_lines(edit pieces, text, space_start, token, role)
    } else {
      pieces.push(piece_of(text, space_start, token, role))
    }

    if role is :closer {
      return Outline { pair, line_start, start, end: token.end, pieces }
    }
  }
}

// Each line of a block comment is a piece, so that its indentation is space and can be shifted. A
// string is always one piece, so nothing in it can change.
fn push_comment_lines(
  edit pieces: List<Piece>,
  text: [u8],
  space_start: Size,
  comment: Token,
  role: Role,
) {
  from text

  proved require space_start <= comment.start < comment.end <= text.size
  proved require is_blank(text[space_start..comment.start])
  proved require not is_white(text[comment.start]) and not is_white(text[comment.end - 1])
  proved require pieces.size > 0 and pieces[pieces.size - 1].end == space_start
  proved require are_cut_from(text, pieces)

  claim pieces.size > old pieces.size and adds_lines(old pieces, pieces, comment.start, role)
  claim are_cut_from(text, pieces) and pieces[pieces.size - 1].end == comment.end

  var previous_end = space_start, start = comment.start
  while start < comment.end {
    decreases text.size - start
    invariant adds_lines(old pieces, pieces, comment.start, role)
    invariant are_cut_from(text, pieces) and pieces[pieces.size - 1].end == previous_end
    invariant is_blank(text[previous_end..start])
      and (start == text.size or not is_white(text[start]))
    invariant comment.start <= start
      and (start == comment.start) == (pieces.size == old pieces.size)

    rest = text[start..comment.end]
    end = start + rest[..rest.find_or_end('\n')].trim_end_chars(white_space).size
    line = Token { ..comment, kind: :block_comment, start, end }
    pieces.push(
      piece_of(text, previous_end, line, if start == comment.start { role } else { :continued })
    )
    previous_end = end
    start = text.skip(end, white_space)
  }
}

fn piece_of(text: [u8], space_start: Size, token: Token, role: Role) -> Piece {
  Piece {
    role,
    kind: token.kind,
    space: text[space_start..token.start],
    text: text[token.start..token.end],
    start: token.start,
    end: token.end,
    line_start: token.line_start,
  }
}

// An outline is all of the text from an opening bracket to the closing one that matches it.
pub spec fn is_list_in(text: [u8], list: Outline) -> Bool {
  if not begins_list(text, list.pieces, list.pair) { return false }
  last = list.pieces[list.pieces.size - 1]
  list.start == list.pieces[0].start
    and list.end == last.end
    and last.role is :closer
    and last.text == list.pair.close.bytes
    and depth(list.pieces) == 0
}

// The pieces begin with an opening bracket, and none before the last one closes it.
spec fn begins_list(text: [u8], pieces: [Piece], pair: Brackets) -> Bool {
  pieces.size > 0
    and pieces[0].role is :opener
    and pieces[0].text == pair.open.bytes
    and pieces[0].space.size == 0
    and (every count in 1..pieces.size { depth(pieces[..count]) > 0 })
    and are_cut_from(text, pieces)
    and are_in_sequence(pieces)
}

// What read_list has to know of the pieces so far, to add the scanner's next token to them.
spec fn can_go_on(pieces: [Piece], scanner: Scanner) -> Bool {
  last = pieces.last() else return false
  is_nested = scanner.open.size > 1
  if last.end != scanner.at or depth(pieces) != scanner.open.size { return false }
  if is_nested and last.role is not :item | :continued { return false }
  if not every piece in pieces { piece.role is not :separator or piece.kind is :separator } {
    return false
  }

  if last.kind is not :line_comment { return last.role is not :line_comment }
  ends_line(scanner.text, scanner.at) and (last.role is :line_comment or is_nested)
}

// The pieces are the text's own, in its order, and only white space lies between them.
spec fn are_cut_from(text: [u8], pieces: [Piece]) -> Bool {
  every at, piece in pieces {
    piece.start < piece.end <= text.size
      and piece.text == text[piece.start..piece.end]
      and is_blank(piece.space)
      and (at == 0
        or (pieces[at - 1].end <= piece.start
          and piece.space == text[pieces[at - 1].end..piece.start]))
  }
}

pub spec fn are_in_sequence(pieces: [Piece]) -> Bool {
  every at in 1..pieces.size { can_follow(pieces[at - 1], pieces[at]) }
}

// A line comment is followed by a line break. It's either between items or inside one, and then
// that item goes on.
spec fn can_follow(previous: Piece, piece: Piece) -> Bool {
  if piece.role is :continued and previous.role is :separator | :line_comment { return false }
  if previous.kind is not :line_comment { return previous.role is not :line_comment }
  piece.space.has('\n') and (previous.role is :line_comment or piece.role is :continued)
}

// All that's been added are the lines of a block comment that begins at `start`.
spec fn adds_lines(before: [Piece], after: [Piece], start: Int, role: Role) -> Bool {
  after.size >= before.size
    and identical(after[..before.size], before)
    and (every count in before.size..=after.size { depth(after[..count]) == depth(before) })
    and every at in before.size..after.size {
      after[at].kind is :block_comment
        and if at == before.size {
          after[at].role == role and after[at].start == start
        } else {
          after[at].role is :continued
        }
    }
}

// What the layout, the writer and the cursor's move rely on. Unlike is_list_in, it still holds once
// a trailing separator has come or gone.
pub spec fn is_ready_to_write(pieces: [Piece]) -> Bool {
  pieces.size > 0
    and pieces[0].space.size == 0
    and pieces[pieces.size - 1].role is :closer
    and (every piece in pieces { is_blank(piece.space) })
    and are_in_order(pieces)
    and every at in 1..pieces.size { keeps_comment_closed(pieces[at - 1], pieces[at]) }
}

pub spec fn are_in_order(pieces: [Piece]) -> Bool {
  every at, piece in pieces {
    piece.start <= piece.end and every earlier in 0..at { pieces[earlier].end <= piece.start }
  }
}

// The line break after a line comment is either in an item, or the layout's to write.
spec fn keeps_comment_closed(previous: Piece, piece: Piece) -> Bool {
  if piece.role is :continued {
    previous.role is not :line_comment
      and (previous.kind is not :line_comment or piece.space.has('\n'))
  } else {
    (previous.kind is :line_comment) == (previous.role is :line_comment)
  }
}

pub spec fn has_same_tokens(left: [Piece], right: [Piece]) -> Bool {
  left.size == right.size and every at, piece in left {
    piece.role == right[at].role and piece.text == right[at].text
  }
}
