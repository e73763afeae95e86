// Cuts text into tokens, and keeps track of which brackets are open. It knows no grammar.

import ./comment_end { End, block_comment_end, ends_line, line_comment_end }
import ./notation { Brackets, Syntax, character_end, is_blank, is_white, stands_at, white_space }
import ./string_end { Stretch, character_literal_end, string_end }

pub type Kind =
  | code
  | string
  | opener
  | closer
  | separator
  | line_comment
  | block_comment
  // A string or a block comment that never ends.
  | unclosed
  // A closing bracket that doesn't match the last opening one.
  | mismatched

pub data Token { kind: Kind, start: Size, end: Size, line_start: Size }

pub data OpenBracket { start: Size, line_start: Size, code_before: Stretch, pair: read Brackets }

pub type Scanner {
  pub readonly syntax: read Syntax,
  pub readonly text: [u8],
  pub readonly at: Size,
  // A line that begins inside a string or a comment doesn't count, as its indentation isn't code's.
  line_start: Size,
  code_before: Stretch,
  // Innermost last.
  pub readonly open: List<OpenBracket> = [],
}
  claim every bracket in @open {
    bracket.pair.close.size > 0 and opens_at(@syntax, @text, bracket.start, bracket.pair)
  }

// The position has to be outside any string or comment.
pub fn Scanner.new(
  syntax: Syntax,
  text: [u8],
  at: Size,
  line_start: Size = 0,
  code_before: Stretch = Stretch {},
) -> Scanner {
  Scanner { syntax, text, at, line_start, code_before }
}

// Returns the next token, after any white space.
pub fn Scanner.next(edit self) -> Token? {
  claim @text == old @text and identical(@syntax, old @syntax)

  // Nothing but white space is passed over.
  claim if result is some(token) {
    old @at <= token.start < token.end <= @text.size
      and @at == token.end
      and is_blank(@text[old @at..token.start])
      and not is_white(@text[token.start])
  }

  // A line comment runs to the end of its line, and a block comment doesn't end in white space.
  claim if result is some(token) and token.kind is :line_comment { ends_line(@text, token.end) }
  claim if result is some(token) and token.kind is :block_comment {
    not is_white(@text[token.end - 1])
  }

  // Brackets are the declared ones, and each closing bracket belongs to the last one that's open.
  claim if result is some(token) { tracks_brackets(@text, token, old @open, @open) }

  // A scan that begins at an opening bracket finds it again.
  claim every pair: Brackets {
    if opens_at(@syntax, @text, old @at, pair) {
      result is some(token)
        and token.kind is :opener
        and token.start == old @at
        and @open.last() is some(bracket)
        and identical(bracket.pair, pair)
    }
  }

  start = @text.skip(@at, white_space)
  if start == @text.size { return none }

  // The token before ends with a line break only if it's an escaped one.
  from = max(@at - 1, 0)
  if @text[from..start].find_last('\n') is some(offset) { @line_start = from + offset + 1 }
  (kind, end) = @read_token(start)
  if kind is not :line_comment | :block_comment { @code_before.add(start, end) }
  @at = end
  Token { kind, start, end, line_start: @line_start }
}

fn Scanner.read_token(edit self, start: Size) -> (Kind, Size) {
  proved require start < @text.size and not is_white(@text[start])

  marker = @syntax.marker_at(@text, start) else return (:code, @plain_end(start))
  after = start + marker.text.size
  match marker.meaning {
    :opener(pair) => {
      @open.push(OpenBracket { start, line_start: @line_start, code_before: @code_before, pair })
      (:opener, after)
    }
    // The expected closer wins over a longer one, or a[b[1]] couldn't be read beside [[ and ]].
    :closer => if @open.pop() is some(bracket) and stands_at(@text, start, bracket.pair.close) {
      (:closer, start + bracket.pair.close.size)
    } else {
      (:mismatched, after)
    }
    :separator => (if @is_separator_here(marker.text) { :separator } else { :code }, after)
    :string(quotes) if not @code_before.can_precede(@text, quotes) => (:code, after)
    :string(quotes) if quotes.reach is :one_character => if character_literal_end(
      @text, after, quotes,
    ) is some(end) {
      (:string, end)
    } else {
      (:code, after)
    }
    :string(quotes) => closed_as(:string, string_end(@syntax, @text, after, quotes))
    :line_comment => (:line_comment, line_comment_end(@text, after))
    :block_comment(comment) => closed_as(:block_comment, block_comment_end(@text, after, comment))
    :escape => (:code, character_end(@text, after))
    :ordinary => (:code, after)
  }
}

fn closed_as(kind: Kind, end: End) -> (Kind, Size) {
  (if end.is_closed { kind } else { :unclosed }, end.at)
}

fn Scanner.is_separator_here(self, text: Str) -> Bool {
  @open.last() is some(bracket) and bracket.pair.separators.any(separator => separator == text)
}

// Plain code runs up to white space or a marker.
fn Scanner.plain_end(self, start: Size) -> Size {
  for at in start + 1..@text.size {
    if white_space.has(@text[at]) or @syntax.marker_at(@text, at) is not none { return at }
  }

  @text.size
}

// How a token changes the brackets that are open.
pub spec fn tracks_brackets(
  text: [u8],
  token: Token,
  before: [OpenBracket],
  after: [OpenBracket],
) -> Bool {
  if not token.start <= token.end <= text.size { return false }
  match token.kind {
    :opener => after.size == before.size + 1
      and identical(after[..before.size], before)
      and after[before.size].start == token.start
      and text[token.start..token.end] == after[before.size].pair.open.bytes
    :closer => before.size == after.size + 1
      and identical(before[..after.size], after)
      and text[token.start..token.end] == before[after.size].pair.close.bytes
    :mismatched => identical(after, before[..max(before.size - 1, 0)])
    _ => identical(after, before)
  }
}

pub spec fn opens_at(syntax: Syntax, text: [u8], at: Size, pair: Brackets) -> Bool {
  at < text.size
    and not is_white(text[at])
    and syntax.marker_at(text, at) is some(marker)
    and marker.meaning is :opener(declared)
    and identical(declared, pair)
}
