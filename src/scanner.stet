// Cuts text into tokens, and keeps track of which brackets are open. It knows no grammar.

import ./notation {
  BlockComment, Brackets, InnerPair, Quotes, Reach, Syntax, ends_visibly, ends_with_any,
  has_no_empty_marker, is_at, is_blank, is_white, stands_at, white_space,
}

pub type Kind =
  | code
  | string
  | opener
  | closer
  | separator
  | line_comment
  | block_comment
  // A string or a block comment that never ends.
  | unclosed
  // A closing bracket that doesn't match the last opening one.
  | mismatched

pub data Token { kind: Kind, start: Size, end: Size, line_start: Size }

// The latest code that has no white space or comment between its tokens. A marker that a quote has
// to follow may cover several of them. It's empty until there's any code.
pub data Stretch { start: Size = 0, end: Size = 0 }

fn Stretch.add(edit self, start: Size, end: Size) {
  if start != @end { @start = start }
  @end = end
}

// Whether a quote that comes after this code opens its string.
fn Stretch.can_precede(self, text: [u8], quotes: Quotes) -> Bool {
  quotes.only_after.is_empty()
    or @start == @end
    or ends_with_any(text, @start, @end, quotes.only_after)
}

pub data OpenBracket { start: Size, line_start: Size, code_before: Stretch, pair: read Brackets }

pub type Scanner {
  pub readonly syntax: read Syntax,
  pub readonly text: [u8],
  pub readonly at: Size,
  // A line that begins inside a string or a comment doesn't count, as its indentation isn't code's.
  line_start: Size,
  code_before: Stretch,
  // Innermost last.
  pub readonly open: List<OpenBracket> = [],
}
  claim every bracket in @open {
    bracket.pair.close.size > 0 and opens_at(@syntax, @text, bracket.start, bracket.pair)
  }

// The position has to be outside any string or comment.
pub fn Scanner.new(
  syntax: Syntax,
  text: [u8],
  at: Size,
  line_start: Size = 0,
  code_before: Stretch = Stretch {},
) -> Scanner {
  Scanner { syntax, text, at, line_start, code_before }
}

// Returns the next token, after any white space.
pub fn Scanner.next(edit self) -> Token? {
  claim @text == old @text and identical(@syntax, old @syntax)

  // Nothing but white space is passed over.
  claim if result is some(token) {
    old @at <= token.start < token.end <= @text.size
      and @at == token.end
      and is_blank(@text[old @at..token.start])
      and not is_white(@text[token.start])
  }

  // A line comment runs to the end of its line, and a block comment doesn't end in white space.
  claim if result is some(token) and token.kind is :line_comment { ends_line(@text, token.end) }
  claim if result is some(token) and token.kind is :block_comment {
    not is_white(@text[token.end - 1])
  }

  // Brackets are the declared ones, and each closing bracket belongs to the last one that's open.
  claim if result is some(token) { tracks_brackets(@text, token, old @open, @open) }

  // A scan that begins at an opening bracket finds it again.
  claim every pair: Brackets {
    if opens_at(@syntax, @text, old @at, pair) {
      result is some(token)
        and token.kind is :opener
        and token.start == old @at
        and @open.last() is some(bracket)
        and identical(bracket.pair, pair)
    }
  }

  start = @text.skip(@at, white_space)
  if start == @text.size { return none }

  // The token before ends with a line break only if it's an escaped one.
  from = max(@at - 1, 0)
  if @text[from..start].find_last('\n') is some(offset) { @line_start = from + offset + 1 }
  (kind, end) = @read_token(start)
  if kind is not :line_comment | :block_comment { @code_before.add(start, end) }
  @at = end
  Token { kind, start, end, line_start: @line_start }
}

fn Scanner.read_token(edit self, start: Size) -> (Kind, Size) {
  proved require start < @text.size and not is_white(@text[start])

  marker = @syntax.marker_at(@text, start) else return (:code, @plain_end(start))
  after = start + marker.text.size
  match marker.meaning {
    :opener(pair) => {
      @open.push(OpenBracket { start, line_start: @line_start, code_before: @code_before, pair })
      (:opener, after)
    }
    // The expected closer wins over a longer one, or a[b[1]] couldn't be read beside [[ and ]].
    :closer => if @open.pop() is some(bracket) and stands_at(@text, start, bracket.pair.close) {
      (:closer, start + bracket.pair.close.size)
    } else {
      (:mismatched, after)
    }
    :separator => (if @is_separator_here(marker.text) { :separator } else { :code }, after)
    :string(quotes) if not @code_before.can_precede(@text, quotes) => (:code, after)
    :string(quotes) if quotes.reach is :one_character => if character_literal_end(
      @text, after, quotes,
    ) is some(end) {
      (:string, end)
    } else {
      (:code, after)
    }
    :string(quotes) => string_token(@syntax, @text, after, quotes)
    :line_comment => (:line_comment, line_comment_end(@text, after))
    :block_comment(comment) => block_comment_token(@text, after, comment, :many_lines)
    :escape => (:code, character_end(@text, after))
    :ordinary => (:code, after)
  }
}

fn Scanner.is_separator_here(self, text: Str) -> Bool {
  @open.last() is some(bracket) and bracket.pair.separators.any(separator => separator == text)
}

// Plain code runs up to white space or a marker.
fn Scanner.plain_end(self, start: Size) -> Size {
  for at in start + 1..@text.size {
    if white_space.has(@text[at]) or @syntax.marker_at(@text, at) is not none { return at }
  }

  @text.size
}

fn character_literal_end(text: [u8], inside: Size, quotes: Quotes) -> Size? {
  end = if after_escape(text, inside, quotes, quotes.close) is some(after) {
    escape_tail_end(text, after, quotes)
  } else {
    character_end(text, inside)
  }

  is_closed = stands_at(text, end, quotes.close) and not text[inside..end].has('\n')
  if is_closed { end + quotes.close.size } else { none }
}

// What can follow the first character of an escape, as in \x41 and \u{e9}.
const escape_tail = ascii_set_where(c => c.is_letter() or c.is_digit() or c is '{' | '}')

// The string's own markers may be made of those characters too.
fn escape_tail_end(text: [u8], start: Size, quotes: Quotes) -> Size {
  for at in start..text.size {
    is_marker =
      stands_at(text, at, quotes.close) or after_escape(text, at, quotes, quotes.close) is not none
    if is_marker or not escape_tail.has(text[at]) { return at }
  }

  text.size
}

// Whether a marker stands at a position, and its rival isn't a longer one that does too.
fn wins_at(text: [u8], at: Size, marker: Str, rival: Str) -> Bool {
  stands_at(text, at, marker) and not (rival.size > marker.size and stands_at(text, at, rival))
}

// If there's an escape at a position, returns the end of the character that it covers. `close` is
// what would end this part of the string.
fn after_escape(text: [u8], at: Size, quotes: Quotes, close: Str) -> Size? {
  escape = try quotes.escape
  if not wins_at(text, at, escape, close) { return none }
  after = at + escape.size
  if escape != quotes.close { return character_end(text, after) }

  // A closing quote escapes only a second one, as in 'it''s'.
  if stands_at(text, after, escape) { after + escape.size } else { none }
}

// Where a scan of a string has got to: its text, its inner pair, or code inside it. The last two
// end at a closing marker. Code also says whether it has line comments.
type Within = text(read Quotes) | inner_pair(read Quotes, Str) | code(Str, Bool)

// What a scan of a string finds at one position. A gap is white space or a comment in its code.
type Step = pass | gap | enter(Within) | leave

// A string is one token, together with any code and strings inside it. A one-line string that isn't
// closed ends with its line, so that a stray quote early in a file doesn't hide the lists below it.
fn string_token(syntax: Syntax, text: [u8], inside: Size, quotes: Quotes) -> (Kind, Size) {
  proved require has_no_empty_marker(quotes)

  claim result.0 is :string | :unclosed
  claim if inside <= text.size { inside <= result.1 <= text.size }

  var at = inside, within = Within.text(quotes), outer = List<Within>()
  var code_before = Stretch {}
  while at < text.size {
    decreases text.size - at
    invariant can_advance(within) and outer.all(each => can_advance(each))

    if text[at] == '\n' and quotes.reach is not :many_lines { break }
    (step, end) = match within {
      :text(current) => step_in_text(text, at, current, current.close, current.inner_pair)
      :inner_pair(current, close) => step_in_text(text, at, current, close, none)
      :code(close, has_line_comments) =>
        step_in_code(syntax, text, at, close, has_line_comments, code_before, quotes.reach)
    }

    if step is :enter(:code(_, _)) and within is not :code(_, _) {
      code_before = Stretch {}
    } else if step is not :gap {
      code_before.add(at, end)
    }

    at = end
    match step {
      :pass | :gap => {}
      :enter(inner) => outer.push(replace(edit within, inner))
      :leave => within = outer.pop() else return (:string, at)
    }
  }

  (:unclosed, at)
}

// `close` ends this part of the string, and `inner_pair` can begin in it.
fn step_in_text(
  text: [u8],
  at: Size,
  quotes: Quotes,
  close: Str,
  inner_pair: read InnerPair?,
) -> (Step, Size) {
  if inner_pair is some(pair) and wins_in_text(text, at, pair.open, quotes, close) {
    return (:enter(:inner_pair(quotes, pair.close)), at + pair.open.size)
  }

  if quotes.interpolation is some(hole) and wins_in_text(text, at, hole.open, quotes, close) {
    return (:enter(:code(hole.close, hole.has_line_comments)), at + hole.open.size)
  }

  if after_escape(text, at, quotes, close) is some(after) { return (:pass, after) }
  if stands_at(text, at, close) { (:leave, at + close.size) } else { (:pass, at + 1) }
}

// One of a string's markers may begin another, as the escape begins Swift's \(.
fn wins_in_text(text: [u8], at: Size, marker: Str, quotes: Quotes, close: Str) -> Bool {
  wins_at(text, at, marker, close)
    and wins_at(text, at, marker, quotes.escape else "")
    and wins_at(text, at, marker, quotes.interpolation?.open else "")
}

// `reach` is the outermost string's.
fn step_in_code(
  syntax: Syntax,
  text: [u8],
  at: Size,
  close: Str,
  has_line_comments: Bool,
  code_before: Stretch,
  reach: Reach,
) -> (Step, Size) {
  if white_space.has(text[at]) { return (:gap, at + 1) }
  if stands_at(text, at, close) { return (:leave, at + close.size) }
  marker = syntax.marker_at(text, at) else return (:pass, at + 1)
  after = at + marker.text.size
  match marker.meaning {
    :opener(pair) => (:enter(:code(pair.close, has_line_comments)), after)
    :string(quotes) if not code_before.can_precede(text, quotes) => (:pass, after)
    :string(quotes) if quotes.reach is :one_character =>
      (:pass, character_literal_end(text, after, quotes) else after)
    :string(quotes) => (:enter(:text(quotes)), after)
    :line_comment if has_line_comments => (:gap, line_comment_end(text, after))
    :block_comment(comment) => (:gap, block_comment_token(text, after, comment, reach).1)
    :escape => (:pass, character_end(text, after))
    :closer | :separator | :line_comment | :ordinary => (:pass, after)
  }
}

// The comment keeps any spaces at its end, but not its line ending.
fn line_comment_end(text: [u8], inside: Size) -> Size {
  claim inside <= result <= text.size and ends_line(text, result)

  var end = inside + text[inside..].find_or_end('\n')
  while end > inside and text[end - 1] == '\r' { end -= 1 }
  end
}

// A comment in a string can run no further than that string may.
fn block_comment_token(
  text: [u8],
  inside: Size,
  comment: BlockComment,
  reach: Reach,
) -> (Kind, Size) {
  proved require comment.open.size > 0 and ends_visibly(comment.close.bytes)

  claim result.0 is :block_comment | :unclosed
  claim if inside <= text.size { inside <= result.1 <= text.size }
  claim if result.0 is :block_comment {
    0 < result.1 <= text.size and not is_white(text[result.1 - 1])
  }

  var at = inside, depth = 1
  while at < text.size {
    decreases text.size - at

    if text[at] == '\n' and reach is not :many_lines { break }
    if wins_at(text, at, comment.close, if comment.nests { comment.open[..] } else { "" }) {
      at += comment.close.size
      depth -= 1
      if depth == 0 { return (:block_comment, at) }
    } else if comment.nests and stands_at(text, at, comment.open) {
      at += comment.open.size
      depth += 1
    } else {
      at += 1
    }
  }

  (:unclosed, at)
}

// CR LF counts as one character, so that an escape covers all of a line ending.
fn character_end(text: [u8], at: Size) -> Size {
  if is_at(text, at, "\r\n") { return at + 2 }
  (_, size) = text.decode_char(at) else return at
  at + size
}

// Whether no token begins between a position and the next line break.
pub spec fn ends_line(text: [u8], at: Int) -> Bool {
  every end in at..text.size {
    if 0 <= at and not is_white(text[end]) { text[at..end].has('\n') }
  }
}

// How a token changes the brackets that are open.
pub spec fn tracks_brackets(
  text: [u8],
  token: Token,
  before: [OpenBracket],
  after: [OpenBracket],
) -> Bool {
  if not token.start <= token.end <= text.size { return false }
  match token.kind {
    :opener => after.size == before.size + 1
      and identical(after[..before.size], before)
      and after[before.size].start == token.start
      and text[token.start..token.end] == after[before.size].pair.open.bytes
    :closer => before.size == after.size + 1
      and identical(before[..after.size], after)
      and text[token.start..token.end] == before[after.size].pair.close.bytes
    :mismatched => identical(after, before[..max(before.size - 1, 0)])
    _ => identical(after, before)
  }
}

pub spec fn opens_at(syntax: Syntax, text: [u8], at: Size, pair: Brackets) -> Bool {
  at < text.size
    and not is_white(text[at])
    and syntax.marker_at(text, at) is some(marker)
    and marker.meaning is :opener(declared)
    and identical(declared, pair)
}

// An empty marker would be found at the same place forever.
spec fn can_advance(within: Within) -> Bool {
  match within {
    :text(quotes) => has_no_empty_marker(quotes)
    :inner_pair(quotes, close) => has_no_empty_marker(quotes) and close.size > 0
    :code(close, _) => close.size > 0
  }
}
