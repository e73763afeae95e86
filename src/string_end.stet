// Says whether a quote opens a string, and finds where that string ends.

import ./comment_end { End, block_comment_end, line_comment_end }
import ./notation {
  InnerPair, Quotes, Syntax, character_end, ends_with_any, has_no_empty_marker, stands_at,
  white_space, wins_at,
}

// The latest code that has no white space or comment between its tokens. A marker that a quote has
// to follow may cover several of them. It's empty until there's any code.
pub data Stretch { start: Size = 0, end: Size = 0 }

pub fn Stretch.add(edit self, start: Size, end: Size) {
  if start != @end { @start = start }
  @end = end
}

// Whether a quote that comes after this code opens its string.
pub fn Stretch.can_precede(self, text: [u8], quotes: Quotes) -> Bool {
  quotes.only_after.is_empty()
    or @start == @end
    or ends_with_any(text, @start, @end, quotes.only_after)
}

// A scan of one string. `may_span_lines` is the outermost string's, and holds for all that's in it.
data Scan { syntax: read Syntax, text: [u8], may_span_lines: Bool, code_before: Stretch }

// Interpolated code, or a list in it, which runs up to `close`.
data Code { close: Str, has_line_comments: Bool }

// Where a scan has got to: a string's text, its inner pair, or code inside it.
type Within = text(read Quotes) | inner_pair(quotes: read Quotes, close: Str) | code(Code)

// What a scan of a string finds at one position. A gap is white space or a comment in its code.
type Step = pass | gap | enter(Within) | leave

// A string is one token, together with any code and strings inside it. A one-line string that isn't
// closed ends with its line, so that a stray quote early in a file doesn't hide the lists below it.
pub fn string_end(syntax: Syntax, text: [u8], inside: Size, quotes: Quotes) -> End {
  proved require has_no_empty_marker(quotes)

  claim if inside <= text.size { inside <= result.at <= text.size }

  may_span_lines = quotes.reach is :many_lines
  var scan = Scan { syntax, text, may_span_lines, code_before: Stretch {} }
  var at = inside, within = Within.text(quotes), outer = List<Within>()
  while at < text.size {
    decreases text.size - at
    invariant can_advance(within) and outer.all(each => can_advance(each))

    if text[at] == '\n' and not may_span_lines { break }
    (step, end) = match within {
      :text(current) => step_in_text(text, at, current, current.close, current.inner_pair)
      :inner_pair(current, close) => step_in_text(text, at, current, close, none)
      :code(code) => step_in_code(scan, at, code)
    }

    if step is :enter(:code(_)) and within is not :code(_) {
      scan.code_before = Stretch {}
    } else if step is not :gap {
      scan.code_before.add(at, end)
    }

    at = end
    match step {
      :pass | :gap => {}
      :enter(inner) => outer.push(replace(edit within, inner))
      :leave => within = outer.pop() else return End { at, is_closed: true }
    }
  }

  End { at, is_closed: false }
}

// `close` ends this part of the string, and `inner_pair` can begin in it.
fn step_in_text(
  text: [u8],
  at: Size,
  quotes: Quotes,
  close: Str,
  inner_pair: read InnerPair?,
) -> (Step, Size) {
  if inner_pair is some(pair) and wins_in_text(text, at, pair.open, quotes, close) {
    return (:enter(:inner_pair(quotes, pair.close)), at + pair.open.size)
  }

  if quotes.interpolation is some(hole) and wins_in_text(text, at, hole.open, quotes, close) {
    code = Code { close: hole.close, has_line_comments: hole.has_line_comments }
    return (:enter(:code(code)), at + hole.open.size)
  }

  if after_escape(text, at, quotes, close) is some(after) { return (:pass, after) }
  if stands_at(text, at, close) { (:leave, at + close.size) } else { (:pass, at + 1) }
}

// One of a string's markers may begin another, as the escape begins Swift's \(.
fn wins_in_text(text: [u8], at: Size, marker: Str, quotes: Quotes, close: Str) -> Bool {
  wins_at(text, at, marker, close)
    and wins_at(text, at, marker, quotes.escape else "")
    and wins_at(text, at, marker, quotes.interpolation?.open else "")
}

fn step_in_code(scan: Scan, at: Size, code: Code) -> (Step, Size) {
  Scan { syntax, text, may_span_lines, code_before } = scan
  if white_space.has(text[at]) { return (:gap, at + 1) }
  if stands_at(text, at, code.close) { return (:leave, at + code.close.size) }
  marker = syntax.marker_at(text, at) else return (:pass, at + 1)
  after = at + marker.text.size
  match marker.meaning {
    :opener(pair) => (:enter(:code(Code { ..code, close: pair.close })), after)
    :string(quotes) if not code_before.can_precede(text, quotes) => (:pass, after)
    :string(quotes) if quotes.reach is :one_character =>
      (:pass, character_literal_end(text, after, quotes) else after)
    :string(quotes) => (:enter(:text(quotes)), after)
    :line_comment if code.has_line_comments => (:gap, line_comment_end(text, after))
    :block_comment(comment) => (:gap, block_comment_end(text, after, comment, may_span_lines).at)
    :escape => (:pass, character_end(text, after))
    :closer | :separator | :line_comment | :ordinary => (:pass, after)
  }
}

// Returns where a string of one character ends, or none if its quote is just code.
pub fn character_literal_end(text: [u8], inside: Size, quotes: Quotes) -> Size? {
  end = if after_escape(text, inside, quotes, quotes.close) is some(after) {
    escape_tail_end(text, after, quotes)
  } else {
    character_end(text, inside)
  }

  is_closed = stands_at(text, end, quotes.close) and not text[inside..end].has('\n')
  if is_closed { end + quotes.close.size } else { none }
}

// What can follow the first character of an escape, as in \x41 and \u{e9}.
const escape_tail = ascii_set_where(c => c.is_letter() or c.is_digit() or c is '{' | '}')

// The string's own markers may be made of those characters too.
fn escape_tail_end(text: [u8], start: Size, quotes: Quotes) -> Size {
  for at in start..text.size {
    is_marker =
      stands_at(text, at, quotes.close) or after_escape(text, at, quotes, quotes.close) is not none
    if is_marker or not escape_tail.has(text[at]) { return at }
  }

  text.size
}

// If there's an escape at a position, returns the end of the character that it covers. `close` is
// what would end this part of the string.
fn after_escape(text: [u8], at: Size, quotes: Quotes, close: Str) -> Size? {
  escape = try quotes.escape
  if not wins_at(text, at, escape, close) { return none }
  after = at + escape.size
  if escape != quotes.close { return character_end(text, after) }

  // A closing quote escapes only a second one, as in 'it''s'.
  if stands_at(text, after, escape) { after + escape.size } else { none }
}

// An empty marker would be found at the same place forever.
spec fn can_advance(within: Within) -> Bool {
  match within {
    :text(quotes) => has_no_empty_marker(quotes)
    :inner_pair(quotes, close) => has_no_empty_marker(quotes) and close.size > 0
    :code(code) => code.close.size > 0
  }
}
