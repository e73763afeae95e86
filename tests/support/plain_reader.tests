// A slow reader of any notation. It shares no code with the package, and has to stay that way.
import splitjoin { BlockComment, Brackets, Interpolation, Notation, Quotes, Refusal }
import unicode

pub type Sort = code | opener | closer | separator | line_comment | block_comment | mistake(Refusal)

// `owner` is where the innermost list around the token opens. A list owns its own brackets.
pub data Token { sort: Sort, start: Int, end: Int, owner: Int?, is_string: Bool }

// `owners` has the owner of each position, including the one at the end of the text.
pub data Reading { tokens: List<Token>, owners: List<Int?>, pairs: Map<Int, Brackets> }

// Stands for white space or a comment between tokens. Escaped white space is code, and isn't one.
const gap = "\0"

pub fn read_text(notation: Notation, text: Str) -> Reading {
  var reading = Reading { tokens: [], owners: [], pairs: Map() }, open = List<Int>()

  // The text so far, with its gaps.
  var code = List<u8>()
  while reading.owners.size < text.size {
    start = reading.owners.size
    if text[start].is_space() {
      reading.owners.push(open.last())
      code.extend(gap)
      continue
    }

    around = open.last().map(at => reading.pairs.get(at) else panic("it was opened"))
    (sort, end) = token_at(notation, text, start, around, code)
    code.extend(if sort is :line_comment | :block_comment { gap } else { text[start..end] })
    if sort is :opener {
      open.push(start)
      reading.pairs[start] = pair_opened_by(notation, text[start..end]) else panic("it's an opener")
    }

    // A quote that opens nothing is a token by itself.
    marker = longest_marker(notation, text, start)
    is_string =
      notation.strings.any(quotes => marker == quotes.open and end > start + quotes.open.size)
    reading.tokens.push(Token { sort, start, end, owner: open.last(), is_string })
    reading.owners.grow_to(end, open.last())
    if sort is :closer | :mistake(:mismatched(_)) { _ = open.pop() }
  }

  reading.owners.push(open.last())
  reading
}

fn token_at(
  notation: Notation,
  text: Str,
  start: Int,
  around: Brackets?,
  code: [u8],
) -> (Sort, Int) {
  marker = longest_marker(notation, text, start) else {
    var end = start + 1
    while end < text.size
        and not text[end].is_space()
        and longest_marker(notation, text, end) is none {
      end += 1
    }

    return (:code, end)
  }

  after = start + marker.size
  if pair_opened_by(notation, marker) is not none { return (:opener, after) }
  if notation.brackets.any(pair => pair.close == marker) {
    if around is some(pair) and has_marker(text, start, pair.close) {
      return (:closer, start + pair.close.size)
    }

    return (:mistake(:mismatched(start)), after)
  }

  if around is some(pair) and pair.separators.has(marker) { return (:separator, after) }
  if notation.line_comments.has(marker) {
    return (:line_comment, after + text[after..].cut('\n').0.trim_end_chars("\r").size)
  }

  if is_out_of_place(notation, marker, code) { return (:code, after) }
  (is_closed, end) = skip(notation, text, after, marker, has_lines: none)
  if not is_closed { return (:mistake(:unclosed(start)), end) }
  is_comment = notation.block_comments.any(comment => comment.open == marker)
  (if is_comment { :block_comment } else { :code }, end)
}

// Whether a marker is a quote that can't open its string after this code.
fn is_out_of_place(notation: Notation, marker: Text, code: [u8]) -> Bool {
  quotes = notation.strings.first_where(each => each.open == marker) else return false
  before = code.trim_end_chars(ascii_set(gap)).utf8_lossy()
  not quotes.only_after.is_empty() and not before.is_empty() and not quotes.only_after.any(lead => {
    before.ends_with(lead) and not cuts_word(before, before.size - lead.size)
  })
}

// Passes over the string, block comment or escape that a marker begins, and says if it was closed.
// Inside a string, `has_lines` is whether the outermost one may hold line breaks.
fn skip(notation: Notation, text: Str, after: Int, marker: Text, has_lines: Bool?) -> (Bool, Int) {
  if notation.escapes.has(marker) { return (true, after_character(text, after)) }
  if notation.block_comments.first_where(comment => comment.open == marker) is some(comment) {
    line_end = after + text.bytes[after..].find_or_end('\n')
    return skip_comment(if has_lines == false { text[..line_end] } else { text }, after, comment)
  }

  quotes = notation.strings.first_where(each => each.open == marker) else return (true, after)
  if quotes.reach is :one_character { return (true, skip_character(text, after, quotes)) }
  skip_string(notation, text, after, quotes, has_lines else (quotes.reach is :many_lines))
}

fn skip_comment(text: Str, from: Int, comment: BlockComment) -> (Bool, Int) {
  var at = from
  while at < text.size {
    is_nested = comment.nests and has_marker(text, at, comment.open)
    is_outdone = is_nested and comment.open.size > comment.close.size
    if has_marker(text, at, comment.close) and not is_outdone {
      return (true, at + comment.close.size)
    }

    at = if is_nested { skip_comment(text, at + comment.open.size, comment).1 } else { at + 1 }
  }

  (false, at)
}

fn skip_character(text: Str, from: Int, quotes: Quotes) -> Int {
  var at = after_character(text, from)
  is_outdone =
    has_marker(text, from, quotes.close) and quotes.close.size > (quotes.escape?.size else 0)
  if not is_outdone and skip_escape(text, from, quotes) is some(end) {
    at = end
    while text.get(at) is some('a'..='z' | 'A'..='Z' | '0'..='9' | '{' | '}')
        and not has_marker(text, at, quotes.close)
        and skip_escape(text, at, quotes) is none {
      at += 1
    }
  }

  is_closed = has_marker(text, at, quotes.close) and not text[from..at].has('\n')
  if is_closed { at + quotes.close.size } else { from }
}

fn skip_string(
  notation: Notation,
  text: Str,
  from: Int,
  quotes: Quotes,
  has_lines: Bool,
) -> (Bool, Int) {
  var at = from, is_in_pair = false
  while at < text.size and (has_lines or text[at] != '\n') {
    longest = longest_in_string(text, at, quotes, is_in_pair)
    if quotes.interpolation is some(hole) and longest == hole.open {
      var code = List<u8>()
      at = skip_code(notation, text, at + hole.open.size, hole, hole.close, has_lines, edit code)
    } else if longest == quotes.escape and skip_escape(text, at, quotes) is some(end) {
      at = end
    } else if quotes.inner_pair is some(pair) and not is_in_pair and longest == pair.open {
      at += pair.open.size
      is_in_pair = true
    } else if quotes.inner_pair is some(pair) and is_in_pair and has_marker(text, at, pair.close) {
      at += pair.close.size
      is_in_pair = false
    } else if not is_in_pair and has_marker(text, at, quotes.close) {
      return (true, at + quotes.close.size)
    } else {
      at += 1
    }
  }

  (false, at)
}

// Passes over interpolated code. If that isn't closed, it stops where its string has to end.
fn skip_code(
  notation: Notation,
  text: Str,
  from: Int,
  hole: Interpolation,
  close: Str,
  has_lines: Bool,
  edit code: List<u8>,
) -> Int {
  var at = from
  while at < text.size and (has_lines or text[at] != '\n') {
    if has_marker(text, at, close) {
      code.extend(close)
      return at + close.size
    }

    marker = longest_marker(notation, text, at) else {
      code.extend(if text[at].is_space() { gap.bytes } else { text.bytes[at..=at] })
      at += 1
      continue
    }

    after = at + marker.size
    if pair_opened_by(notation, marker) is some(pair) {
      code.extend(marker)
      at = skip_code(notation, text, after, hole, pair.close, has_lines, edit code)
      continue
    }

    if hole.has_line_comments and notation.line_comments.has(marker) {
      code.extend(gap)
      at = after + text[after..].cut('\n').0.size
      continue
    }

    end = if is_out_of_place(notation, marker, code) {
      after
    } else {
      skip(notation, text, after, marker, has_lines).1
    }

    is_comment = notation.block_comments.any(comment => comment.open == marker)
    code.extend(if is_comment { gap } else { text[at..end] })
    at = end
  }

  at
}

fn pair_opened_by(notation: Notation, marker: Str) -> Brackets? {
  notation.brackets.first_where(pair => pair.open == marker)
}

fn longest_in_string(text: Str, at: Int, quotes: Quotes, is_in_pair: Bool) -> Text? {
  var markers: List<Text> = [quotes.close]
  if quotes.inner_pair is some(pair) {
    markers = if is_in_pair { [pair.close] } else { [pair.open, quotes.close] }
  }

  if quotes.escape is some(escape) { markers.push(escape) }
  if quotes.interpolation is some(hole) { markers.push(hole.open) }
  markers.retain(marker => has_marker(text, at, marker))
  markers.max_by(marker => marker.size)
}

fn skip_escape(text: Str, at: Int, quotes: Quotes) -> Int? {
  escape = try quotes.escape
  if not has_marker(text, at, escape) { return none }
  if escape != quotes.close { return after_character(text, at + escape.size) }
  if has_marker(text, at + escape.size, escape) { at + 2 * escape.size } else { none }
}

fn longest_marker(notation: Notation, text: Str, at: Int) -> Text? {
  var found = List<Text>()
  for pair in notation.brackets {
    if has_marker(text, at, pair.open) { found.push(pair.open) }
    if has_marker(text, at, pair.close) { found.push(pair.close) }
    for marker in pair.separators {
      if has_marker(text, at, marker) { found.push(marker) }
    }
  }

  for quotes in notation.strings {
    if has_marker(text, at, quotes.open) { found.push(quotes.open) }
  }

  for comment in notation.block_comments {
    if has_marker(text, at, comment.open) { found.push(comment.open) }
  }

  for marker in notation.line_comments + notation.escapes + notation.ordinary {
    if has_marker(text, at, marker) { found.push(marker) }
  }

  found.max_by(marker => marker.size)
}

fn has(text: Str, at: Int, part: Str) -> Bool { text.bytes[at..].starts_with(part) }

fn has_marker(text: Str, at: Int, marker: Str) -> Bool {
  has(text, at, marker) and not cuts_word(text, at) and not cuts_word(text, at + marker.size)
}

fn cuts_word(text: Str, at: Int) -> Bool {
  [text[..at].char_list().last(), text[at..].char_list().first()].all(side => {
    side is some(c) and (c == '_' or unicode.is_letter(c) or unicode.is_digit(c))
  })
}

fn after_character(text: Str, at: Int) -> Int {
  if has(text, at, "\r\n") { return at + 2 }
  at + (text[at..].char_list().first().map(c => c.utf8_size()) else 0)
}

// Whether one of these markers begins before `end`, where each byte is a list's own plain code.
pub fn Reading.is_marked(self, text: Str, list: PlainList, end: Int, markers: [Text]) -> Bool {
  own = @tokens.filter(
    token => token.owner == list.start and token.sort is :code and not token.is_string
  )
  any marker in markers {
    any start in list.start..end {
      has_marker(text, start, marker) and every at in start..start + marker.size {
        own.any(token => token.start <= at < token.end)
      }
    }
  }
}

// One of a list's own brackets, separators or comments, or a whole item, whose sort is `code`.
pub data Part { sort: Sort, start: Int, end: Int }

pub data PlainList { pair: Brackets, start: Int, end: Int, parts: List<Part> }

pub fn Reading.list_at(self, cursor: Int) -> PlainList fails Refusal {
  start = @owners[cursor] else fail :no_list
  pair = @pairs.get(start) else panic("it was opened")
  var parts = List<Part>(), depth = 0
  for token in @tokens.filter(token => token.start >= start) {
    if token.sort is :mistake(refusal) { fail refusal }
    sort = if token.owner == start { token.sort } else { Sort.code }
    var part = Part { sort, start: token.start, end: token.end }

    // Code belongs to the item before it, along with any comments between them.
    if sort is :code
        and parts.find_last_where(each => not each.is_comment()) is some(last)
        and parts[last].sort is :code
        and (depth > 1 or not pair.separators.is_empty() or parts[last].end == token.start) {
      part.start = parts[last].start
      parts.truncate(last)
    }

    parts.push(part)
    if sort is :closer { return PlainList { pair, start, end: token.end, parts } }
    if token.sort is :opener { depth += 1 }
    if token.sort is :closer { depth -= 1 }
  }

  fail :unclosed(@owners[@owners.size - 1] else panic("the list is still open"))
}

pub fn Part.is_comment(self) -> Bool { @sort is :line_comment | :block_comment }

// The first of a list's own comments that stops a join.
pub fn PlainList.comment_in_the_way(self, text: Str) -> Part? {
  for at, part in @parts {
    if part.sort is :line_comment { return part }
    if part.sort is not :block_comment { continue }
    before = @parts[..at].last_where(each => not each.is_comment()) else panic("it has an opener")
    next = at + (@parts[at..].find_where(each => not each.is_comment()) else panic("and a closer"))
    if before.sort is :code | :separator
        and not text[before.end..part.start].has('\n')
        and @parts[next].sort is :code
        and any left in at..next { text[@parts[left].end..@parts[left + 1].start].has('\n') } {
      return part
    }
  }

  none
}

// Whether two tokens would make a word or a marker if they touched. Two brackets may make the one
// that closes a comment.
pub fn must_be_apart(notation: Notation, text: Str, left: Token, right: Token) -> Bool {
  var markers = notation.line_comments + notation.escapes + notation.ordinary
  for pair in notation.brackets { markers.extend([pair.open, pair.close] + pair.separators) }
  for quotes in notation.strings { markers.push(quotes.open) }
  for comment in notation.block_comments {
    markers.push(comment.open)
    if [left, right].any(token => token.sort is not :opener | :closer) {
      markers.push(comment.close)
    }
  }

  both = text[left.start..left.end] + text[right.start..right.end]
  seam = left.end - left.start
  cuts_word(both, seam) or any marker in markers {
    any at in 0..seam { has(both, at, marker) and at + marker.size > seam }
  }
}
