// What a user declares about a language, and the checked form of it that the scanner searches.

import unicode

// What happens to the separator after a list's last item.
pub type Trailing =
  | keep
  // A split adds it, and a join removes it.
  | when_split
  // Both remove it.
  | never_written

// A pair of brackets, and how the list between them is written.
pub data Brackets {
  open: Text,
  close: Text,
  // Only the first of these is ever added or removed. If there are none, white space separates
  // the items, as in Lisp.
  separators: List<Text> = [","],
  trailing: Trailing = :keep,
  // Whether (a,) means something other than (a). If so, a one-item list stays whichever it is.
  is_lone_trailing_meaningful: Bool = false,
  // Whether a joined list has a space inside each bracket, as in { a, b }.
  is_padded: Bool = false,
  // A split adds no trailing separator if one of these is in an item, outside its nested lists,
  // strings and comments, as ... is in [a, ...rest]. They mean nothing else.
  trailing_barred_by: List<Text> = [],
  // Whether a line break inside an item is only space, as in a wrapped sum, so that a fit may take
  // it out. Otherwise it may end a statement.
  is_break_only_space: Bool = false,
  // Markers that may give an item separators of its own, as lambda does in (lambda a, b: c,). If
  // one comes before the list's first separator, a meaningful trailing one is left as it is. They
  // are matched as barring markers are, and mean nothing else.
  item_separators_after: List<Text> = [],
}

// How far a string may run.
pub type Reach =
  // One character, or one escape. If there's more, the quote is just code, as in Rust's &'a str.
  | one_character
  | one_line
  | many_lines

// A kind of string. The character after `escape` never closes it. If the escape is the same as
// `close`, that's escaped by doubling it.
pub data Quotes {
  open: Text,
  close: Text,
  escape: Text? = `\`,
  reach: Reach = :one_line,
  interpolation: Interpolation? = none,
  // If there are any of these, `open` begins a string only where the code before it ends with one,
  // or there's no code before it. Elsewhere it's plain code, as the / of a division is.
  only_after: List<Text> = [],
  inner_pair: InnerPair? = none,
}

// Markers between which a string's closing quote doesn't close it, as in /[/]/. They don't nest.
pub data InnerPair { open: Text, close: Text }

// The markers around code in a string, such as ${ and }. Quotes in that code don't end the string.
pub data Interpolation {
  open: Text,
  close: Text,
  // Whether the code may hold line comments. Leave it out if it can hold a format, as in {n:#x}.
  has_line_comments: Bool = false,
}

pub data BlockComment { open: Text, close: Text, nests: Bool = false }

pub data Notation {
  brackets: List<Brackets>,
  strings: List<Quotes> = [],
  line_comments: List<Text> = [],
  block_comments: List<BlockComment> = [],
  // Outside strings, each of these makes the next character ordinary, as the \ of a shell does.
  escapes: List<Text> = [],
  // Text that holds a marker but is just code, such as -> where > closes a list.
  ordinary: List<Text> = [],
}

pub type NotationError = empty_marker | space_in_marker(Text) | two_meanings(Text)

NotationError is Shown {
  fn text(self) -> Text {
    match self {
      :empty_marker => "a bracket, separator, quote, comment marker or escape is empty"
      :space_in_marker(marker) => "the marker \"{marker}\" has white space in it"
      :two_meanings(marker) => "the marker \"{marker}\" is declared with two meanings"
    }
  }
}

internal type Meaning =
  | opener(Brackets)
  | closer
  | separator
  | string(Quotes)
  | line_comment
  | block_comment(BlockComment)
  | escape
  | ordinary

// Text that means something where it appears in code.
internal data Marker { text: Text, meaning: Meaning }

pub const white_space = ascii_set(" \t\r\n")

pub spec fn is_white(byte: u8) -> Bool { byte is ' ' | '\t' | '\r' | '\n' }

pub spec fn is_blank(bytes: [u8]) -> Bool {
  every byte in bytes { is_white(byte) }
}

// A notation that has been checked. Make one for each language, and keep it.
pub type Syntax {
  // Longest first, so that """ is found before ".
  internal readonly markers: List<Marker>,
  first_bytes: [Bool; 256],
}
  claim every marker in @markers { is_sound(marker) }

// No token can be empty, a block comment can't end in white space, and an opening bracket is its
// pair's own.
spec fn is_sound(marker: Marker) -> Bool {
  marker.text.size > 0 and match marker.meaning {
    :opener(pair) => marker.text == pair.open and pair.close.size > 0
    :string(quotes) => has_no_empty_marker(quotes) and is_unambiguous(quotes)
    :block_comment(comment) => comment.open.size > 0 and ends_visibly(comment.close.bytes)
    _ => true
  }
}

pub spec fn has_no_empty_marker(quotes: Quotes) -> Bool {
  if quotes.escape is some(escape) and escape.size == 0 { return false }
  if quotes.interpolation is some(hole) and (hole.open.size == 0 or hole.close.size == 0) {
    return false
  }

  if quotes.inner_pair is some(pair) and (pair.open.size == 0 or pair.close.size == 0) {
    return false
  }

  quotes.close.size > 0
}

// Inside a string too, each marker has one meaning. A closing quote can be its own escape, as it's
// then doubled. It can also end the inner pair, where it means nothing else.
spec fn is_unambiguous(quotes: Quotes) -> Bool {
  if quotes.inner_pair is some(pair) {
    if pair.open == quotes.close { return false }
    if quotes.escape == pair.open or quotes.interpolation?.open == pair.open { return false }
    if quotes.escape == pair.close or quotes.interpolation?.open == pair.close { return false }
  }

  hole = quotes.interpolation else return true
  hole.open != quotes.close and quotes.escape != hole.open
}

pub spec fn ends_visibly(bytes: [u8]) -> Bool {
  bytes.size > 0 and not is_white(bytes[bytes.size - 1])
}

spec fn is_from(notation: Notation, meaning: Meaning) -> Bool {
  :opener(pair) = meaning else return true
  any declared in notation.brackets { identical(declared, pair) }
}

pub fn Syntax.new(notation: Notation) -> Syntax fails NotationError {
  // Each list's rules, such as those for its trailing separator, are ones that the user declared.
  claim if succeeds {
    every marker in result.markers { is_from(notation, marker.meaning) }
  }

  var markers = List<Marker>()
  for pair in notation.brackets {
    declare(edit markers, pair.open, :opener(pair))
    declare(edit markers, pair.close, :closer)
    for separator in pair.separators { declare(edit markers, separator, :separator) }
    for marker in pair.trailing_barred_by { check_marker(marker) }
    for marker in pair.item_separators_after { check_marker(marker) }
  }

  for quotes in notation.strings {
    declare(edit markers, quotes.open, :string(quotes))
    check_marker(quotes.close)
    if quotes.escape is some(escape) { check_marker(escape) }
    if quotes.interpolation is some(hole) {
      check_marker(hole.open)
      check_marker(hole.close)
      if hole.open == quotes.close or quotes.escape == hole.open { fail :two_meanings(hole.open) }
    }

    for marker in quotes.only_after { check_marker(marker) }
    if quotes.inner_pair is some(pair) {
      check_inner_marker(pair.open, quotes)
      check_inner_marker(pair.close, quotes)
      if pair.open == quotes.close { fail :two_meanings(pair.open) }
    }
  }

  for comment in notation.block_comments {
    declare(edit markers, comment.open, :block_comment(comment))
    check_marker(comment.close)
  }

  for text in notation.line_comments { declare(edit markers, text, :line_comment) }
  for text in notation.escapes { declare(edit markers, text, :escape) }
  for text in notation.ordinary { declare(edit markers, text, :ordinary) }

  markers.sort_by(marker => -marker.text.size)
  var first_bytes = [false; 256]
  for marker in markers { first_bytes[marker.text[0]] = true }
  Syntax { markers, first_bytes }
}

// Several kinds of brackets may share a closer or a separator.
fn declare(edit markers: List<Marker>, text: Str, take meaning: Meaning) fails NotationError {
  check_marker(text)
  if markers.first_where(marker => marker.text == text) is some(known) {
    if known.meaning != meaning { fail :two_meanings(text) }
    return
  }

  markers.push(Marker { text, meaning })
}

// White space is rewritten, so a marker that held any could be made or broken by a rewrite.
fn check_marker(text: Str) fails NotationError {
  if text.is_empty() { fail :empty_marker }
  if text.bytes.find_in(white_space) is not none { fail :space_in_marker(text) }
}

// The escape and the interpolation work both inside an inner pair and outside it.
fn check_inner_marker(text: Text, quotes: Quotes) fails NotationError {
  check_marker(text)
  if quotes.escape == text or quotes.interpolation?.open == text { fail :two_meanings(text) }
}

// Returns the longest marker that begins at a position.
internal fn Syntax.marker_at(self, text: [u8], at: Size) -> read Marker? {
  if not @first_bytes[try text.get(at)] { return none }
  @markers.first_where(marker => stands_at(text, at, marker.text))
}

// A marker never matches a part of a word, so the bracket `end` isn't found in `send`.
pub fn stands_at(text: [u8], at: Size, marker: [u8]) -> Bool {
  is_at(text, at, marker)
    and not is_inside_word(text, at)
    and not is_inside_word(text, at + marker.size)
}

// Whether a marker stands at a position, and its rival isn't a longer one that does too.
pub fn wins_at(text: [u8], at: Size, marker: Str, rival: Str) -> Bool {
  stands_at(text, at, marker) and not (rival.size > marker.size and stands_at(text, at, rival))
}

// Whether one of these markers ends at `end`, and begins no earlier than `start`.
pub fn ends_with_any(text: [u8], start: Size, end: Size, markers: [Text]) -> Bool {
  markers.any(marker => marker.size <= end - start and stands_at(text, end - marker.size, marker))
}

fn is_at(text: [u8], at: Int, part: [u8]) -> Bool {
  0 <= at <= text.size and text[at..].starts_with(part)
}

// CR LF counts as one character, so that an escape covers all of a line ending.
pub fn character_end(text: [u8], at: Size) -> Size {
  if is_at(text, at, "\r\n") { return at + 2 }
  (_, size) = text.decode_char(at) else return at
  at + size
}

fn is_inside_word(text: [u8], at: Int) -> Bool {
  0 <= at <= text.size and is_one_word(text[..at], text[at..])
}

// Whether a word would run across the place where two texts meet.
fn is_one_word(left: [u8], right: [u8]) -> Bool {
  last_start = left.find_last_where(byte => byte is not 0x80..=0xbf) else return false
  is_word_character(right, 0) and is_word_character(left, last_start)
}

fn is_word_character(text: [u8], at: Int) -> Bool {
  text.decode_char(at) is some((c, _)) and (c == '_' or unicode.is_letter(c) or unicode.is_digit(c))
}

// Whether two tokens with no space between them would make one word, or a marker such as (* or *).
// Two brackets may make a comment's closing marker, as they do in Lua's x[y[1]].
internal fn Syntax.would_fuse(self, left: [u8], right: [u8], are_brackets: Bool) -> Bool {
  is_one_word(left, right) or @markers.any(marker => {
    straddles(marker.text, left, right)
      or (not are_brackets
        and marker.meaning is :block_comment(comment)
        and straddles(comment.close, left, right))
  })
}

fn straddles(marker: [u8], left: [u8], right: [u8]) -> Bool {
  for cut in 1..marker.size {
    if left.ends_with(marker[..cut]) and right.starts_with(marker[cut..]) { return true }
  }

  false
}
