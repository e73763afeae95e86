// Checks the rules in NOTES.md in rich and random notations, by reading the text before and after a
// change with a plain reader.
import random
import splitjoin { Edit, Notation, Shape, Syntax, Trailing, join, split, toggle }
import ./plain_reader { Part, PlainList, Reading, Sort, must_be_apart, read_text }
import ./random_text { random_notation, random_text, rich_notation, with_context }

// A text, and one list in it.
pub data Found { text: Text, reading: Reading, list: PlainList }

// Where a part's bytes are, apart from the indentation of its later lines. A string has none.
fn Found.positions(self, part: Part) -> List<Int> {
  var positions = List<Int>(), starts_line = false
  for at in part.start..part.end {
    is_indentation = starts_line and @text[at] is ' ' | '\t' | '\r' and not @is_verbatim(at)
    if not is_indentation { positions.push(at) }
    starts_line = is_indentation or @text[at] == '\n'
  }

  positions
}

// Whether a byte is in a token that can't change at all, which is any but a block comment.
fn Found.is_verbatim(self, at: Int) -> Bool {
  @reading.tokens.any(token => token.start <= at < token.end and token.sort is not :block_comment)
}

fn Found.contents(self, parts: [Part]) -> List<(Sort, List<u8>)> {
  parts.map(part => (part.sort, @positions(part).map(at => @text[at])))
}

fn Found.text_of(self, part: Part) -> Str { @text[part.start..part.end] }

// The list's items, in a group for each of its own lines.
pub fn Found.lines(self) -> List<List<Part>> {
  var lines: List<List<Part>> = [[]]
  for at, part in @list.parts {
    if at > 0 and @text[@list.parts[at - 1].end..part.start].has('\n') { lines.push([]) }
    if part.sort is :code { lines[lines.size - 1].push(part) }
  }

  lines
}

fn Found.is_split(self) -> Bool {
  items = @list.parts.filter(part => part.sort is :code)
  @lines().size > 1
    and every at in 1..items.size { @text[items[at - 1].end..items[at].start].has('\n') }
}

// An empty item is shown by a separator that follows another, or the opening bracket.
fn Found.are_empty_items_alone(self) -> Bool {
  parts = @list.parts.filter(part => not part.is_comment())
  for at in 1..parts.size {
    if parts[at].sort is not :separator or parts[at - 1].sort is :code { continue }

    // The separator of the item before may lead this line, if a line comment is in its way.
    previous = if at >= 2 and parts[at - 2].sort is :code { parts[at - 2] } else { parts[at - 1] }
    if not @text[previous.end..parts[at].start].has('\n') { return false }
    if not @text[parts[at].end..parts[at + 1].start].has('\n') { return false }
  }

  true
}

// How many blank lines come before each item.
fn Found.blank_lines(self) -> List<Int> {
  var counts = List<Int>(), count = 0
  for at in 1..@list.parts.size {
    part = @list.parts[at]
    count += max(@text[@list.parts[at - 1].end..part.start].count("\n") - 1, 0)
    if part.sort is :code { counts.push(count) }
  }

  counts
}

fn Found.is_barred(self) -> Bool {
  @reading.is_marked(@text, @list, @list.end, @list.pair.trailing_barred_by)
}

fn Found.may_have_one_item(self) -> Bool {
  first = @list.parts.first_where(part => part.sort is :separator)?.start else @list.end
  @list.parts.count(part => part.sort is :code) == 1
    or @reading.is_marked(@text, @list, first, @list.pair.item_separators_after)
}

// If the list's ending is free to change, returns its last item and the separators after that.
fn Found.free_ending(self) -> List<Part>? {
  pair = @list.pair
  code = @list.parts.filter(part => part.sort is :code | :separator)
  ending = code[(try code.find_last_where(part => part.sort is :code))..]
  is_free = pair.trailing is not :keep
    and not pair.separators.is_empty()
    and code.all(part => part.sort is :code or @text_of(part) == pair.separators[0])
    and not (pair.is_lone_trailing_meaningful and @may_have_one_item())
    and ending.size <= 2
    and not @text_of(ending[0]).ends_with("\n")
  if is_free { copy ending } else { none }
}

pub fn Found.parts_that_stay(self) -> List<Part> {
  ending = @free_ending() else return @list.parts
  @list.parts.filter(part => not ending[1..].has(part))
}

fn expect_rules(notation: Notation, before: Found, cursor: Int, change: Edit) {
  // The cursor is in the same list, and nothing outside that has changed.
  text = change.apply(before.text)
  reading = read_text(notation, text)
  after = Found { text, list: reading.list_at(change.cursor), reading }
  expect text[..after.list.start] == before.text[..before.list.start]
  expect text[after.list.end..] == before.text[before.list.end..]

  // Every item, separator and comment is still there, so no comment has swallowed anything.
  old_parts = before.parts_that_stay()
  new_parts = after.parts_that_stay()
  expect after.contents(new_parts) == before.contents(old_parts)

  // The cursor is on the same byte of its token.
  if before.is_verbatim(cursor) or not before.text[cursor].is_space() {
    if old_parts.flat_map(part => before.positions(part)).find(cursor) is some(index) {
      expect new_parts.flat_map(part => after.positions(part))[index] == change.cursor
    }
  }

  expect_shape(before, after, change.shape)
  expect_seams(notation, before, after, change.shape)
}

// Two parts come to touch only if that makes nothing new of them, and a joined list has no space
// inside its brackets without a reason.
pub fn expect_seams(notation: Notation, before: Found, after: Found, shape: Shape) {
  (old_parts, new_parts) = if before.list.parts.size == after.list.parts.size {
    (before.list.parts, after.list.parts)
  } else {
    (before.parts_that_stay(), after.parts_that_stay())
  }

  for at in 1..after.list.parts.size {
    (previous, part) = (after.list.parts[at - 1], after.list.parts[at])
    left =
      after.reading.tokens.first_where(token => token.end == previous.end) else panic("it ends")
    right =
      after.reading.tokens.first_where(token => token.start == part.start) else panic("it begins")
    touched = new_parts.find(part) is some(index)
      and new_parts[index - 1] == previous
      and old_parts[index - 1].end == old_parts[index].start
    needs_space = not touched and must_be_apart(notation, after.text, left, right)
    is_at_bracket = previous.sort is :opener or part.sort is :closer
    if shape is :joined and is_at_bracket and not after.list.pair.is_padded {
      expect after.text[left.end..right.start] == if needs_space { " " } else { "" }
    } else if needs_space {
      expect left.end < right.start
    }
  }
}

// Checks a list's own line breaks, and its trailing separator.
pub fn expect_shape(before: Found, after: Found, shape: Shape) {
  if after.free_ending() is some(ending) {
    had_separator = before.parts_that_stay().size < before.list.parts.size
    may_have_one = had_separator or not before.is_barred()
    expect (ending.size == 2)
      == (shape is :split and after.list.pair.trailing is :when_split and may_have_one)
  }

  if shape is :joined {
    expect after.lines().size == 1
    expect before.list.comment_in_the_way(before.text) is none
  } else {
    // No item shares a line with another, or with a bracket.
    lines = after.lines()
    expect after.is_split() and lines[0].is_empty() and lines[lines.size - 1].is_empty()
    expect lines.all(line => line.size <= 1)
    expect after.are_empty_items_alone()

    // Blank lines stay between the same two items.
    expect after.blank_lines() == before.blank_lines()
  }
}

// Tries all three commands at each cursor that's in a list. Only if `may_refuse` is true can one
// say that the new shape would be read differently.
fn expect_rules_at(notation: Notation, text: Str, cursors: [Int], may_refuse: Bool) {
  syntax = Syntax(notation)
  reading = read_text(notation, text)
  for cursor in cursors.filter(at => text.is_boundary(at)) {
    before = Found { text, list: reading.list_at(cursor) catch _ { continue }, reading }
    comment = before.list.comment_in_the_way(text)
    for wanted in [some(Shape.split), some(Shape.joined), none] {
      shape = wanted else if before.is_split() { Shape.joined } else { Shape.split }
      if shape is :joined and comment is some(part) {
        expect reshaped(syntax, text, cursor, wanted) fails :comment_in_the_way(at)
          and at == part.start
        continue
      }

      change = reshaped(syntax, text, cursor, wanted) catch :would_change_tokens {
        expect may_refuse
        continue
      }

      expect change.shape == shape
      expect_rules(notation, before, cursor, change)
    }
  }
}

fn reshaped(syntax: Syntax, text: Str, cursor: Int, wanted: Shape?) -> Edit {
  match wanted {
    some(:split) => split(syntax, text, cursor)
    some(:joined) => join(syntax, text, cursor)
    none => toggle(syntax, text, cursor)
  }
}

fn random_cursors(edit rng: random.Rng, text: Str) -> List<Int> {
  List.filled_by(4, _ => rng.below(text.size))
}

// A lone quote may become a character literal, and an escaped CR may take in the LF after it.
pub fn has_fragile_token(notation: Notation, text: Str) -> Bool {
  read_text(notation, text).tokens.any(token => {
    text[token.start..token.end] == "'" or text[token.end - 1] == '\r'
  })
}

test "the rules hold in a notation with every kind of marker" (seed: u32, trailing: Trailing) {
  set_time_limit(120s)
  var rng = random.new(seed)
  notation = rich_notation(trailing)
  for _ in 0..8 {
    text = random_text(edit rng, notation)
    may_refuse = has_fragile_token(notation, text)
    expect_rules_at(notation, text, random_cursors(edit rng, text), may_refuse)
  }
}

test "the rules hold in random notations" (seed: u32, trailing: Trailing) {
  set_time_limit(120s)
  var rng = random.new(seed)
  for _ in 0..8 {
    notation = random_notation(edit rng, trailing)
    text = random_text(edit rng, notation)
    expect_rules_at(notation, text, random_cursors(edit rng, text), may_refuse: true)
  }
}

test "the rules hold where context matters" (seed: u32, trailing: Trailing) {
  set_time_limit(120s)
  var rng = random.new(seed)
  for _ in 0..8 {
    for plain in [rich_notation(trailing), random_notation(edit rng, trailing)] {
      notation = with_context(edit rng, plain)
      text = random_text(edit rng, notation)
      expect_rules_at(notation, text, random_cursors(edit rng, text), may_refuse: true)
    }
  }
}

test "the rules hold for every short ending of a list" {
  set_time_limit(120s)
  notation = rich_notation(each(Trailing.when_split, :never_written))
  (open, close) = each(("(", ")"), ("[", "]"), ("do ", "end"), ("[x,", "]"))
  parts = ["", "x ", ",", "::", " and ", "\n", "\\\n", "rem\n", "/*\n*/"]
  for code in 0..parts.size.pow(3) {
    inside = [0, 1, 2].map(digit => parts[code / parts.size.pow(digit) % parts.size]).join("")
    expect_rules_at(notation, open + inside + close, [0], may_refuse: false)
  }
}
