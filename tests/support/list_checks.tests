// Compares one list before and after a change, as the plain reader sees it.
import splitjoin { Notation, Shape }
import ./plain_reader { Part, PlainList, Reading, Sort, must_be_apart, read_text }

// A text, and one list in it.
pub data Found { text: Text, reading: Reading, list: PlainList }

// Where a part's bytes are, apart from the indentation of its later lines. A string has none.
pub fn Found.positions(self, part: Part) -> List<Int> {
  var positions = List<Int>(), starts_line = false
  for at in part.start..part.end {
    is_indentation = starts_line and @text[at] is ' ' | '\t' | '\r' and not @is_verbatim(at)
    if not is_indentation { positions.push(at) }
    starts_line = is_indentation or @text[at] == '\n'
  }

  positions
}

// Whether a byte is in a token that can't change at all, which is any but a block comment.
pub fn Found.is_verbatim(self, at: Int) -> Bool {
  @reading.tokens.any(token => token.start <= at < token.end and token.sort is not :block_comment)
}

pub fn Found.contents(self, parts: [Part]) -> List<(Sort, List<u8>)> {
  parts.map(part => (part.sort, @positions(part).map(at => @text[at])))
}

fn Found.text_of(self, part: Part) -> Str { @text[part.start..part.end] }

// The list's items, in a group for each of its own lines.
fn Found.lines(self) -> List<List<Part>> {
  var lines: List<List<Part>> = [[]]
  for at, part in @list.parts {
    if at > 0 and @text[@list.parts[at - 1].end..part.start].has('\n') { lines.push([]) }
    if part.sort is :code { lines[lines.size - 1].push(part) }
  }

  lines
}

pub fn Found.is_split(self) -> Bool {
  items = @list.parts.filter(part => part.sort is :code)
  @lines().size > 1
    and every at in 1..items.size { @text[items[at - 1].end..items[at].start].has('\n') }
}

// An empty item is shown by a separator that follows another, or the opening bracket.
fn Found.are_empty_items_alone(self) -> Bool {
  parts = @list.parts.filter(part => not part.is_comment())
  for at in 1..parts.size {
    if parts[at].sort is not :separator or parts[at - 1].sort is :code { continue }

    // The separator of the item before may lead this line, if a line comment is in its way.
    previous = if at >= 2 and parts[at - 2].sort is :code { parts[at - 2] } else { parts[at - 1] }
    if not @text[previous.end..parts[at].start].has('\n') { return false }
    if not @text[parts[at].end..parts[at + 1].start].has('\n') { return false }
  }

  true
}

// How many blank lines come before each item.
fn Found.blank_lines(self) -> List<Int> {
  var counts = List<Int>(), count = 0
  for at in 1..@list.parts.size {
    part = @list.parts[at]
    count += max(@text[@list.parts[at - 1].end..part.start].count("\n") - 1, 0)
    if part.sort is :code { counts.push(count) }
  }

  counts
}

fn Found.is_barred(self) -> Bool {
  @reading.is_marked(@text, @list, @list.end, @list.pair.trailing_barred_by)
}

fn Found.may_have_one_item(self) -> Bool {
  first = @list.parts.first_where(part => part.sort is :separator)?.start else @list.end
  @list.parts.count(part => part.sort is :code) == 1
    or @reading.is_marked(@text, @list, first, @list.pair.item_separators_after)
}

// If the list's ending is free to change, returns its last item and the separators after that.
fn Found.free_ending(self) -> List<Part>? {
  pair = @list.pair
  code = @list.parts.filter(part => part.sort is :code | :separator)
  ending = code[(try code.find_last_where(part => part.sort is :code))..]
  is_free = pair.trailing is not :keep
    and not pair.separators.is_empty()
    and code.all(part => part.sort is :code or @text_of(part) == pair.separators[0])
    and not (pair.is_lone_trailing_meaningful and @may_have_one_item())
    and ending.size <= 2
    and not @text_of(ending[0]).ends_with("\n")
  if is_free { copy ending } else { none }
}

pub fn Found.parts_that_stay(self) -> List<Part> {
  ending = @free_ending() else return @list.parts
  @list.parts.filter(part => not ending[1..].has(part))
}

// Two parts come to touch only if that makes nothing new of them, and a joined list has no space
// inside its brackets without a reason.
pub fn expect_seams(notation: Notation, before: Found, after: Found, shape: Shape) {
  (old_parts, new_parts) = if before.list.parts.size == after.list.parts.size {
    (before.list.parts, after.list.parts)
  } else {
    (before.parts_that_stay(), after.parts_that_stay())
  }

  for at in 1..after.list.parts.size {
    (previous, part) = (after.list.parts[at - 1], after.list.parts[at])
    left =
      after.reading.tokens.first_where(token => token.end == previous.end) else panic("it ends")
    right =
      after.reading.tokens.first_where(token => token.start == part.start) else panic("it begins")
    touched = new_parts.find(part) is some(index)
      and new_parts[index - 1] == previous
      and old_parts[index - 1].end == old_parts[index].start
    needs_space = not touched and must_be_apart(notation, after.text, left, right)
    is_at_bracket = previous.sort is :opener or part.sort is :closer
    if shape is :joined and is_at_bracket and not after.list.pair.is_padded {
      expect after.text[left.end..right.start] == if needs_space { " " } else { "" }
    } else if needs_space {
      expect left.end < right.start
    }
  }
}

// Checks a list's own line breaks, and its trailing separator.
pub fn expect_shape(before: Found, after: Found, shape: Shape) {
  if after.free_ending() is some(ending) {
    had_separator = before.parts_that_stay().size < before.list.parts.size
    may_have_one = had_separator or not before.is_barred()
    expect (ending.size == 2)
      == (shape is :split and after.list.pair.trailing is :when_split and may_have_one)
  }

  if shape is :joined {
    expect after.lines().size == 1
    expect before.list.comment_in_the_way(before.text) is none
  } else {
    // No item shares a line with another, or with a bracket.
    lines = after.lines()
    expect after.is_split() and lines[0].is_empty() and lines[lines.size - 1].is_empty()
    expect lines.all(line => line.size <= 1)
    expect after.are_empty_items_alone()

    // Blank lines stay between the same two items.
    expect after.blank_lines() == before.blank_lines()
  }
}

// A lone quote may become a character literal, and an escaped CR may take in the LF after it.
pub fn has_fragile_token(notation: Notation, text: Str) -> Bool {
  read_text(notation, text).tokens.any(token => {
    text[token.start..token.end] == "'" or text[token.end - 1] == '\r'
  })
}
