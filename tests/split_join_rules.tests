// Checks the rules in NOTES.md of a split, a join and a toggle, by reading the text before and
// after it with a plain reader.
import random
import splitjoin { Edit, Notation, Shape, Syntax, Trailing }
import ./support/calls { reshaped }
import ./support/list_checks { Found, expect_seams, expect_shape, has_fragile_token }
import ./support/plain_reader { read_text }
import ./support/random_text { random_notation, random_text, rich_notation, with_context }

fn expect_change_keeps_rules(notation: Notation, before: Found, cursor: Int, change: Edit) {
  // The cursor is in the same list, and nothing outside that has changed.
  text = change.apply(before.text)
  reading = read_text(notation, text)
  after = Found { text, list: reading.list_at(change.cursor), reading }
  expect text[..after.list.start] == before.text[..before.list.start]
  expect text[after.list.end..] == before.text[before.list.end..]

  // Every item, separator and comment is still there, so no comment has swallowed anything.
  old_parts = before.parts_that_stay()
  new_parts = after.parts_that_stay()
  expect after.contents(new_parts) == before.contents(old_parts)

  // The cursor is on the same byte of its token.
  if before.is_verbatim(cursor) or not before.text[cursor].is_space() {
    if old_parts.flat_map(part => before.positions(part)).find(cursor) is some(index) {
      expect new_parts.flat_map(part => after.positions(part))[index] == change.cursor
    }
  }

  expect_shape(before, after, change.shape)
  expect_seams(notation, before, after, change.shape)
}

// Tries all three commands at each cursor that's in a list. Only if `may_refuse` is true can one
// say that the new shape would be read differently.
fn expect_changes_keep_rules_at(notation: Notation, text: Str, cursors: [Int], may_refuse: Bool) {
  syntax = Syntax(notation)
  reading = read_text(notation, text)
  for cursor in cursors.filter(at => text.is_boundary(at)) {
    before = Found { text, list: reading.list_at(cursor) catch _ { continue }, reading }
    comment = before.list.comment_in_the_way(text)
    for wanted in [some(Shape.split), some(Shape.joined), none] {
      shape = wanted else if before.is_split() { Shape.joined } else { Shape.split }
      if shape is :joined and comment is some(part) {
        expect reshaped(syntax, text, cursor, wanted) fails :comment_in_the_way(at)
          and at == part.start
        continue
      }

      change = reshaped(syntax, text, cursor, wanted) catch :would_change_tokens {
        expect may_refuse
        continue
      }

      expect change.shape == shape
      expect_change_keeps_rules(notation, before, cursor, change)
    }
  }
}

fn random_cursors(edit rng: random.Rng, text: Str) -> List<Int> {
  List.filled_by(4, _ => rng.below(text.size))
}

test "a split and a join keep the rules in a notation with every kind of marker" (
  seed: u32,
  trailing: Trailing,
) {
  set_time_limit(120s)
  var rng = random.new(seed)
  notation = rich_notation(trailing)
  for _ in 0..8 {
    text = random_text(edit rng, notation)
    may_refuse = has_fragile_token(notation, text)
    expect_changes_keep_rules_at(notation, text, random_cursors(edit rng, text), may_refuse)
  }
}

test "a split and a join keep the rules in random notations" (seed: u32, trailing: Trailing) {
  set_time_limit(120s)
  var rng = random.new(seed)
  for _ in 0..8 {
    notation = random_notation(edit rng, trailing)
    text = random_text(edit rng, notation)
    expect_changes_keep_rules_at(notation, text, random_cursors(edit rng, text), may_refuse: true)
  }
}

test "a split and a join keep the rules where context matters" (seed: u32, trailing: Trailing) {
  set_time_limit(120s)
  var rng = random.new(seed)
  for _ in 0..8 {
    for plain in [rich_notation(trailing), random_notation(edit rng, trailing)] {
      notation = with_context(edit rng, plain)
      text = random_text(edit rng, notation)
      expect_changes_keep_rules_at(notation, text, random_cursors(edit rng, text), may_refuse: true)
    }
  }
}

test "a split and a join keep the rules for every short ending of a list" {
  set_time_limit(120s)
  notation = rich_notation(each(Trailing.when_split, :never_written))
  (open, close) = each(("(", ")"), ("[", "]"), ("do ", "end"), ("[x,", "]"))
  parts = ["", "x ", ",", "::", " and ", "\n", "\\\n", "rem\n", "/*\n*/"]
  for code in 0..parts.size.pow(3) {
    inside = [0, 1, 2].map(digit => parts[code / parts.size.pow(digit) % parts.size]).join("")
    expect_changes_keep_rules_at(notation, open + inside + close, [0], may_refuse: false)
  }
}
