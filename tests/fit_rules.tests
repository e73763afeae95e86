// Checks the rules in NOTES.md of every list in a fit, by reading the text before and after it with
// a plain reader.
import random { Rng }
import splitjoin { Edit, Notation, Refusal, Shape, Syntax, Trailing, fit, join, split, toggle }
import ./support/list_checks { Found, expect_seams, expect_shape, has_fragile_token }
import ./support/plain_reader { Part, Reading, Token, read_text }
import ./support/random_text {
  pick, random_chains, random_notation, random_text, rich_notation, with_context, with_loose_breaks,
  with_mixed_trailing,
}

// The list at a cursor, and all those in it.
fn lists_at(text: Str, reading: Reading, cursor: Int) -> List<Found> {
  chosen = reading.list_at(cursor)
  reading.tokens
    .filter(token => token.sort is :opener and chosen.start <= token.start < chosen.end)
    .map(opener => Found { text, reading, list: reading.list_at(opener.start) })
}

// A part's tokens, but for those between the brackets of a nested list.
fn outer_tokens(found: Found, part: Part) -> List<Token> {
  var tokens = List<Token>(), depth = 0
  for token in found.reading.tokens.filter(token => part.start <= token.start < part.end) {
    if token.sort is :closer and part.sort is :code { depth -= 1 }
    if depth == 0 { tokens.push(token) }
    if token.sort is :opener { depth += 1 }
  }

  tokens
}

// Only the indentation of a block comment's lines can change.
fn contents(found: Found, token: Token) -> List<Text> {
  text = found.text[token.start..token.end]
  if token.sort is not :block_comment { return [text] }
  text.split('\n').map(line => Text(line.trim_start()))
}

fn expect_same_parts(before: Found, after: Found, shape: Shape, cursor: Int, new_cursor: Int) {
  old_parts = before.parts_that_stay()
  new_parts = after.parts_that_stay()
  expect new_parts.map(part => part.sort) == old_parts.map(part => part.sort)
  for index, part in old_parts {
    old_tokens = outer_tokens(before, part)
    new_tokens = outer_tokens(after, new_parts[index])
    expect new_tokens.map(token => contents(after, token))
      == old_tokens.map(token => contents(before, token))
    for at, token in old_tokens {
      if token.start <= cursor < token.end and token.sort is not :block_comment {
        expect new_cursor - new_tokens[at].start == cursor - token.start
      }

      // Inside an item, a line break goes only if it's declared to be space.
      if at == 0 or token.sort is :closer { continue }
      old_space = before.text[old_tokens[at - 1].end..token.start]
      new_space = after.text[new_tokens[at - 1].end..new_tokens[at].start]
      if not old_space.has('\n') {
        expect new_space == old_space
      } else if shape is :joined {
        expect before.list.pair.is_break_only_space and new_space == " "
      } else {
        expect new_space.cut_last('\n').0 == old_space.cut_last('\n').0 and new_space.has('\n')
      }
    }
  }
}

// Only if `may_refuse` is true can a fit say that the new shape would be read differently.
fn expect_fit_keeps_rules(
  edit rng: Rng,
  notation: Notation,
  text: Str,
  cursor: Int,
  may_refuse: Bool,
  holds_open: Bool,
) {
  if not text.is_boundary(cursor) { return }
  syntax = Syntax(notation)
  width: Int? = if rng.below(8) == 0 { none } else { rng.below(30) }
  indent = pick(edit rng, ["", "  ", "\t"])
  before = lists_at(text, read_text(notation, text), cursor) catch expected {
    expect fit(syntax, text, cursor, indent, width, 4, holds_open) fails refusal
      and refusal == expected
    return
  }

  change = fit(syntax, text, cursor, indent, width, 4, holds_open) catch :would_change_tokens {
    expect may_refuse
    return
  }

  // The cursor is in the same list, and nothing outside that has changed.
  changed = change.apply(text)
  after = lists_at(changed, read_text(notation, changed), change.cursor)
  expect changed[..after[0].list.start] == text[..before[0].list.start]
  expect changed[after[0].list.end..] == text[before[0].list.end..]

  expect after.size == before.size
  for at, found in after {
    shape = if changed[found.list.start..found.list.end].has('\n') { Shape.split } else { :joined }
    expect at > 0 or change.shape == shape
    expect_shape(before[at], found, shape)
    expect_seams(notation, before[at], found, shape)
    expect_same_parts(before[at], found, shape, cursor, change.cursor)
  }

  expect fit(syntax, changed, change.cursor, indent, width, 4, holds_open)
    == Edit { ..change, end: after[0].list.end }
}

fn expect_fits_keep_rules_in(
  edit rng: Rng,
  notation: Notation,
  is_rich: Bool,
  holds_open: Bool = false,
) {
  for text in [random_text(edit rng, notation), random_chains(edit rng, notation, 2)] {
    may_refuse = not is_rich or has_fragile_token(notation, text)
    for cursor in [0, rng.below(text.size)] {
      expect_fit_keeps_rules(edit rng, notation, text, cursor, may_refuse, holds_open)
    }
  }
}

test "a fit keeps the rules in a notation with every kind of marker" (
  seed: u32,
  trailing: Trailing,
) {
  set_time_limit(120s)
  var rng = random.new(seed)
  for _ in 0..4 {
    notation = with_loose_breaks(edit rng, rich_notation(trailing))
    expect_fits_keep_rules_in(edit rng, notation, is_rich: true)
  }
}

test "a fit keeps the rules in random notations, and where context matters" (
  seed: u32,
  trailing: Trailing,
) {
  set_time_limit(120s)
  var rng = random.new(seed)
  for _ in 0..2 {
    for plain in [rich_notation(trailing), random_notation(edit rng, trailing)] {
      loose = with_loose_breaks(edit rng, plain)
      for notation in [loose, with_context(edit rng, loose)] {
        expect_fits_keep_rules_in(edit rng, notation, is_rich: false)
      }
    }
  }
}

test "a fit keeps the rules where a trailing separator holds its list open" (seed: u32) {
  set_time_limit(120s)
  var rng = random.new(seed)
  for _ in 0..2 {
    for at, plain in [rich_notation(:keep), random_notation(edit rng, :keep)] {
      mixed = with_mixed_trailing(edit rng, plain)
      notation = with_loose_breaks(edit rng, mixed)
      expect_fits_keep_rules_in(edit rng, notation, is_rich: at == 0, holds_open: true)
      in_context = with_context(edit rng, notation)
      expect_fits_keep_rules_in(edit rng, in_context, is_rich: false, holds_open: true)
    }
  }
}

type Answer = changed(Edit) | refused(Refusal)

// What toggle, split and join make of a cursor.
fn answers_without_fit(notation: Notation, text: Str, cursor: Int) -> List<Answer> {
  syntax = Syntax(notation)
  [
    Answer.changed(toggle(syntax, text, cursor)) catch refusal { Answer.refused(refusal) },
    Answer.changed(split(syntax, text, cursor)) catch refusal { Answer.refused(refusal) },
    Answer.changed(join(syntax, text, cursor)) catch refusal { Answer.refused(refusal) },
  ]
}

test "only a fit uses the declaration that a line break is space" (seed: u32, trailing: Trailing) {
  var rng = random.new(seed)
  notation = rich_notation(trailing)
  loose = with_loose_breaks(edit rng, notation)
  text = random_text(edit rng, notation)
  for cursor in 0..=text.size {
    expect answers_without_fit(loose, text, cursor) == answers_without_fit(notation, text, cursor)
  }
}
