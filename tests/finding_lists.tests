// Compares the list that the package finds, or its reason for finding none, with a plain reader's.
import random
import splitjoin { Notation, Syntax, split }
import ./support/plain_reader { read_text }
import ./support/random_text {
  random_markers, random_notation, random_text, rich_notation, with_context,
}

fn expect_same_lists(notation: Notation, text: Str) {
  syntax = Syntax(notation)
  reading = read_text(notation, text)
  for cursor in 0..=text.size {
    if not text.is_boundary(cursor) { continue }
    list = reading.list_at(cursor) catch expected {
      expect split(syntax, text, cursor) fails refusal and refusal == expected
      continue
    }

    // This refusal is about the new shape, which this test doesn't look at.
    change = split(syntax, text, cursor) catch :would_change_tokens { continue }
    expect (change.start, change.end) == (list.start, list.end)
  }
}

test "lists are found as a plain reader finds them" (seed: u32) {
  set_time_limit(120s)
  var rng = random.new(seed)
  for _ in 0..10 {
    for notation in [rich_notation(:keep), random_notation(edit rng, :keep)] {
      expect_same_lists(notation, random_text(edit rng, notation))
      expect_same_lists(notation, random_markers(edit rng, notation, 16))
    }
  }
}

test "lists are found as a plain reader finds them where context matters" (seed: u32) {
  set_time_limit(120s)
  var rng = random.new(seed)
  for _ in 0..10 {
    for plain in [rich_notation(:keep), random_notation(edit rng, :keep)] {
      notation = with_context(edit rng, plain)
      expect_same_lists(notation, random_text(edit rng, notation))
      expect_same_lists(notation, random_markers(edit rng, notation, 16))
    }
  }
}
