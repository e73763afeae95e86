// Block comments that a join could part from their items, and markers of theirs that it could make.
import random
import splitjoin { Shape }
import ./support/calls { changed, fitted }
import ./support/notations { c_templates, ml_comments }

test "a block comment that ends its item's line stops a join" {
  shape = each(none, some(Shape.joined))
  fields = "\{\n  ^width, /* in mm */\n  weight\n}"
  expect changed(c_templates, fields, shape) fails :comment_in_the_way(11)
  expect changed(
    c_templates,
    "(^`a\n`, /* x\n y */\r\n /* z */ b)",
    shape,
  ) fails :comment_in_the_way(7)
  expect changed(c_templates, "(^a\n, /* x */ /* y */\nb)", shape) fails :comment_in_the_way(5)
}

test "a fit splits the list that has such a comment, and those around it" {
  expect fitted(c_templates, "f(^x, \{a, /* mm */\n  b}, (c,\n  d))")
    == "f(\n  ^x,\n  \{\n    a, /* mm */\n    b\n  },\n  (c, d)\n)"
}

test "a comment before its item's comma, on its own line or after the last item stops nothing" {
  text = "\{\n  ^a /* x */,\n  /* y */\n  b /* z */\n}"
  expect changed(c_templates, text, none) == "\{^a /* x */, /* y */ b /* z */}"
  expect fitted(c_templates, text) == "\{^a /* x */, /* y */ b /* z */}"
}

test "nor does one after the opening bracket, before a separator or in a nested list" {
  expect changed(c_templates, "( /* x */\n^a /* y */\n, /* z */\n, b)", :joined)
    == "(/* x */ ^a /* y */, /* z */, b)"
  expect changed(c_templates, "(\n^f(a, /* x */\nb)\n)", :joined) == "(^f(a, /* x */\nb))"
}

test "a line break inside a comment isn't one that follows it" {
  expect changed(c_templates, "(^a, /* x */ /* y\n*/ b\n)", :joined) == "(^a, /* x */ /* y\n*/ b)"
}

test "a comment stays on its item's line through a join and a split, or two fits" (seed: u32) {
  var rng = random.new(seed), text = "^\{"
  count = 1 + rng.below(4)
  for at in 0..count {
    (item, comma, comment) = ("v{at}", if at < count - 1 { "," } else { "" }, "/*{at}*/")
    text.add(match rng.below(5) {
      0 => "\n  {comment} {item}{comma}"
      1 => "\n  {comment}\n  {item}{comma}"
      2 => "\n  {item} {comment}{comma}"
      3 => "\n  {item}{comma} {comment}"
      else => "\n  {item}{comma}"
    })
  }

  text.add("\n}")
  joined = changed(c_templates, text, :joined) catch :comment_in_the_way(_) { text }
  nested = fitted(c_templates, "^({text[1..]})")
  for after in [changed(c_templates, joined, :split), fitted(c_templates, nested, 0)] {
    lines = after.lines()
    for number, line in lines {
      // A comment on a line of its own describes the next.
      code = if line.has('v') { line } else { lines.get(number + 1) else "" }
      expect every at in 0..count { not line.contains("/*{at}*/") or code.contains("v{at}") }
    }
  }
}

test "two tokens keep a space if they would make a comment's closing marker" {
  expect fitted(ml_comments, "f (^fold ( * ) 1 xs, y)") == "f (^fold ( * ) 1 xs, y)"
  expect changed(ml_comments, "foldl (\n  ^op *\n) 1 xs", none) == "foldl (^op * ) 1 xs"
}

test "two brackets may still touch, and so may two tokens that did" {
  expect changed(ml_comments, "x[\n  ^y[1]\n]", none) == "x[^y[1]]"
  expect changed(ml_comments, "(\n  ^op *)", :joined) == "(^op *)"
}

test "a fit ranks a list by the spaces that a second fit would give it" {
  expect fitted(ml_comments, "(^g(aaa) + h(b *).i)", 14) == "(\n  ^g(aaa) + h(\n    b *\n  ).i\n)"
  expect fitted(ml_comments, "(^g(aaaa) + x[y[1]].i)", 15)
    == "(\n  ^g(\n    aaaa\n  ) + x[y[1]].i\n)"
}
