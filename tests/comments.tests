// Where comments go, and which ones stop a join.
import random
import splitjoin { BlockComment, Brackets, Notation, Shape }
import ./support/calls { changed, fitted, switches }
import ./support/notations { c_full, c_generics, c_templates, readme_notation }

test "a block comment stays beside its item" {
  switches(
    c_generics,
    "f^(/* x */ a /* y */, /* z */ b)",
    "f^(\n  /* x */ a /* y */,\n  /* z */ b\n)",
  )
  expect changed(c_generics, "f^(a, /* x */ /* y */\nb)", :split)
    == "f^(\n  a, /* x */ /* y */\n  b\n)"
}

test "a split keeps the space before a comment or an item that stays on its line" {
  expect changed(c_generics, "f^(a  /* x */, b)", :split) == "f^(\n  a  /* x */,\n  b\n)"
  expect changed(c_generics, "f^(a // x\n,  b)", :split) == "f^(\n  a // x\n  ,  b\n)"
}

test "a split leaves a line comment at the end of its line" {
  expect changed(c_generics, "f^( // x\na, b, // y\n// z\nc // w\n)", :split)
    == "f^( // x\n  a,\n  b, // y\n  // z\n  c // w\n)"
  expect changed(c_generics, "^[ a // x\n, b\n]", :split) == "^[\n  a // x\n  , b\n]"
}

test "an empty item after a line comment gets its own line" {
  expect changed(c_generics, "f^(a, // x\n, b)", :split) == "f^(\n  a, // x\n  ,\n  b\n)"
}

test "an empty item's comment shares a line with its comma" {
  expect changed(c_generics, "f^(/* x */\n,)", :split) == "f^(\n  /* x */,\n)"
}

test "two items don't share a line if a comment between them has a line break" {
  expect changed(c_generics, "f^(\n  a, /* x\n  */ b\n)", none) == "f^(a, /* x\n*/ b)"
}

test "a join is refused if a line comment would swallow code" {
  expect changed(
    c_generics,
    "f^(\na, // x\nb\n)",
    each(none, some(Shape.joined)),
  ) fails :comment_in_the_way(6)
  expect changed(c_generics, "f^(\na // x\n)", :joined) fails :comment_in_the_way(5)
  expect changed(c_generics, "f^(a // x\n, b)", :joined) fails :comment_in_the_way(4)
  expect changed(c_generics, "f^(// x\n)", :joined) fails :comment_in_the_way(2)
}

test "a line comment inside an item keeps its line break, so it doesn't stop a join" {
  expect changed(c_generics, "f^(\na + // x\nb,\n[c // y\n]\n)", :joined)
    == "f^(a + // x\nb, [c // y\n])"
}

test "a refused join says where the line comment begins" {
  expect changed(readme_notation, "f(\n  ^a, # one\n  b,\n)", :joined) fails :comment_in_the_way(8)
}

test "a block comment that ends its item's line stops a join" {
  shape = each(none, some(Shape.joined))
  fields = "\{\n  ^width, /* in mm */\n  weight\n}"
  expect changed(c_templates, fields, shape) fails :comment_in_the_way(11)
  expect changed(
    c_templates,
    "(^`a\n`, /* x\n y */\r\n /* z */ b)",
    shape,
  ) fails :comment_in_the_way(7)
  expect changed(c_templates, "(^a\n, /* x */ /* y */\nb)", shape) fails :comment_in_the_way(5)
}

test "a fit splits the lists around a block comment that ends its item's line" {
  expect fitted(c_templates, "f(^x, \{a, /* mm */\n  b}, (c,\n  d))")
    == "f(\n  ^x,\n  \{\n    a, /* mm */\n    b\n  },\n  (c, d)\n)"
}

test "a block comment before a comma, on its own line or after the last item stops no join" {
  text = "\{\n  ^a /* x */,\n  /* y */\n  b /* z */\n}"
  expect changed(c_templates, text, none) == "\{^a /* x */, /* y */ b /* z */}"
  expect fitted(c_templates, text) == "\{^a /* x */, /* y */ b /* z */}"
}

test "a block comment after an opening bracket, in an empty item or a nested list stops no join" {
  expect changed(c_templates, "( /* x */\n^a /* y */\n, /* z */\n, b)", :joined)
    == "(/* x */ ^a /* y */, /* z */, b)"
  expect changed(c_templates, "(\n^f(a, /* x */\nb)\n)", :joined) == "(^f(a, /* x */\nb))"
}

test "a block comment stops no join if the only line break after it is in another comment" {
  expect changed(c_templates, "(^a, /* x */ /* y\n*/ b\n)", :joined) == "(^a, /* x */ /* y\n*/ b)"
}

test "a comment stays on its item's line through a join and a split, or two fits" (seed: u32) {
  var rng = random.new(seed), text = "^\{"
  count = 1 + rng.below(4)
  for at in 0..count {
    (item, comma, comment) = ("v{at}", if at < count - 1 { "," } else { "" }, "/*{at}*/")
    text.add(match rng.below(5) {
      0 => "\n  {comment} {item}{comma}"
      1 => "\n  {comment}\n  {item}{comma}"
      2 => "\n  {item} {comment}{comma}"
      3 => "\n  {item}{comma} {comment}"
      else => "\n  {item}{comma}"
    })
  }

  text.add("\n}")
  joined = changed(c_templates, text, :joined) catch :comment_in_the_way(_) { text }
  nested = fitted(c_templates, "^({text[1..]})")
  for after in [changed(c_templates, joined, :split), fitted(c_templates, nested, 0)] {
    lines = after.lines()
    for number, line in lines {
      // A comment on a line of its own describes the next.
      code = if line.has('v') { line } else { lines.get(number + 1) else "" }
      expect every at in 0..count { not line.contains("/*{at}*/") or code.contains("v{at}") }
    }
  }
}

test "the longer of two markers wins inside a block comment" {
  (open, close) = each(("#[", "#"), ("#", "#]"))
  notation = Notation {
    brackets: [Brackets { open: "(", close: ")" }],
    block_comments: [BlockComment { open, close, nests: true }],
  }

  item = "a {open} {open} x {close} y,z {close}"
  switches(notation, "^({item}, b)", "^(\n  {item},\n  b\n)")
}

test "a join is refused at the first comment in its way, of either kind" {
  fields = each("\{\n  ^a, /* x */\n  b, // y\n  c\n}", "\{\n  ^a, // y\n  b, /* x */\n  c\n}")
  expect changed(c_full, fields, :joined) fails :comment_in_the_way(7)
  expect changed(c_full, "(^a, /* x */ // y\nb)", :joined) fails :comment_in_the_way(4)
}

test "a fit joins a nested list over a comment in an item, but not over one after its comma" {
  expect fitted(c_full, "f(^x, (a + /* p */\n  b, c))") == "f(^x, (a + /* p */ b, c))"
  expect fitted(c_full, "f(^x, (a, /* p */\n  b, c))")
    == "f(\n  ^x,\n  (\n    a, /* p */\n    b,\n    c\n  )\n)"
}
