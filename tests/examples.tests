// Calls as a user writes them, in the notation of the README's example.
import splitjoin {
  BlockComment, Indent, Interpolation, Notation, Quotes, Shape, Syntax, join, split, toggle,
}
import ./support/notations { python_formats, readme_notation }

// Changes the list at the ^, and marks the new cursor in the same way. With no shape, it toggles.
pub fn changed(
  marked: Str,
  shape: Shape?,
  notation: Notation = readme_notation,
  indent: Indent = "  ",
) -> Text {
  syntax = Syntax(notation)
  text = marked.replace("^", "")
  cursor = marked.bytes.find_or_end('^')
  change = match shape {
    none => toggle(syntax, text, cursor, indent)
    some(:split) => split(syntax, text, cursor, indent)
    some(:joined) => join(syntax, text, cursor)
  }

  var after = change.apply(text)
  after.insert(change.cursor, "^")
  after
}

test "the README's split list toggles back" {
  expect changed("point = (\n  ^x,\n  [y, z],\n)", none) == "point = (^x, [y, z])"
}

test "a caller can tell which refusal it got, and where" {
  expect changed("f(\n  ^a, # one\n  b,\n)", :joined) fails :comment_in_the_way(8)
}

test "a join leaves the lists inside its items in their shapes" {
  expect changed("f(\n  ^a,\n  [\n    b,\n  ],\n)", :joined) == "f(^a, [\n  b,\n])"
}

test "a toggle joins a half-wrapped list unless two items share a line" {
  expect changed("f(^a,\n  b)", none) == "f(^a, b)"
  expect changed("f(^a, b,\n  c)", none) == "f(\n  ^a,\n  b,\n  c,\n)"
}

test "a block comment's lines move with its item" {
  notation = Notation {
    ..readme_notation,
    block_comments: [BlockComment { open: "/*", close: "*/" }],
  }

  expect changed("f(^a /* one\n     two */, b)", :split, notation)
    == "f(\n  ^a /* one\n       two */,\n  b,\n)"
}

test "a marker that bars a comma may be in any item, but not in a part of a word" {
  expect changed("[^k for k, v in ps]", none, python_formats) == "[\n  ^k for k,\n  v in ps\n]"
  expect changed("[^format, waitfor]", none, python_formats) == "[\n  ^format,\n  waitfor,\n]"
}

test "the # in a format is no comment" {
  expect changed(`f(^"{n:#x}", b)`, none, python_formats) == "f(\n  ^\"\{n:#x}\",\n  b,\n)"
}

test "a line comment leaves a one-line string unclosed" {
  hole = Interpolation { open: "\{", close: "}", has_line_comments: true }
  notation = Notation {
    ..python_formats,
    strings: [Quotes { open: `"`, close: `"`, interpolation: hole }],
  }

  text = each(`f(^"{n:#x}", b)`, "f(^\"\{n # x\n}\", b)", "f(^\"\{n # x\r\n}\", b)")
  expect changed(text, none, notation) fails :unclosed(2)
}
