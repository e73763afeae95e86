// Calls as a user writes them, in the notation of the README's example.
import splitjoin { Interpolation, Notation, Quotes }
import ./support/calls { changed }
import ./support/notations { python_formats, readme_notation }

test "the README's split list toggles back" {
  expect changed(readme_notation, "point = (\n  ^x,\n  [y, z],\n)", none) == "point = (^x, [y, z])"
}

test "a join leaves the lists inside its items in their shapes" {
  expect changed(readme_notation, "f(\n  ^a,\n  [\n    b,\n  ],\n)", :joined) == "f(^a, [\n  b,\n])"
}

test "a toggle joins a half-wrapped list unless two items share a line" {
  expect changed(readme_notation, "f(^a,\n  b)", none) == "f(^a, b)"
  expect changed(readme_notation, "f(^a, b,\n  c)", none) == "f(\n  ^a,\n  b,\n  c,\n)"
}

test "the # in a format is no comment" {
  expect changed(python_formats, `f(^"{n:#x}", b)`, none) == "f(\n  ^\"\{n:#x}\",\n  b,\n)"
}

test "a line comment leaves a one-line string unclosed" {
  hole = Interpolation { open: "\{", close: "}", has_line_comments: true }
  notation = Notation {
    ..python_formats,
    strings: [Quotes { open: `"`, close: `"`, interpolation: hole }],
  }

  text = each(`f(^"{n:#x}", b)`, "f(^\"\{n # x\n}\", b)", "f(^\"\{n # x\r\n}\", b)")
  expect changed(notation, text, none) fails :unclosed(2)
}
