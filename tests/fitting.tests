// Fits as a user writes them, in a notation like Python's and one like JavaScript's.
import splitjoin { BlockComment, Brackets, Edit, Notation, Quotes, Syntax, fit }

fn wrapping(open: Str, close: Str) -> Brackets {
  Brackets {
    open,
    close,
    trailing: :when_split,
    is_lone_trailing_meaningful: open == "(",
    trailing_barred_by: ["for"],
    is_break_only_space: true,
  }
}

const python = Notation {
  brackets: [wrapping("(", ")"), wrapping("[", "]"), wrapping("\{", "}")],
  strings: [Quotes { open: `"`, close: `"` }],
  line_comments: ["#"],
}

const script = Notation {
  brackets: [
    Brackets { open: "(", close: ")" },
    Brackets { open: "\{", close: "}", is_padded: true },
  ],
  strings: [Quotes { open: "`", close: "`", reach: :many_lines }],
  line_comments: ["//"],
}

// Fits the list at the ^, and marks the new cursor in the same way. A second fit has to do nothing.
fn fitted(notation: Notation, marked: Str) -> Text {
  syntax = Syntax(notation)
  text = marked.replace("^", "")
  change = fit(syntax, text, marked.bytes.find_or_end('^'), "  ")
  var after = change.apply(text)
  expect fit(syntax, after, change.cursor, "  ")
    == Edit { ..change, end: change.start + change.replacement.size }
  after.insert(change.cursor, "^")
  after
}

test "with no width a fit joins all the way down, and a meaningful comma stays" {
  expect fitted(python, "f(\n  ^a +\n    b,\n  [\n    1,\n    2,\n  ],\n  (\n    c,\n  ),\n)")
    == "f(^a + b, [1, 2], (c,))"
}

test "a line comment splits the lists around it and no others, and a blank line stays" {
  expect fitted(python, "f(^a,\n\n  [1, # one\n  2], (\n  b,\n  c,\n))")
    == "f(\n  ^a,\n\n  [\n    1, # one\n    2,\n  ],\n  (b, c),\n)"
}

test "a break that may end a statement stays, and so does one in a string" {
  expect fitted(script, "f(^a, \{\n  x()\n  y()\n}, \{\n  k: 1\n})")
    == "f(\n  ^a,\n  \{\n    x()\n    y()\n  },\n  \{ k: 1 }\n)"
  expect fitted(script, "f(^a, g(`p\n q`))") == "f(\n  ^a,\n  g(\n    `p\n q`\n  )\n)"
}

test "the innermost list around a break decides whether it's only space" {
  mixed = Notation { ..script, brackets: [wrapping("(", ")"), script.brackets[1]] }
  expect fitted(mixed, "\{^g(a +\n b)}") == "\{ ^g(a + b) }"
  expect fitted(mixed, "f^(\{a\n b})") == "f^(\n  \{\n    a\n     b\n  }\n)"
}

test "a fit leaves the lists around the chosen one, and beside it, as they are" {
  expect fitted(python, "f(\n  [\n    ^a,\n  ], [\n  b\n])") == "f(\n  [^a], [\n  b\n])"
}

test "a nested list lines up with the line that it now opens on" {
  expect fitted(script, "f(^g(a,\n      b) + \{\n        x\n        y\n      })")
    == "f(\n  ^g(a, b) + \{\n    x\n    y\n  }\n)"
}

test "a label moves with its nested list, and an #ifdef doesn't" {
  expect fitted(script, "f(\n ^g(\{\n   x\n label:\n#if\n   y\n }))")
    == "f(\n  ^g(\n    \{\n      x\n    label:\n#if\n      y\n    }\n  )\n)"
}

test "a nested list's lines have a say in how far its item's move, as in a split" {
  expect fitted(script, "f(^a,\n      g(\n  x)\n      .h())") == "f(\n  ^a,\n  g(x)\n      .h()\n)"
}

test "a cursor in a break that becomes a space stays in its list" {
  expect fitted(python, "f(a + \n ^ [b])") == "f(a +^ [b])"
  expect fitted(python, "f(\n ^ [a])") == "f^([a])"
}

test "the edit gives the chosen list's shape, even if no text changes" {
  expect fit(Syntax(python), "f(a)", 1)
    == Edit { start: 1, end: 4, replacement: "(a)", shape: :joined, cursor: 1 }
  expect fit(Syntax(python), "f( # x\n)", 1).shape is :split
}

test "a fit refuses as a split does" {
  expect fit(Syntax(python), "(é)", each(-1, 2, 5)) fails :bad_cursor
  expect fitted(python, "^f(a)") fails :no_list
  expect fitted(python, "f(^a, [b") fails :unclosed(5)
  expect fitted(python, "f(^a, [b, c)") fails :mismatched(10)
}

test "a fit is refused if a nested list would be read differently" {
  lua = Notation { ..python, strings: [Quotes { open: "[=[", close: "]=]" }] }
  expect fitted(lua, "f(^a, [\n=[b]])") fails :would_change_tokens
}
