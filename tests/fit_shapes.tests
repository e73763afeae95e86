// Which lists a fit joins and which it splits, and how it measures their lines.
import splitjoin { BlockComment, Edit, Notation, Quotes, Syntax, fit }
import ./support/calls { fitted }
import ./support/notations { js_blocks, lisp_minimal, python_wrapped, wrapped_pair }

test "with no width a fit joins all the way down, and a meaningful comma stays" {
  expect fitted(
    python_wrapped,
    "f(\n  ^a +\n    b,\n  [\n    1,\n    2,\n  ],\n  (\n    c,\n  ),\n)",
  ) == "f(^a + b, [1, 2], (c,))"
}

test "a line comment splits the lists around it and no others, and a blank line stays" {
  expect fitted(python_wrapped, "f(^a,\n\n  [1, # one\n  2], (\n  b,\n  c,\n))")
    == "f(\n  ^a,\n\n  [\n    1, # one\n    2,\n  ],\n  (b, c),\n)"
}

test "a break that may end a statement stays, and so does one in a string" {
  expect fitted(js_blocks, "f(^a, \{\n  x()\n  y()\n}, \{\n  k: 1\n})")
    == "f(\n  ^a,\n  \{\n    x()\n    y()\n  },\n  \{ k: 1 }\n)"
  expect fitted(js_blocks, "f(^a, g(`p\n q`))") == "f(\n  ^a,\n  g(\n    `p\n q`\n  )\n)"
}

test "the innermost list around a break decides whether it's only space" {
  mixed = Notation { ..js_blocks, brackets: [wrapped_pair("(", ")"), js_blocks.brackets[1]] }
  expect fitted(mixed, "\{^g(a +\n b)}") == "\{ ^g(a + b) }"
  expect fitted(mixed, "f^(\{a\n b})") == "f^(\n  \{\n    a\n     b\n  }\n)"
}

test "a fit leaves the lists around the chosen one, and beside it, as they are" {
  expect fitted(python_wrapped, "f(\n  [\n    ^a,\n  ], [\n  b\n])") == "f(\n  [^a], [\n  b\n])"
}

test "the edit gives the chosen list's shape, even if no text changes" {
  expect fit(Syntax(python_wrapped), "f(a)", 1)
    == Edit { start: 1, end: 4, replacement: "(a)", shape: :joined, cursor: 1 }
  expect fit(Syntax(python_wrapped), "f( # x\n)", 1).shape is :split
}

test "a fit refuses as a split does" {
  expect fit(Syntax(python_wrapped), "(é)", each(-1, 2, 5)) fails :bad_cursor
  expect fitted(python_wrapped, "^f(a)") fails :no_list
  expect fitted(python_wrapped, "f(^a, [b") fails :unclosed(5)
  expect fitted(python_wrapped, "f(^a, [b, c)", 80) fails :mismatched(10)
}

test "the whole line counts, but for its comment" {
  text = "x = f(^a, b) + 1  # a long note"
  expect fitted(python_wrapped, text, 15) == text
  expect fitted(python_wrapped, text, 14) == "x = f(\n  ^a,\n  b,\n) + 1  # a long note"
}

test "a nested list is split only if its line needs it, and the added comma counts" {
  expect fitted(python_wrapped, "f(^a, [10, 20, 30])", 15) == "f(\n  ^a,\n  [10, 20, 30],\n)"
  expect fitted(python_wrapped, "f(^a, [10, 20, 30])", 14)
    == "f(\n  ^a,\n  [\n    10,\n    20,\n    30,\n  ],\n)"
}

test "the widest list goes first, then the first of a tie, and never one with no item" {
  expect fitted(python_wrapped, "f(^x[0].g(aa, bb).h())", 14)
    == "f(\n  ^x[0].g(\n    aa,\n    bb,\n  ).h()\n)"
  expect fitted(python_wrapped, "[^g(a, b) + h(c, d)]", 14)
    == "[\n  ^g(\n    a,\n    b,\n  ) + h(c, d),\n]"
  expect fitted(python_wrapped, "f(^g(), [a])", each(0, -1, Int.min_value()))
    == "f(\n  ^g(),\n  [\n    a,\n  ],\n)"
}

test "a chosen list with no item is joined at any width" {
  expect fitted(python_wrapped, "f^(\n)", 0) == "f^()"
  expect fitted(python_wrapped, "^[\n,\n]", 0) == "^[,]"
}

test "a split item keeps its break and lines up, and a barred list gains no comma" {
  text = "x = [^k\n     for k in ks]"
  expect fitted(python_wrapped, text, 19) == "x = [^k for k in ks]"
  expect fitted(python_wrapped, text, 12) == "x = [\n  ^k\n  for k in ks\n]"
}

test "a tab is four columns, and any other character is one" {
  text = each("\tf(^\"é\", b)", "\tf(^\"界\", b)")
  expect fitted(python_wrapped, text, 13, indent: "\t") == text
  expect fit(Syntax(python_wrapped), "\tf(a)", 2, width: 8).shape is :joined
  expect fit(Syntax(python_wrapped), "\tf(a)", 2, width: 7).shape is :split
  expect fitted(python_wrapped, "\tf(^\"é\", b)", 12, indent: "\t")
    == "\tf(\n\t\t^\"é\",\n\t\tb,\n\t)"
}

test "a tab can be given any other width" {
  expect fitted(python_wrapped, "\tf(^a)", 12, tab_width: 8) == "\tf(^a)"
  expect fitted(python_wrapped, "\tf(^a)", 11, tab_width: 8) == "\tf(\n\t  ^a\n\t)"
  expect fitted(python_wrapped, "\tf(^a)", 4, tab_width: 0) == "\tf(^a)"
  tabs = "\t".repeat(1000)
  expect fitted(python_wrapped, "f(^a){tabs}b", Int.max_value(), tab_width: 1 << 56)
    == "f(\n  ^a\n){tabs}b"
}

test "white space at the end of a line doesn't count, even in a string" {
  text = each("f(^a) \t\r\nx", "f(^a)  ")
  expect fitted(python_wrapped, text, 4) == text
  expect fitted(js_blocks, "f(^a)`  \n long line`", 5) == "f(^a)`  \n long line`"
}

test "a comment marker in a string after the list counts, and so does a block comment" {
  expect fitted(python_wrapped, `f(^a) + "#"`, 9) == "f(\n  ^a\n) + \"#\""
  commented = Notation { ..js_blocks, block_comments: [BlockComment { open: "/*", close: "*/" }] }
  expect fitted(commented, "f(^a) /* // */", 12) == "f(\n  ^a\n) /* // */"
}

test "a line that begins in a string is measured from its own start" {
  expect fitted(js_blocks, "    x = `long line\n` + f(^a)", 8) == "    x = `long line\n` + f(^a)"
  expect fitted(js_blocks, "    x = `\n` + f(^a)", 7) == "    x = `\n` + f(\n      ^a\n    )"
}

test "a list shares its line with the brackets of a split one" {
  text = "f(^g(a) + h(b // x\n) + k(c))"
  expect fitted(js_blocks, text, 11) == "f(\n  ^g(a) + h(\n    b // x\n  ) + k(c)\n)"
  expect fitted(js_blocks, text, 10) == "f(\n  ^g(\n    a\n  ) + h(\n    b // x\n  ) + k(c)\n)"
  expect fitted(js_blocks, text, 9)
    == "f(\n  ^g(\n    a\n  ) + h(\n    b // x\n  ) + k(\n    c\n  )\n)"
}

test "a fit is refused if its new shape would change what's a comment after the list" {
  slash = Quotes { open: "/", close: "/", only_after: ["a)"] }
  notation = Notation { ..python_wrapped, strings: [slash] }
  expect fitted(notation, "f(^a) /#/", 7) fails :would_change_tokens
}

test "tokens that touch are one item in a nested list too" {
  expect fitted(lisp_minimal, "(^let ((a 1) '(b 2)) x)", 12)
    == "(\n  ^let\n  (\n    (a 1)\n    '(b 2)\n  )\n  x\n)"
}
