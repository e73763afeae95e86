import ./notation { BlockComment, Notation, Quotes }

const outlined_notation = Notation {
  brackets: [Brackets { open: "(", close: ")" }, Brackets { open: "[", close: "]" }],
  strings: [Quotes { open: "'", close: "'" }],
  line_comments: ["#"],
  block_comments: [BlockComment { open: "/*", close: "*/" }],
}

// Shows the list at the ^, with each piece's role and without white space.
fn outlined(marked: Str) -> Text {
  syntax = Syntax(outlined_notation)
  text = marked.replace("^", "")
  list = find_list(syntax, text, marked.bytes.find_or_end('^'))
  var shown = ""
  for piece in list.pieces {
    if piece.role is :item | :line_comment | :block_comment { shown.add(" {piece.role.name}:") }
    shown.add(piece.text.utf8_lossy())
  }

  shown
}

test "the innermost list is found, and holds its own brackets" {
  expect outlined(each("f^(a, [b])", "f(a,^ [b])", "f(a, [b]^)")) == "( item:a, item:[b])"
  expect outlined(each("f(a, ^[b])", "f(a, [^b])", "f(a, [b^])")) == "[ item:b]"
  expect outlined(each("^", "^f(a)", "f(a)^", "f(a)^ (b)", "'(^a)'", "# (^a)")) fails :no_list
}

test "separators in strings, comments and nested lists don't divide items" {
  expect outlined("(g(a, b) + 1, '^,)' /* , */ + c)") == "( item:g(a,b)+1, item:',)'/* , */+c)"
}

test "comments between items aren't part of them" {
  expect outlined("^(/*a*/ b #c\n, #d\n)")
    == "( block_comment:/*a*/ item:b line_comment:#c, line_comment:#d)"
}

test "mistakes outside the list are passed over" {
  expect outlined("it's\n) ( ] [ f(^a) ) '") == "( item:a)"
}

test "mistakes inside the list are refused" {
  expect outlined("f(^a, b") fails :unclosed(1)
  expect outlined("f(^a, [b") fails :unclosed(5)
  expect outlined("f(^a, 'b)\n)") fails :unclosed(5)
  expect outlined("f(^a /* )") fails :unclosed(4)
  expect outlined("f(^a # )") fails :unclosed(1)
  expect outlined(each("f(^a]", "f(a^]")) fails :mismatched(3)
  expect outlined("f([a), ^b)") fails :mismatched(4)
}

// Whether the list at the cursor of a text reads as the one that the original text begins with.
fn reads_like(original: Str, text: Str, cursor: Size) -> Bool {
  syntax = Syntax(outlined_notation)
  reads_as(syntax, text, cursor, 0, find_list(syntax, original, 0).pieces)
}

test "a list reads the same whatever its white space" {
  expect reads_like("(a, b)", "(\n  a,\n  b\n) c", each(0, 4, 11))
}

test "a list doesn't read the same if one thing about it differs" {
  // A token's text, the number of tokens, where the list starts, and whether there is one.
  expect not reads_like("(a, b)", each("(a, c)", "[a, b]", "(a, b c)", "(a)"), 0)
  expect not reads_like("(a, b)", each(" (a, b)", "((a, b))", "(a, b", "a, b"), 1)
}

test "a list doesn't read the same if a token's role differs" {
  syntax = Syntax(Notation { brackets: [Brackets { open: "(", close: ")", separators: [] }] })
  two_items = find_list(syntax, "(f (a))", 0).pieces
  expect reads_as(syntax, "(f\n(a))", 0, 0, two_items)
  expect not reads_as(syntax, "(f(a))", 0, 0, two_items)
}
