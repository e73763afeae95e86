import ./notation { BlockComment, Notation, Quotes }

const sample = Notation {
  brackets: [Brackets { open: "(", close: ")" }, Brackets { open: "[", close: "]" }],
  strings: [Quotes { open: "'", close: "'" }],
  line_comments: ["#"],
  block_comments: [BlockComment { open: "/*", close: "*/" }],
}

// Shows the list at the ^, with each piece's role and without white space.
fn outlined(marked: Str) -> Text {
  syntax = Syntax(sample)
  text = marked.replace("^", "")
  list = find_list(syntax, text, marked.bytes.find_or_end('^'))
  var shown = ""
  for piece in list.pieces {
    if piece.role is :item | :line_comment | :block_comment { shown.add(" {piece.role.name}:") }
    shown.add(piece.text.utf8_lossy())
  }

  shown
}

test "the innermost list is found, and holds its own brackets" {
  expect outlined(each("f^(a, [b])", "f(a,^ [b])", "f(a, [b]^)")) == "( item:a, item:[b])"
  expect outlined(each("f(a, ^[b])", "f(a, [^b])", "f(a, [b^])")) == "[ item:b]"
  expect outlined(each("^", "^f(a)", "f(a)^", "f(a)^ (b)", "'(^a)'", "# (^a)")) fails :no_list
}

test "separators in strings, comments and nested lists don't divide items" {
  expect outlined("(g(a, b) + 1, '^,)' /* , */ + c)") == "( item:g(a,b)+1, item:',)'/* , */+c)"
}

test "comments between items aren't part of them" {
  expect outlined("^(/*a*/ b #c\n, #d\n)")
    == "( block_comment:/*a*/ item:b line_comment:#c, line_comment:#d)"
}

test "mistakes outside the list are passed over" {
  expect outlined("it's\n) ( ] [ f(^a) ) '") == "( item:a)"
}

test "mistakes inside the list are refused" {
  expect outlined("f(^a, b") fails :unclosed(1)
  expect outlined("f(^a, [b") fails :unclosed(5)
  expect outlined("f(^a, 'b)\n)") fails :unclosed(5)
  expect outlined("f(^a /* )") fails :unclosed(4)
  expect outlined("f(^a # )") fails :unclosed(1)
  expect outlined(each("f(^a]", "f(a^]")) fails :mismatched(3)
  expect outlined("f([a), ^b)") fails :mismatched(4)
}
