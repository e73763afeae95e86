// Changes the first list in a text. With no shape, it toggles.
import ./tests/support/notations { c_generics, c_trailing, overlapping_markers }

fn changed(text: Str, shape: Shape?, declared: Notation = c_generics) -> Text {
  syntax = Syntax(declared)
  cursor = text.bytes.find_in(ascii_set("([<")) else 0
  change = match shape {
    none => toggle(syntax, text, cursor, indent: "  ")
    some(:split) => split(syntax, text, cursor, indent: "  ")
    some(:joined) => join(syntax, text, cursor)
  }

  change.apply(text)
}

fn switches(one_line: Str, lines: Str, declared: Notation = c_generics) {
  expect changed(one_line, none, declared) == lines
  expect changed(lines, none, declared) == one_line
  expect changed(one_line, :joined, declared) == one_line
  expect changed(lines, :split, declared) == lines
}

test "a list switches between its two shapes" {
  switches("x = f(a, b + c) + 1", "x = f(\n  a,\n  b + c\n) + 1")
  switches("f(g(a, b), 'é, )')", "f(\n  g(a, b),\n  'é, )'\n)")
  switches("< a, b >", "<\n  a,\n  b\n>")
  switches("[a | b, c]", "[\n  a |\n  b,\n  c\n]")
  switches("f(a,)", "f(\n  a,\n)")
  switches("<>", "<\n>")
}

test "empty items are kept" { switches("[, a, , b]", "[\n  ,\n  a,\n  ,\n  b\n]") }

test "the edit covers just the list" {
  expect toggle(Syntax(c_generics), "é(a) b", 3, indent: "\t")
    == Edit { start: 2, end: 5, replacement: "(\n\ta\n)", shape: :split, cursor: 5 }
}

test "an indent is made of spaces and tabs" {
  expect Indent.of(each("", "  ", "\t ")) is not none
  expect Indent.of(each("x", " #", "\n", "\r", "\u{a0}")) is none
}

test "the margin and the line ending come from the list's line" {
  switches("x\n\t f(a)\n", "x\n\t f(\n\t   a\n\t )\n")
  switches("f(a)\r\n", "f(\r\n  a\r\n)\r\n")
  switches("x\r\nf(a)", "x\r\nf(\r\n  a\r\n)")
}

test "a line that begins in a string or a comment doesn't give the margin" {
  switches(" `\n   ` + f(a)", " `\n   ` + f(\n   a\n )")
  switches("/*\n */ f(a)", "/*\n */ f(\n  a\n)")
  switches("x \\\n f(a)", "x \\\n f(\n   a\n )", Notation { ..c_generics, escapes: [`\`] })
}

test "a half-wrapped list is split if two items share a line, and otherwise joined" {
  expect changed("f(a, b,\n  c)", none) == "f(\n  a,\n  b,\n  c\n)"
  expect changed("f(a,\n  b)", none) == "f(a, b)"
  expect changed("[ a\n, b\n]", none) == "[a, b]"
}

test "two items don't share a line if a comment between them has a line break" {
  expect changed("f(\n  a, /* x\n  */ b\n)", none) == "f(a, /* x\n*/ b)"
}

test "a split keeps blank lines between items, and a join drops them" {
  expect changed("f(a, b, \n\n c)", :split) == "f(\n  a,\n  b,\n\n  c\n)"
  expect changed("f(\n  a,\n\n  b\n)", :joined) == "f(a, b)"
}

test "a split keeps the blank lines before a separator that moves up" {
  expect changed("[ a\n\n, b\n]", :split) == "[\n  a,\n\n  b\n]"
}

test "a block comment stays beside its item" {
  switches("f(/* x */ a /* y */, /* z */ b)", "f(\n  /* x */ a /* y */,\n  /* z */ b\n)")
  expect changed("f(a, /* x */ /* y */\nb)", :split) == "f(\n  a, /* x */ /* y */\n  b\n)"
}

test "a split keeps the space between tokens that stay on one line" {
  expect changed("f(a  /* x */, b)", :split) == "f(\n  a  /* x */,\n  b\n)"
  expect changed("f(a // x\n,  b)", :split) == "f(\n  a // x\n  ,  b\n)"
}

test "an empty item after a line comment gets its own line" {
  expect changed("f(a, // x\n, b)", :split) == "f(\n  a, // x\n  ,\n  b\n)"
}

test "an empty item's comment gets its line" {
  expect changed("f(/* x */\n,)", :split) == "f(\n  /* x */,\n)"
}

test "a split leaves a line comment at the end of its line" {
  expect changed("f( // x\na, b, // y\n// z\nc // w\n)", :split)
    == "f( // x\n  a,\n  b, // y\n  // z\n  c // w\n)"
  expect changed("[ a // x\n, b\n]", :split) == "[\n  a // x\n  , b\n]"
}

test "a join is refused if a line comment would swallow code" {
  expect changed("f(\na, // x\nb\n)", each(none, some(Shape.joined))) fails :comment_in_the_way(6)
  expect changed("f(\na // x\n)", :joined) fails :comment_in_the_way(5)
  expect changed("f(a // x\n, b)", :joined) fails :comment_in_the_way(4)
  expect changed("f(// x\n)", :joined) fails :comment_in_the_way(2)
}

test "a line comment inside an item keeps its line break, so it doesn't stop a join" {
  expect changed("f(\na + // x\nb,\n[c // y\n]\n)", :joined) == "f(a + // x\nb, [c // y\n])"
}

test "a cursor has to be at a character of the text" {
  expect toggle(Syntax(c_generics), "(é)", each(-1, 2, 5, Int.max_value())) fails :bad_cursor
  expect toggle(Syntax(c_generics), "(é)", 4) fails :no_list
}

test "an item that spans lines moves as a whole" {
  switches(
    " f(a, [\n   b\n ], [\n   c\n ])",
    " f(\n   a,\n   [\n     b\n   ],\n   [\n     c\n   ]\n )",
  )
  switches("f(a +\r\n  b, c)", "f(\r\n  a +\r\n    b,\r\n  c\r\n)")
  expect changed("f(a,\n\t\t[\n\t\t\tb\n\t\t])", :joined) == "f(a, [\n\tb\n])"
}

test "an item that begins on another's last line moves as far as that line does" {
  switches("f(a +\n    b, [\n      c\n    ])", "f(\n  a +\n      b,\n  [\n    c\n  ]\n)")
  switches(
    "f(a + \\\n    b, [\n      c\n    ])",
    "f(\n  a + \\\n    b,\n  [\n    c\n  ]\n)",
    Notation { ..c_generics, escapes: [`\`] },
  )
}

test "a comment moves with the line of a comma that's removed" {
  expect changed("[a\n    , /* x\n       y */]", :joined, c_trailing(:when_split))
    == "[a /* x\n   y */]"
}

test "an item that hangs to the left of its first line keeps its nesting" {
  hanging = "f(a,\n    b, [\n  g(\n    c\n  )\n])"
  expect changed(hanging, :split) == "f(\n  a,\n  b,\n  [\n    g(\n      c\n    )\n  ]\n)"
  expect changed(hanging, :joined) == "f(a, b, [\n  g(\n    c\n  )\n])"
}

test "an item that's already in its place doesn't move" {
  lines = each("f(\n  a +\n b\n)", "f(\n  [\nb],/* x\n y */\n)")
  expect changed(lines, :split) == lines
}

test "blank lines, and lines to the left of their item, don't move" {
  switches(" f([\n\n#if\n   a\n ])", " f(\n   [\n\n#if\n     a\n   ]\n )")
}

test "the lines of a string never move" {
  switches("f(`a\n  b\n`, [\n])", "f(\n  `a\n  b\n`,\n  [\n  ]\n)")
  switches("f('a\\\n  b')", "f(\n  'a\\\n  b'\n)")
}

test "the lines of a block comment move together" {
  switches("f(/* x \n\n * y\n */ a, b)", "f(\n  /* x \n\n   * y\n   */ a,\n  b\n)")
}

test "a trailing comma can come and go with the line breaks" {
  declared = c_trailing(:when_split)
  switches("(a, b)", "(\n  a,\n  b,\n)", declared)
  switches("[a]", "[\n  a,\n]", declared)
  switches("[[a,]]", "[\n  [a,],\n]", declared)
  switches("[]", "[\n]", declared)
  expect changed("(a, b,)", :split, declared) == "(\n  a,\n  b,\n)"
}

test "a trailing comma can be removed from both shapes" {
  declared = c_trailing(:never_written)
  expect changed("(a, b ,)", :split, declared) == "(\n  a,\n  b\n)"
  expect changed("(\na,\nb,\n)", :joined, declared) == "(a, b)"
  expect changed("[a // x\n, /* y */]", :split, declared) == "[\n  a // x\n  /* y */\n]"
}

test "a one-item list's meaningful comma is never added or removed" {
  declared = c_trailing(each(Trailing.all))
  switches("(a,)", "(\n  a,\n)", declared)
  switches("(a)", "(\n  a\n)", declared)
  switches("(f(a, b) /* , */)", "(\n  f(a, b) /* , */\n)", declared)
  expect changed("(\n/* x */\na, /* y */\n)", :joined, declared) == "(/* x */ a, /* y */)"
}

test "an added comma goes after a block comment, and before a line comment" {
  declared = c_trailing(:when_split)
  switches("[a /* x */]", "[\n  a /* x */,\n]", declared)
  expect changed("[a // x\n]", :split, declared) == "[\n  a, // x\n]"
  expect changed("[a\n/* x */]", :split, declared) == "[\n  a,\n  /* x */\n]"
}

test "the comma of an empty last item stays" {
  declared = c_trailing(each(Trailing.all))
  switches("[a, ,]", "[\n  a,\n  ,\n]", declared)
  switches("[,]", "[\n  ,\n]", declared)
}

test "no comma is added after an escaped line break" {
  declared = Notation { ..c_trailing(:when_split), escapes: [`\`] }
  switches("(a, \\\n)", "(\n  a,\n  \\\n\n)", declared)
}

test "a comma after an escaped line break stays" {
  declared = Notation { ..c_trailing(each(Trailing.all)), escapes: [`\`] }
  switches("[a, \\\n,]", "[\n  a,\n  \\\n,\n]", declared)
}

test "a list with another separator keeps its ending" {
  declared = c_trailing(each(Trailing.all))
  switches("[0; 16]", "[\n  0;\n  16\n]", declared)
  switches("[a; b;]", "[\n  a;\n  b;\n]", declared)
}

// Toggles the list at the ^, and marks the new cursor in the same way.
fn toggled_at(marked: Str) -> Text {
  text = marked.replace("^", "")
  syntax = Syntax(c_trailing(:when_split))
  change = toggle(syntax, text, marked.bytes.find_or_end('^'), indent: "  ")
  var after = change.apply(text)
  after.insert(change.cursor, "^")
  after
}

test "the cursor stays on its token" {
  expect toggled_at("f^(a, b)") == "f^(\n  a,\n  b,\n)"
  expect toggled_at("f(a^, b)") == "f(\n  a^,\n  b,\n)"
  expect toggled_at("f(a, 'é ^é')") == "f(\n  a,\n  'é ^é',\n)"
  expect toggled_at("f(a, b^)") == "f(\n  a,\n  b,\n^)"
  expect toggled_at("f(\n  /* x\n   ^y */\n  a,\n  b,\n)") == "f(/* x\n ^y */ a, b)"
}

test "a cursor in space that changes goes to the end of the token before it" {
  expect toggled_at("f(a,  ^ b)") == "f(\n  a,^\n  b,\n)"
  expect toggled_at("f(\n ^ a,\n  b,\n)") == "f(^a, b)"
  expect toggled_at("f(a  ^ + b)") == "f(\n  a  ^ + b\n)"
}

test "a cursor on a comma that's removed stays where the comma was" {
  expect toggled_at("f(\n  a,\n  b^,\n)") == "f(a, b^)"
}

test "the cursor doesn't move onto a nested list" {
  expect toggled_at("f(\n ^ [a],\n  [b],\n)") == "f^([a], [b])"
  expect toggled_at("f(\n  [a],\n ^ [b],\n)") == "f([a],^ [b])"
}

test "a join leaves a space where two tokens would make a marker" {
  switches("( *a, b)", "(\n  *a,\n  b\n)", overlapping_markers)
  switches("[ [a], b]", "[\n  [a],\n  b\n]", overlapping_markers)
}

test "words that are brackets or separators are kept apart from other words" {
  switches("<do a and bé end", "<do\n  a and\n  bé and\nend", overlapping_markers)
  expect changed("<do (a)end", :split, overlapping_markers) == "<do\n  (a)and\nend"
  expect changed("<do a\nand b end", :joined, overlapping_markers) == "<do a and b end"
}

test "a change that would still be read differently is refused" {
  expect changed("[\n=[a]]\n", :joined, overlapping_markers) fails :would_change_tokens
}

test "white space separates the items of a list that has no separator" {
  lisp = Notation {
    brackets: [Brackets { open: "(", close: ")", separators: [], trailing: :when_split }],
    line_comments: [";"],
    block_comments: [BlockComment { open: "#|", close: "|#", nests: true }],
    escapes: [`#\`],
  }

  switches(`(f '(a b) #\) ,c)`, "(\n  f\n  '(a b)\n  #\\)\n  ,c\n)", lisp)
  switches("(a #| x |# b)", "(\n  a\n  #| x |# b\n)", lisp)
  expect changed("(a b ; x\n c)", none, lisp) == "(\n  a\n  b ; x\n  c\n)"
  expect changed("(a ; x\n c)", none, lisp) fails :comment_in_the_way(3)
}
